// A run of days, which both the server and the page work with.
import time { Date }

// The days of a holiday or a closure, including its first and its last.
pub data Span { first: Date, last: Date }
  where 0 <= time.days_between(first, last) < 60, "A holiday lasts from 1 to 60 days."

pub fn Span.has_day(self, day: Int) -> Bool { @first.day_number() <= day <= @last.day_number() }

pub fn Span.size(self) -> Int { time.days_between(@first, @last) + 1 }

pub fn Span.overlaps(self, other: Span) -> Bool { @first <= other.last and other.first <= @last }

pub fn Span.part_from(self, day: Date) -> Span {
  require day <= @last

  Span { first: if @first < day { day } else { @first }, last: @last }
}
