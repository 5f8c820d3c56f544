// A run of days, which both the server and the page work with.
import time { Date }

// The days of a holiday or a closure, including its first and its last.
pub data Span { first: Date, last: Date }
  where 0 <= time.days_between(first, last) < 60, "A holiday lasts from 1 to 60 days."

pub fn Span.has_day(self, day: Int) -> Bool { @first.day_number() <= day <= @last.day_number() }

pub fn Span.size(self) -> Int { time.days_between(@first, @last) + 1 }

pub fn Span.overlaps(self, other: Span) -> Bool { @first <= other.last and other.first <= @last }

pub fn Span.part_from(self, day: Date) -> Span {
  require day <= @last

  Span { first: if @first < day { day } else { @first }, last: @last }
}

// ## Canceling a holiday or a closure

pub fn Span.has_begun(self, today: Date) -> Bool { @first <= today }

pub fn Span.has_days_to_cancel(self, today: Date) -> Bool { today < @last }

// The days up to and including today survive, so canceling can't make a match overdue. This is none
// if it hasn't begun.
pub fn Span.kept_if_canceled(self, today: Date) -> Span? {
  require @has_days_to_cancel(today)

  if @has_begun(today) { Span { first: @first, last: today } } else { none }
}
