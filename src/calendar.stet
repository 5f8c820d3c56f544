// How the championship counts its days.
import time { Date }
import tzdata

pub type DaysToDefend = Int where 1 <= it <= 90, "Choose from 1 to 90 days."

// The days of a holiday, including its first and its last.
pub data Span { first: Date, last: Date }
  where 0 <= time.days_between(first, last) < 60, "A holiday lasts from 1 to 60 days."

fn Span.has_day(self, day: Int) -> Bool { @first.day_number() <= day <= @last.day_number() }

pub fn Span.size(self) -> Int { time.days_between(@first, @last) + 1 }

pub fn Span.overlaps(self, other: Span) -> Bool { @first <= other.last and other.first <= @last }

pub fn Span.part_from(self, day: Date) -> Span {
  require day <= @last

  Span { first: if @first < day { day } else { @first }, last: @last }
}

pub fn date_in(zone_name: Str, now: Moment) -> Date {
  zone = tzdata.load(zone_name) else panic("a time zone is looked up before it's saved")
  zone.to_local(now).date
}

// The last day on which a match may be played. The day on which it's set isn't counted, and nor is
// any day of a holiday.
pub fn due_date(set_on: Date, days: DaysToDefend, holidays: [Span]) -> Date {
  claim is_full_wait(set_on.day_number(), time.days_between(set_on, result), days, holidays)

  wait = days_until_due(set_on.day_number(), days, holidays)
  set_on.plus_days(wait) else panic("the calendar ends in the year 9999")
}

fn days_until_due(start: time.DayNumber, days: DaysToDefend, holidays: [Span]) -> Int {
  // The players get exactly their number of free days, and the last day is one of them.
  claim range_list(1, result + 1).count(n => is_free(start + n, holidays)) == days
  claim is_free(start + result, holidays)

  // However holidays fall or overlap, they never cost the champion time.
  claim result >= days

  var passed = 0, counted = 0
  while counted < days {
    invariant 0 <= counted <= passed and counted <= days
    invariant range_list(1, passed + 1).count(n => is_free(start + n, holidays)) == counted
    invariant counted < days or is_free(start + passed, holidays)

    passed += 1
    day = start + passed
    if not holidays.any(span => span.has_day(day)) { counted += 1 }
  }

  passed
}

pub spec fn is_full_wait(start: Int, wait: Int, days: Int, holidays: [Span]) -> Bool {
  range_list(1, wait + 1).count(n => is_free(start + n, holidays)) == days
    and is_free(start + wait, holidays)
    and wait >= days
}

pub spec fn is_free(day: Int, holidays: [Span]) -> Bool {
  every span in holidays {
    day < span.first.day_number() or day > span.last.day_number()
  }
}
