// How the championship counts its days, and writes them out.
import time { Date }
import tzdata
import zone { LocalTime }
import ../share/spans { Span }

pub type DaysToDefend = Int where 1 <= it <= 90, "Choose from 1 to 90 days."

pub table Weekday | title: Str {
  monday          | "Monday"
  tuesday         | "Tuesday"
  wednesday       | "Wednesday"
  thursday        | "Thursday"
  friday          | "Friday"
  saturday        | "Saturday"
  sunday          | "Sunday"
}

// The weekdays on which the office is open.
pub type Weekdays = List<Weekday> where not it.is_empty(), "Choose at least one open weekday."

pub const all_week: Weekdays = [
  :monday, :tuesday, :wednesday, :thursday, :friday, :saturday, :sunday,
]

// Days are numbered from January 1, 1970, which was a Thursday.
pub fn weekday_on(day: Int) -> Weekday { Weekday.all[(day + 3).floor_mod(7)] }

pub fn time_in(zone_name: Str, now: Moment) -> LocalTime {
  found = tzdata.load(zone_name) else panic("a time zone is looked up before it's saved")
  found.to_local(now)
}

pub fn date_in(zone_name: Str, now: Moment) -> Date { time_in(zone_name, now).date }

// A date as the news and the mail write it, such as "Monday, March 8".
pub fn spelled_out(day: Date) -> Text { zone.format("%A, %B %-d", day.start_of_day()) }

pub fn spelled_out_days(days: Span) -> Text {
  if days.first == days.last { return spelled_out(days.first) }
  "{spelled_out(days.first)} through {spelled_out(days.last)}"
}

// The last day on which a match may be played. The day on which it's set isn't counted, and nor is
// a closed weekday or any of the days off.
pub fn due_date(set_on: Date, days: DaysToDefend, weekdays: Weekdays, days_off: [Span]) -> Date {
  claim is_full_wait(
    set_on.day_number(),
    time.days_between(set_on, result),
    days,
    weekdays,
    days_off,
  )

  wait = days_until_due(set_on.day_number(), days, weekdays, days_off)
  set_on.plus_days(wait) else panic("the calendar ends in the year 9999")
}

fn days_until_due(
  start: time.DayNumber,
  days: DaysToDefend,
  weekdays: Weekdays,
  days_off: [Span],
) -> Int {
  // The players get exactly their number of playing days, and the last day is one of them.
  claim range_list(1, result + 1).count(n => counts(start + n, weekdays, days_off)) == days
  claim counts(start + result, weekdays, days_off)

  // However the days off fall or overlap, they never cost the champion time.
  claim result >= days

  var passed = 0, counted = 0
  while counted < days {
    invariant 0 <= counted <= passed and counted <= days
    invariant range_list(1, passed + 1).count(n => counts(start + n, weekdays, days_off)) == counted
    invariant counted < days or counts(start + passed, weekdays, days_off)

    passed += 1
    if is_playing_day(start + passed, weekdays, days_off) { counted += 1 }
  }

  passed
}

// The number of playing days after `day`, up to and including `last`.
pub fn playing_days_after(day: Date, last: Date, weekdays: Weekdays, days_off: [Span]) -> Int {
  spec wait = time.days_between(day, last)
  claim result
    == range_list(1, wait + 1).count(n => counts(day.day_number() + n, weekdays, days_off))

  var counted = 0
  for passed in 1..=time.days_between(day, last) {
    if is_playing_day(day.day_number() + passed, weekdays, days_off) { counted += 1 }
  }

  counted
}

pub fn is_playing_day(day: Int, weekdays: Weekdays, days_off: [Span]) -> Bool {
  claim result == counts(day, weekdays, days_off)

  weekdays.has(weekday_on(day)) and not days_off.any(span => span.has_day(day))
}

pub spec fn is_full_wait(
  start: Int,
  wait: Int,
  days: Int,
  weekdays: [Weekday],
  days_off: [Span],
) -> Bool {
  range_list(1, wait + 1).count(n => counts(start + n, weekdays, days_off)) == days
    and counts(start + wait, weekdays, days_off)
    and wait >= days
}

pub spec fn counts(day: Int, weekdays: [Weekday], days_off: [Span]) -> Bool {
  is_open(day, weekdays) and is_free(day, days_off)
}

// Day 4 is January 5, 1970, which was a Monday.
pub spec fn is_open(day: Int, weekdays: [Weekday]) -> Bool {
  any weekday in weekdays { (day - 4).floor_mod(7) == Int(weekday) }
}

pub spec fn is_free(day: Int, days_off: [Span]) -> Bool {
  every span in days_off {
    day < span.first.day_number() or day > span.last.day_number()
  }
}
