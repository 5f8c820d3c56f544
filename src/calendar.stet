// How the championship counts its days.
import time { Date }
import tzdata

pub type DaysToDefend = Int where 1 <= it <= 90, "Choose from 1 to 90 days."

pub fn date_in(zone_name: Str, now: Moment) -> Date {
  zone = tzdata.load(zone_name) else panic("a time zone is looked up before it's saved")
  zone.to_local(now).date
}

// The last day on which a match may be played. The day on which it's set isn't counted.
pub fn due_date(set_on: Date, days: DaysToDefend) -> Date {
  set_on.plus_days(days) else panic("the calendar ends in the year 9999")
}
