// The days of March 2027. A scene begins on Monday the 1st, just after 09:00 UTC.
import time { Date }
import server/scenarios { checkpoint, move_clock, wait }
import ../../share/spans { Span }
import ../calendar { Weekdays }

pub fn march(day: Int) -> Date { Date.of(2027, 3, day) else panic("March has no such day") }

pub fn in_march(first: Int, last: Int) -> Span { Span { first: march(first), last: march(last) } }

pub const monday_to_friday: Weekdays = [:monday, :tuesday, :wednesday, :thursday, :friday]

pub fn pass_days(days: Int) { move_clock(24h * days) }

// Skips to that hour of UTC on that day of March, and lets the server notice.
pub fn skip_to(day: Int, hour: Int, minute: Int = 0) {
  target = march(day).start_of_day() + 1h * hour + 1m * minute
  move_clock(Duration.from_ms(target.ms() - checkpoint().at))
  wait(5s)
}

// Stops at every hour until then.
pub fn live_until(day: Int, hour: Int = 12) {
  for hours in 0..=(day - 1) * 24 + hour {
    if (march(1).start_of_day() + 1h * hours).ms() > checkpoint().at { skip_to(1, hours) }
  }
}
