// What a match's due date has to be.
part of state

type HolidayTable = store.Table<(Text, Date), Holiday>
type ClosureTable = store.Table<Date, Closure>

// All that decides which days count toward a due date.
spec data Timetable {
  weekdays: Weekdays,
  closures: ClosureTable,
  holidays: HolidayTable,
  champion_id: Text?,
  challenger_id: Text?,
}

spec fn State.timetable(self, weekdays: Weekdays) -> Timetable {
  Timetable {
    weekdays,
    closures: @closures,
    holidays: @holidays,
    champion_id: @champion_id(),
    challenger_id: @challenger_id(),
  }
}

spec fn covers(days: Span?, day: Int) -> Bool {
  days is some(span) and span.first.day_number() <= day <= span.last.day_number()
}

spec fn is_away(holidays: HolidayTable, player_id: Str, day: Int) -> Bool {
  any key: (Text, Date) { key.0 == player_id and covers(holidays.row(key)?.days, day) }
}

spec fn is_closed(closures: ClosureTable, day: Int) -> Bool {
  any first: Date { covers(closures.row(first)?.days, day) }
}

spec fn can_play(timetable: Timetable, day: Int) -> Bool {
  calendar.is_open(day, timetable.weekdays)
    and not is_closed(timetable.closures, day)
    and not (timetable.champion_id is some(holder) and is_away(timetable.holidays, holder, day))
    and not (timetable.challenger_id is some(rival) and is_away(timetable.holidays, rival, day))
}

spec fn playing_days(timetable: Timetable, start: Int, wait: Int) -> Int {
  range_list(1, wait + 1).count(n => can_play(timetable, start + n))
}

// The wait has exactly that many playing days, and it ends on one of them.
spec fn gives_full_time(timetable: Timetable, start: Int, wait: Int, days: Int) -> Bool {
  opaque

  playing_days(timetable, start, wait) == days
    and can_play(timetable, start + wait)
    and wait >= days
}

spec fn State.is_due_truly(self) -> Bool {
  bout = @bout else return true
  wait = time.days_between(bout.set_on, bout.due)
  gives_full_time(@timetable(bout.weekdays), bout.set_on.day_number(), wait, bout.days)
}

// The match's playing days from the day after `day` to its due date.
pub spec fn State.playing_days_after(self, bout: Bout, day: Date) -> Int {
  playing_days(@timetable(bout.weekdays), day.day_number(), time.days_between(day, bout.due))
}

pub spec fn State.is_playing_day(self, bout: Bout, day: Date) -> Bool {
  can_play(@timetable(bout.weekdays), day.day_number())
}

// This is `is_due_truly` in a form that can run.
fn State.has_true_due_date(self) -> Bool {
  claim result == @is_due_truly()

  bout = @bout else return true
  counted = @due_date(bout.set_on, bout.days, bout.weekdays)
  spec start = bout.set_on.day_number()
  spec saved_wait = time.days_between(bout.set_on, bout.due)
  spec counted_wait = time.days_between(bout.set_on, counted)
  proof only_one_wait(@timetable(bout.weekdays), start, saved_wait, counted_wait, bout.days)
  bout.due == counted
}

// Only time makes a match overdue, and nothing but a restart of its clock takes that back.
fn overdue_is_unchanged(before: State, after: State, today: Date) -> Bool {
  if not has_same_contenders(before, after) { return true }
  (some(earlier), some(later)) = (before.bout?.due, after.bout?.due) else return true
  (today > earlier) == (today > later)
}

// What any function that changes the holidays or the closures has to claim.
pub spec fn keeps_due_date_fair(before: State, after: State, today: Date) -> Bool {
  if before.is_due_truly() {
    after.is_due_truly() and overdue_is_unchanged(before, after, today)
  }
}
