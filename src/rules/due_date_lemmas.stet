// Why the due date's rules hold when holidays and closures come and go. None of this runs.
part of state

spec fn has_same_past(a: Timetable, b: Timetable, today: Int) -> Bool {
  every day: Int { day >= today or can_play(a, day) == can_play(b, day) }
}

spec fn is_day_off(db: State, day: Int) -> Bool {
  is_closed(db.closures, day)
    or (db.champion_id() is some(holder) and is_away(db.holidays, holder, day))
    or (db.challenger_id() is some(rival) and is_away(db.holidays, rival, day))
}

// The calendar counts from a list of the days off, and the rules from the tables.
proof fn counts_alike(db: State, weekdays: Weekdays, days_off: [Span], start: Int, wait: Int) {
  require every day: Int { calendar.is_free(day, days_off) != is_day_off(db, day) }
  claim range_list(1, wait + 1).count(n => calendar.counts(start + n, weekdays, days_off))
    == playing_days(db.timetable(weekdays), start, wait)

  count_same(
    range_list(1, wait + 1),
    n => calendar.counts(start + n, weekdays, days_off),
    n => can_play(db.timetable(weekdays), start + n),
  )
}

proof fn only_one_wait(timetable: Timetable, start: Int, a: Int, b: Int, days: Int) {
  claim if gives_full_time(timetable, start, a, days)
      and gives_full_time(timetable, start, b, days)
      and days > 0 {
    a == b
  }

  playing_days_grow(timetable, start, min(a, b), max(a, b))
}

proof fn playing_days_grow(timetable: Timetable, start: Int, shorter: Int, longer: Int) {
  claim if 0 <= shorter < longer and can_play(timetable, start + longer) {
    playing_days(timetable, start, shorter) < playing_days(timetable, start, longer)
  }

  if 0 <= shorter < longer {
    range_list_join(1, shorter + 1, longer + 1)
    count_join(
      range_list(1, shorter + 1),
      range_list(shorter + 1, longer + 1),
      n => can_play(timetable, start + n),
    )
  }
}

// A due date that has passed depends only on days that have passed.
proof fn passed_date_stays(
  a: Timetable,
  b: Timetable,
  today: Int,
  start: Int,
  wait: Int,
  days: Int,
) {
  require has_same_past(a, b, today)
  claim if start + wait < today {
    gives_full_time(a, start, wait, days) == gives_full_time(b, start, wait, days)
  }

  if start + wait < today {
    count_same(range_list(1, wait + 1), n => can_play(a, start + n), n => can_play(b, start + n))
  }
}

// If the days off change only from today on, neither the old due date nor the new one can have
// passed unless they're the same.
pub proof fn rescheduling_is_fair(before: State, after: State, today: Date) {
  require has_same_contenders(before, after)
  require every key: (Text, Date) {
    every day: Int {
      day >= today.day_number()
        or covers(before.holidays.row(key)?.days, day) == covers(after.holidays.row(key)?.days, day)
    }
  }

  require every first: Date {
    every day: Int {
      day >= today.day_number()
        or covers(before.closures.row(first)?.days, day)
          == covers(after.closures.row(first)?.days, day)
    }
  }

  require has_same_terms(before.bout, after.bout)
  require if before.bout is some(passed) and today > passed.due {
    after.bout == before.bout
  } else {
    after.is_due_truly()
  }

  claim keeps_due_date_fair(before, after, today)

  if before.bout is some(earlier) and after.bout is some(later) {
    (a, b) = (before.timetable(earlier.weekdays), after.timetable(later.weekdays))
    start = earlier.set_on.day_number()
    old_wait = time.days_between(earlier.set_on, earlier.due)
    new_wait = time.days_between(earlier.set_on, later.due)
    passed_date_stays(a, b, today.day_number(), start, old_wait, earlier.days)
    passed_date_stays(a, b, today.day_number(), start, new_wait, earlier.days)
    only_one_wait(a, start, old_wait, new_wait, earlier.days)
  }
}
