// Who plays whom, and by when.
part of state

pub fn State.challenger_id(self) -> Text? { copy @line.first() }

pub fn State.id_behind(self, player_id: Str) -> Text? {
  place = try @line.find(player_id)
  copy @line.get(place + 1)
}

// This ends every change, so no mutation can let a champion off by forgetting to call it.
fn State.set_next_bout(edit self, before: State, now: Moment) {
  if @champion_id() == before.champion_id() and @challenger_id() == before.challenger_id() {
    return
  }

  if @champion_id() is none or @challenger_id() is none {
    @bout = none
    return
  }

  (set_on, days, weekdays) = (@today(now), @house_rules.days_to_defend, @house_rules.weekdays)
  @bouts_set += 1
  @bout = Bout {
    number: @bouts_set,
    set_on,
    days,
    weekdays,
    due: @due_date(set_on, days, weekdays),
  }
}

// Call this when the holidays or the closures have changed. A date that has passed stays as it is,
// since the challenger has earned their forfeit.
pub fn State.reschedule(edit self, today: Date) {
  bout = copy (@bout else return)
  if today <= bout.due {
    @bout = Bout { ..bout, due: @due_date(bout.set_on, bout.days, bout.weekdays) }
  }
}

// The champion can't report a match while another report is waiting. So if the challenger made that
// one in time, throwing it out gives the champion their days again.
pub fn State.throw_out_restarts_clock(self) -> Bool {
  bout = @bout else return false
  report = bout.report else return false
  @challenger_id() == report.reporter_id and report.made_on <= bout.due
}

pub fn State.restart_clock(edit self, today: Date) {
  bout = copy (@bout else return)
  @bout = Bout { ..bout, set_on: today, due: @due_date(today, bout.days, bout.weekdays) }
}

fn State.due_date(self, set_on: Date, days: DaysToDefend, weekdays: Weekdays) -> Date {
  claim gives_full_time(
    @timetable(weekdays),
    set_on.day_number(),
    time.days_between(set_on, result),
    days,
  )

  days_off = @days_off()
  due = calendar.due_date(set_on, days, weekdays, days_off)
  proof counts_alike(self, weekdays, days_off, set_on.day_number(), time.days_between(set_on, due))
  due
}

// The match's playing days after today.
pub fn State.playing_days_left(self, bout: Bout, today: Date) -> Int {
  claim result == @playing_days_after(bout, if today < bout.set_on { bout.set_on } else { today })

  // The date can go back to before the match was set.
  counted_from = if today < bout.set_on { bout.set_on } else { today }
  days_off = @days_off()
  proof counts_alike(
    self,
    bout.weekdays,
    days_off,
    counted_from.day_number(),
    time.days_between(counted_from, bout.due),
  )
  calendar.playing_days_after(counted_from, bout.due, bout.weekdays, days_off)
}

// Whether today is one of the playing days that the match was given.
pub fn State.is_match_day(self, bout: Bout, today: Date) -> Bool {
  claim result == (bout.set_on < today <= bout.due and @is_playing_day(bout, today))

  bout.set_on < today <= bout.due
    and calendar.is_playing_day(today.day_number(), bout.weekdays, @days_off())
}

// The days that are closed, or that either player is excused for.
fn State.days_off(self) -> List<Span> {
  claim every day: Int { calendar.is_free(day, result) != is_day_off(self, day) }

  var spans = @closed_days()
  if @champion_id() is some(id) { spans += @holidays_of(id) }
  if @challenger_id() is some(id) { spans += @holidays_of(id) }
  spans
}

pub fn State.closed_days(self) -> List<Span> {
  claim every day: Int { calendar.is_free(day, result) != is_closed(@closures, day) }
  claim every first: Date {
    if @closures.row(first) is some(closure) { result.has(closure.days) }
  }

  @closures.all().to_list().map(row => row.1.days)
}

pub fn State.holidays_of(self, player_id: Str) -> List<Span> {
  claim every day: Int {
    calendar.is_free(day, result) != is_away(@holidays, player_id, day)
  }

  rows = @holidays.all().under(player_id).to_list()
  spans = rows.map(row => row.1.days)
  prove every row in rows { row.0.0 == player_id and @holidays.row(row.0) == row.1 }
  prove every key: (Text, Date) {
    if key.0 == player_id and @holidays.row(key) is some(holiday) { spans.has(holiday.days) }
  }

  prove every day: Int {
    calendar.is_free(day, spans) or is_away(@holidays, player_id, day)
  }

  spans
}
