// Who plays whom, and by when.
part of state

pub fn State.challenger_id(self) -> Text? { copy @line.first() }

// This ends every change, so no mutation can let a champion off by forgetting to call it.
fn State.set_next_bout(edit self, before: State, now: Moment) {
  if @champion_id() == before.champion_id() and @challenger_id() == before.challenger_id() {
    return
  }

  if @champion_id() is none or @challenger_id() is none {
    @bout = none
    return
  }

  (set_on, days) = (@today(now), @house_rules.days_to_defend)
  @bouts_set += 1
  @bout = Bout { number: @bouts_set, set_on, days, due: @due_date(set_on, days) }
}

// Call this when the holidays have changed. A date that has passed stays as it is, since the
// challenger has earned their forfeit.
pub fn State.reschedule(edit self, today: Date) {
  bout = copy (@bout else return)
  if today <= bout.due {
    @bout = Bout { ..bout, due: @due_date(bout.set_on, bout.days) }
  }
}

fn State.due_date(self, set_on: Date, days: DaysToDefend) -> Date {
  var away = List<Span>()
  if @champion_id() is some(id) { away += @holidays_of(id) }
  if @challenger_id() is some(id) { away += @holidays_of(id) }
  calendar.due_date(set_on, days, away)
}

pub fn State.holidays_of(self, player_id: Str) -> List<Span> {
  @holidays.all().under(player_id).map(row => row.value().days)
}
