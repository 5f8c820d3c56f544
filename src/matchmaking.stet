// Who plays whom, and by when.
part of state

pub fn State.challenger_id(self) -> Text? { copy @line.first() }

// This ends every change, so no mutation can let a champion off by forgetting to call it.
fn State.set_next_bout(edit self, before: State, now: Moment) {
  if @champion_id() == before.champion_id() and @challenger_id() == before.challenger_id() {
    return
  }

  if @champion_id() is none or @challenger_id() is none {
    @bout = none
    return
  }

  (set_on, days) = (@today(now), @house_rules.days_to_defend)
  @bouts_set += 1
  @bout = Bout { number: @bouts_set, set_on, days, due: calendar.due_date(set_on, days) }
}
