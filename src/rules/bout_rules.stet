// How a title match is set and decided.
part of state

fn State.owes_a_bout_when_challenged(self) -> Bool {
  (@bout is not none) == (@champion_id() is not none and not @line.is_empty())
}

fn has_same_contenders(before: State, after: State) -> Bool {
  before.champion_id() == after.champion_id() and before.line.first() == after.line.first()
}

// A match lasts until one of its players is replaced, and the next one inherits nothing from it.
fn bouts_start_afresh(before: State, after: State, tx: Tx) -> Bool {
  if has_same_contenders(before, after) { return after.bout?.number == before.bout?.number }
  bout = after.bout else return true
  bout.number > before.bouts_set
    and bout.set_on == after.today(tx.now)
    and time.days_between(bout.set_on, bout.due) >= after.house_rules.days_to_defend
}
