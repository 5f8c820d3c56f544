// How the belt may change hands.
part of state

fn history_is_fixed(before: State, after: State) -> Bool {
  after.reigns.all_old_rows(before.reigns, _ => false)
}

fn reigns_follow_on(before: State, after: State) -> Bool {
  follows_the_last = after.reigns.all_changes(before.reigns, (number, _, new_reign) => {
    reign = new_reign else return false
    if before.current_reign() is some(last) and reign.began < last.began { return false }
    number == before.reigns.size() + 1
  })

  follows_the_last and (before.champion_id() is none or after.champion_id() is not none)
}

fn is_fairly_named(before: State, after: State, tx: Tx) -> Bool {
  before.reigns.size() > 0 or after.reigns.size() == 0 or tx.role >= Role.referee.rank()
}
