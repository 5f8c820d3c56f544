// The rules of NOTES.md. They run after every change, and if one is broken, nothing is saved.
// They're the last defense, so they don't ask access.stet, which gives people their refusals.
part of state

fn name_rules(before: State, after: State, edit tx: saved_state.Tx) {
  only_own_name = after.names.all_changes(before.names, (id, _, _) => id == tx.user_id)
  tx.guard_rule(
    "only a referee can set someone else's name",
    only_own_name or tx.role >= Role.referee.rank(),
  )
}

fn belt_rules(before: State, after: State, edit tx: saved_state.Tx) {
  tx.guard_rule(
    "the history is never changed",
    after.reigns.all_old_rows(before.reigns, _ => false),
  )

  follows_the_last = after.reigns.all_changes(before.reigns, (number, _, new_reign) => {
    reign = new_reign else return false
    last = before.current_reign() else return number == 1
    number == before.reigns.size() + 1 and last.began <= reign.began
  })

  tx.guard_rule("reigns follow one another, and never overlap", follows_the_last)

  is_first = before.champion_id() is none and after.champion_id() is not none
  tx.guard_rule(
    "only a referee names the first champion",
    not is_first or tx.role >= Role.referee.rank(),
  )
}
