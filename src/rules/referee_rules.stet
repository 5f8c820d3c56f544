// What only a referee may do.
part of state

fn is_by_contender(before: State, tx: Tx) -> Bool {
  champion_id = before.champion_id() else return false
  tx.user_id == champion_id or before.line.first() == tx.user_id
}

fn is_by_neutral_referee(before: State, tx: Tx) -> Bool {
  tx.role >= Role.referee.rank() and not is_by_contender(before, tx)
}
