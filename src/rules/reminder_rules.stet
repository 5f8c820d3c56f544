// Which reminders may be sent.
part of state

// A row is what stops a second reminder that day, so it's never changed or removed.
fn reminders_are_current(before: State, after: State, tx: Tx) -> Bool {
  after.reminded.all_changes(before.reminded, (key, old_row, new_row) => {
    bout = after.bout else return false
    old_row is none
      and new_row == bout.due
      and key.0 == bout.number
      and key.1 == after.today(tx.now)
      and not after.unreminded.has(key.2)
  })
}

fn switches_are_own(before: State, after: State, tx: Tx) -> Bool {
  after.unreminded.all_changes(before.unreminded, (user_id, _, _) => user_id == tx.user_id)
}
