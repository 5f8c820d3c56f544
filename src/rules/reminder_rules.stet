// Which reminders may be sent.
part of state

// A row is what stops a second reminder that day, so it's never changed or removed.
fn reminders_are_current(before: State, after: State, tx: Tx) -> Bool {
  after.reminded.all_changes(before.reminded, (key, old_row, new_row) => {
    bout = after.bout else return false
    old_row is none
      and new_row == bout.due
      and key.0 == bout.number
      and key.1 == after.today(tx.now)
  })
}
