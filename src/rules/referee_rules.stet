// What only a neutral referee may change: due dates, holidays, closures and the house rules.
part of state

fn is_by_contender(before: State, tx: Tx) -> Bool {
  champion_id = before.champion_id() else return false
  tx.user_id == champion_id or before.line.first() == tx.user_id
}

fn is_by_neutral_referee(before: State, tx: Tx) -> Bool {
  tx.role >= Role.referee.rank() and not is_by_contender(before, tx)
}

fn due_date_holds(before: State, after: State, tx: Tx) -> Bool {
  if not has_same_contenders(before, after) or is_restart(before, after, tx) { return true }
  bout = before.bout else return true
  after.bout?.due == bout.due
    or (is_by_neutral_referee(before, tx) and before.today(tx.now) <= bout.due)
}

// A holiday is someone else's to grant, and isn't backdated. After that it can only lose the days
// that are still to come.
fn holidays_are_fair(before: State, after: State, tx: Tx) -> Bool {
  after.holidays.all_changes(before.holidays, (key, old_row, new_row) => {
    if not is_by_neutral_referee(before, tx) or key.0 == tx.user_id { return false }
    today = before.today(tx.now)
    match (old_row, new_row) {
      (none, none) => true
      (none, some(granted)) => today <= granted.days.first
        and key.1 == granted.days.first
        and granted.referee_id == tx.user_id
      (some(earlier), some(later)) => later.days.first == earlier.days.first
        and today <= later.days.last <= earlier.days.last
        and later.referee_id == earlier.referee_id
      (some(canceled), none) => today < canceled.days.first
    }
  })
}

// The same goes for a closure, which also shares no day with another.
fn closures_are_fair(before: State, after: State, tx: Tx) -> Bool {
  after.closures.all_changes(before.closures, (first, old_row, new_row) => {
    if not is_by_neutral_referee(before, tx) { return false }
    today = before.today(tx.now)
    match (old_row, new_row) {
      (none, none) => true
      (none, some(added)) => today <= added.days.first
        and first == added.days.first
        and overlaps_no_other(after.closures, added.days)
      (some(earlier), some(later)) => later.days.first == earlier.days.first
        and today <= later.days.last <= earlier.days.last
        and later.name == earlier.name
      (some(canceled), none) => today < canceled.days.first
    }
  })
}

fn overlaps_no_other(closures: ClosureTable, days: Span) -> Bool {
  claim result == every first: Date {
    if first != days.first and closures.row(first) is some(other) { not other.days.overlaps(days) }
  }

  closures.all().to_list().all(row => row.0 == days.first or not row.1.days.overlaps(days))
}

fn house_is_fair(before: State, after: State, tx: Tx) -> Bool {
  if after.house_rules == before.house_rules { return true }
  if not is_by_neutral_referee(before, tx) { return false }
  due = before.bout?.due else return true
  after.bout?.due == due and (before.today(tx.now) > due) == (after.today(tx.now) > due)
}
