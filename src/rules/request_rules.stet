// Who may change a request for a holiday, and what keeps it private.
part of state

// A referee may answer a request, but not make one up.
fn requests_are_own(before: State, after: State, tx: Tx) -> Bool {
  after.requests.all_changes(before.requests, (player_id, old_row, new_row) => {
    if new_row is some(request) and request.owner != player_id { return false }
    player_id == tx.user_id or (old_row is not none and is_by_neutral_referee(before, tx))
  })
}

// Everyone can read the rest of the State. So a change to a request touches nothing else, unless it
// turns that request into a holiday.
fn requests_leave_no_trace(before: State, after: State) -> Bool {
  after.requests.all_changes(before.requests, (player_id, _, new_row) => {
    is_excused = after.holidays.size() > before.holidays.size()
      and after.holidays.all_changes(before.holidays, (key, _, _) => key.0 == player_id)
    (new_row is none and is_excused) or changes_only_requests(before, after)
  })
}

fn changes_only_requests(before: State, after: State) -> Bool {
  State {
    names,
    reigns,
    results,
    line,
    bout,
    bouts_set,
    house_rules,
    holidays,
    closures,
    requests: _,
    news,
    unreminded,
    last_round,
    reminded,
  } = after

  names.all_changes(before.names, (_, _, _) => false)
    and reigns.all_changes(before.reigns, (_, _, _) => false)
    and results.all_changes(before.results, (_, _, _) => false)
    and holidays.all_changes(before.holidays, (_, _, _) => false)
    and closures.all_changes(before.closures, (_, _, _) => false)
    and news.all_changes(before.news, (_, _, _) => false)
    and unreminded.all_changes(before.unreminded, (_, _, _) => false)
    and reminded.all_changes(before.reminded, (_, _, _) => false)
    and last_round == before.last_round
    and line == before.line
    and bout == before.bout
    and bouts_set == before.bouts_set
    and house_rules == before.house_rules
}
