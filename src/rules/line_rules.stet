// How the line may change.
part of state

// Nobody is in the line twice, or in it while they hold the belt.
fn State.has_sound_line(self) -> Bool {
  if @champion_id() is some(id) and @line.has(id) { return false }
  has_no_repeats(@line)
}

pub fn has_no_repeats(ids: [Text]) -> Bool { ids.all(id => ids.count(other => other == id) <= 1) }

// Either the user has joined at the back or stepped back one place, or those who are left are in
// the order that they were.
fn line_keeps_order(before: State, after: State, tx: Tx) -> Bool {
  after.line == before.line + [tx.user_id]
    or after.line == before.line.filter(id => after.line.has(id))
    or is_step_back(before.line, after.line, tx.user_id)
}

// The player has swapped with whoever was directly behind them, and nobody else has moved.
fn is_step_back(before: [Text], after: [Text], player_id: Str) -> Bool {
  place = before.find(player_id) else return false
  after.size == before.size
    and place + 1 < before.size
    and after[..place] == before[..place]
    and after[place] == before[place + 1]
    and after[place + 1] == player_id
    and after[place + 2..] == before[place + 2..]
}

fn places_are_kept(before: State, after: State, tx: Tx) -> Bool {
  played_id = new_result(before, after)?.challenger_id
  is_by_neutral_referee(before, tx)
    or before.line.all(id => after.line.has(id) or id == tx.user_id or played_id == id)
}

// ## What those rules mean for someone who is waiting

// No change leaves them further back, unless it's their own, and then by one place.
pub proof fn nobody_is_moved_back(before: State, after: State, tx: Tx) {
  require before.has_sound_line() and after.has_sound_line() and line_keeps_order(before, after, tx)
  claim every was, id in before.line {
    every now, other in after.line {
      if other == id { now <= was or (id == tx.user_id and now == was + 1) }
    }
  }

  has_one_place_each(before.line)
  has_one_place_each(after.line)
  leavers_move_nobody_back(before.line, after.line)
}

proof fn has_one_place_each(ids: [Text]) {
  require has_no_repeats(ids)
  claim every i, id in ids {
    every j, other in ids { id != other or i == j }
  }

  if ids.size > 0 { has_one_place_each(ids[..ids.size - 1]) }
}

proof fn leavers_move_nobody_back(ids: [Text], kept: [Text]) {
  claim every now, id in ids.filter(it => kept.has(it)) { ids[now..].has(id) }

  if ids.size > 0 { leavers_move_nobody_back(ids[..ids.size - 1], kept) }
}
