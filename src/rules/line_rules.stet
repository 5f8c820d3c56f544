// How the line may change.
part of state

// Nobody is in the line twice, or in it while they hold the belt.
fn State.has_sound_line(self) -> Bool {
  if @champion_id() is some(id) and @line.has(id) { return false }
  has_no_repeats(@line)
}

pub fn has_no_repeats(ids: [Text]) -> Bool { ids.all(id => ids.count(other => other == id) <= 1) }

// Either the user has joined at the back or stepped back one place, or those who are left are in
// the order that they were.
fn line_keeps_order(before: State, after: State, tx: Tx) -> Bool {
  after.line == before.line + [tx.user_id]
    or after.line == before.line.filter(id => after.line.has(id))
    or is_step_back(before.line, after.line, tx.user_id)
}

// The player has swapped with whoever was directly behind them, and nobody else has moved.
pub fn is_step_back(before: [Text], after: [Text], player_id: Str) -> Bool {
  place = before.find(player_id) else return false
  after.size == before.size
    and place + 1 < before.size
    and after[..place] == before[..place]
    and after[place] == before[place + 1]
    and after[place + 1] == player_id
    and after[place + 2..] == before[place + 2..]
}

fn places_are_kept(before: State, after: State, tx: Tx) -> Bool {
  played_id = new_result(before, after)?.challenger_id
  is_by_neutral_referee(before, tx)
    or before.line.all(id => after.line.has(id) or id == tx.user_id or played_id == id)
}
