// What people are told when a call is refused.
import calls { ExportCall }
import server/scenarios { TestClient }

// Returns what the client is told when the call is refused, or "" if it works.
pub fn refusal<T: Owned>(client: TestClient, call: ExportCall<T>) -> Text {
  _ = client.send(call) catch error { return error.message }
  ""
}

// The refusals that several files expect. They're written out again, so that a slip in the server's
// wording fails a test.
pub const only_for_referees = "Only a referee can do that."
pub const only_for_the_players = "Only the champion and whoever is first in line can do that."
pub const for_another_referee = "You're in the title match, so another referee has to do that."
pub const for_another_admin = "You're in the title match, so another admin has to do that."
pub const too_early = "The champion still has time to play you."
pub const result_comes_first = "The reported result has to be settled first."
pub const match_is_over = "That match has already been decided or called off."
pub const ann_has_lost = "Ann has already lost the belt, so that match is over."
pub const already_excused = "Some of those days are already excused."
pub const taken_name = "Another player has that name. Add an initial or a nickname."
pub const unreadable_name = "Enter the name with no hidden characters."
