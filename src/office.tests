// The people and the steps that the scenes share.
import calls { ExportCall }
import server/scenarios { TestClient }
import ./account { joined, signed_in }
import ./players

// The admin is the referee, and doesn't play.
pub data Office { referee: TestClient, ann: TestClient, bo: TestClient, cy: TestClient }

pub fn new_office() -> Office {
  Office { referee: signed_in("admin"), ann: joined("Ann"), bo: joined("Bo"), cy: joined("Cy") }
}

pub fn id_of(client: TestClient) -> Text {
  me = client.send(Server.players.active()).first_where(player => player.is_me)
  me?.id else panic("everyone who can sign in is listed")
}

// Returns what the client is told when the call is refused, or "" if it works.
pub fn refusal<T: Owned>(client: TestClient, call: ExportCall<T>) -> Text {
  _ = client.send(call) catch error { return error.message }
  ""
}
