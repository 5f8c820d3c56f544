// How a scene gets its users. Each one's address is their name at example.com.
import test_tabs { BrowserTab }
import server/scenarios {
  Checkpoint, Reply, TestClient, anonymous, as_user, becomes_true, checkpoint,
}
import ../../share/joining { anyone_may_join }
import ../account
import ../people { Person }
import ../players
import ../reset
import ../roles { Role }
import ./inboxes { inbox, last_told }

pub fn joined(name: Str) -> TestClient {
  if not anyone_may_join { return invited(name).0 }
  since = checkpoint()
  _ = post_join(name, none)
  as_user(name).with_login(post_join(name, mailed_code(name, since)))
}

pub fn post_join(name: Str, code: Text?) -> Reply {
  anonymous()
    .post_call(Server.account.join(name, "{name.lower_ascii()}@example.com", "a-password", code))
}

// Returns someone whom the admin has invited, and their account's id.
pub fn invited(name: Str, role: Role = :player) -> (TestClient, Text) {
  (admin, since) = (signed_in("admin"), checkpoint())
  admin.send(Server.people.invite(name, "{name.lower_ascii()}@example.com", role))
  anonymous().send(Server.reset.set_password(mailed_code(name, since), "a-password"))
  (signed_in(name), listed_account(admin, name).id)
}

// Returns the code in the newest mail to them, which starts with that or with a link that ends in
// it.
pub fn mailed_code(name: Str, since: Checkpoint) -> Text {
  expect becomes_true(20s, () => not inbox(since, name).is_empty())
  line = last_told(since, name) else panic("a mail has just come")
  Text(line.cut('#').1 else line)
}

// The settings in `play` add an admin, who is `signed_in("admin")`.
pub fn signed_in(name: Str) -> TestClient {
  signing_in = Server.account.sign_in("{name}@example.com", "a-password")
  as_user(name).with_login(anonymous().post_call(signing_in))
}

pub fn sign_in_by_form(tab: BrowserTab, name: Str, password: Str) {
  tab.type("Email", "{name}@example.com")
  tab.type("Password", password)
  tab.click("Sign in")
}

pub fn id_of(client: TestClient) -> Text {
  me = client.send(Server.players.active()).first_where(player => player.is_me)
  me?.id else panic("everyone who can sign in is listed")
}

// Someone's account as a referee sees it under People, even if they can't sign in.
pub fn listed_account(referee: TestClient, name: Str) -> Person {
  everyone = referee.send(Server.people.list())
  copy (everyone.first_where(it => it.email == "{name.lower_ascii()}@example.com")
    else panic("not listed"))
}
