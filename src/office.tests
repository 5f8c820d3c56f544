// The people and the steps that the scenes share.
import calls { Edit, ExportCall, Seen }
import server/scenarios { TestClient, anonymous, day, move_clock }
import ./account { joined, signed_in }
import ./belt
import ./bouts { ReportedScore, TitleMatch }
import ./calendar { DaysToDefend, Span, Weekdays, march, monday_to_friday }
import ./closures { Shutdown }
import ./house_rules { Choices }
import ./line
import ./news
import ./outcomes { Goals, Score }
import ./players
import ./results

// The admin is the referee, and doesn't play.
pub data Office { referee: TestClient, ann: TestClient, bo: TestClient, cy: TestClient }

pub fn new_office() -> Office {
  Office { referee: signed_in("admin"), ann: joined("Ann"), bo: joined("Bo"), cy: joined("Cy") }
}

// Ann holds the belt from Monday, March 1, 2027. Bo is first in line, and Cy is second.
pub fn started_office() -> Office { with_first_match(new_office()) }

// The same, but it's open from Monday to Friday. With five days to defend, Bo's match is due on
// March 8.
pub fn weekday_office(days_to_defend: DaysToDefend = 5, time_zone: Text = "UTC") -> Office {
  office = new_office()
  choices = Choices { days_to_defend, time_zone, weekdays: monday_to_friday }
  _ = office.referee.send(
    Server.house_rules.change(Edit.of(house_choices(office.referee), choices))
  )
  with_first_match(office)
}

fn with_first_match(take office: Office) -> Office {
  office.referee.send(Server.belt.name_first_champion(id_of(office.ann)))
  office.bo.send(Server.line.join())
  office.cy.send(Server.line.join())
  office
}

// Three weeks later, on March 22, the belt has been through everyone's hands and back to Ann's.
pub fn office_with_history() -> Office {
  office = started_office()
  Office { ann, bo, cy, .. } = office
  pass_days(2)
  play_match(ann, bo, 10, 4)
  bo.send(Server.line.join())

  pass_days(3)
  play_match(ann, cy, 10, 8)
  cy.send(Server.line.join())

  pass_days(4)
  play_match(ann, bo, 6, 10)
  ann.send(Server.line.join())
  play_match(bo, cy, 9, 10)
  bo.send(Server.line.join())

  pass_days(9)
  ann.send(claiming(ann))
  pass_days(2)
  play_match(ann, bo, 10, 2)
  pass_days(1)
  office
}

pub fn house_choices(client: TestClient) -> Choices {
  client.send(Server.house_rules.show()).choices
}

pub fn opening_on(client: TestClient, weekdays: Weekdays) -> ExportCall<Choices> {
  saved = house_choices(client)
  Server.house_rules.change(Edit.of(saved, Choices { ..saved, weekdays }))
}

pub fn latest_news(client: TestClient) -> Text {
  client.send(Server.news.list(none)).headlines[0].text
}

pub fn names_in_line(client: TestClient) -> List<Text> {
  client.send(Server.line.show()).places.map(place => Text(place.player.name))
}

pub fn title_match(client: TestClient) -> TitleMatch {
  client.send(Server.bouts.current()) else panic("there's no title match")
}

pub fn champion_name(client: TestClient) -> Text? {
  client.send(Server.belt.show()).reign.map(it => Text(it.champion.name))
}

// The call that reports this score for the match that the client now sees.
pub fn reporting(client: TestClient, champion: Goals, challenger: Goals) -> ExportCall<()> {
  Server.results.report(title_match(client).id, Score { champion, challenger })
}

pub fn letting_ahead(player: TestClient, was_warned: Bool = false) -> ExportCall<()> {
  Server.line.let_ahead(id_of(player), was_warned)
}

pub fn claiming(client: TestClient) -> ExportCall<()> {
  Server.results.claim_forfeit(title_match(client).id)
}

pub fn seen_report(client: TestClient) -> Seen<ReportedScore> {
  Seen.of(title_match(client).report?.reported else panic("nothing has been reported"))
}

pub fn play_match(
  champion: TestClient,
  challenger: TestClient,
  champions_goals: Goals,
  challengers_goals: Goals,
) {
  challenger.send(reporting(challenger, champions_goals, challengers_goals))
  champion.send(Server.results.confirm(seen_report(champion)))
}

// A test for leaks can't make up a match's id, so this has the challenger and a visitor try those
// calls.
pub fn try_each_match_call(challenger: TestClient) {
  (id, score) = (title_match(challenger).id, Score { champion: 3, challenger: 10 })
  reported = Seen.of(ReportedScore { id, score })
  for call in [
    Server.results.report(id, score),
    Server.results.confirm(reported),
    Server.results.dispute(reported),
    Server.results.decide(reported, score),
    Server.results.throw_out(reported),
    Server.results.withdraw(reported),
    Server.results.claim_forfeit(id),
  ] {
    _ = challenger.post_call(call)
    _ = anonymous().post_call(call)
  }
}

pub fn in_march(first: Int, last: Int) -> Span { Span { first: march(first), last: march(last) } }

pub fn office_move(first: Int, last: Int) -> Shutdown {
  Shutdown { name: "Office move", first: march(first), last: march(last) }
}

pub fn closing(first: Int, last: Int) -> ExportCall<()> {
  Server.closures.close(office_move(first, last))
}

pub fn reopening(first: Int, last: Int) -> ExportCall<()> {
  Server.closures.end(Seen.of(office_move(first, last)))
}

pub fn pass_days(days: Int) { move_clock(day * days) }

pub fn id_of(client: TestClient) -> Text {
  me = client.send(Server.players.active()).first_where(player => player.is_me)
  me?.id else panic("everyone who can sign in is listed")
}

// Returns what the client is told when the call is refused, or "" if it works.
pub fn refusal<T: Owned>(client: TestClient, call: ExportCall<T>) -> Text {
  _ = client.send(call) catch error { return error.message }
  ""
}
