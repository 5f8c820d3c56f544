// What people see and do in a scene.
//
// `Server.FILE.NAME(…)` makes the call that the page would, and so does each helper here that
// returns an ExportCall. A client's `send` sends it and returns the result, or fails as it would on
// the page. `post_call` returns the whole reply.
import calls { Edit, ExportCall, Seen }
import server/scenarios { TestClient, anonymous }
import ../belt
import ../bouts { ReportedScore, TitleMatch }
import ../closures { Shutdown }
import ../house_rules { Choices }
import ../line
import ../news
import ../outcomes { Goals, Score }
import ../results
import ./accounts { id_of }
import ./dates { march }

pub fn house_choices(client: TestClient) -> Choices {
  client.send(Server.house_rules.show()).choices
}

// The call that makes this edit to the house rules that the client now sees.
pub fn changing_rules(client: TestClient, make_edit: fn(edit Choices)) -> ExportCall<Choices> {
  saved = house_choices(client)
  var chosen = copy saved
  make_edit(edit chosen)
  Server.house_rules.change(Edit.of(saved, chosen))
}

// The first page of the news, newest first.
pub fn all_news(client: TestClient) -> List<Text> {
  client.send(Server.news.list(none)).headlines.map(it => it.text)
}

pub fn latest_news(client: TestClient) -> Text { all_news(client)[0] }

pub fn names_in_line(client: TestClient) -> List<Text> {
  client.send(Server.line.show()).places.map(place => Text(place.player.name))
}

pub fn title_match(client: TestClient) -> TitleMatch {
  client.send(Server.bouts.current()) else panic("there's no title match")
}

pub fn champion_name(client: TestClient) -> Text? {
  client.send(Server.belt.show()).reign.map(it => Text(it.champion.name))
}

// The call that reports this score for the match that the client now sees.
pub fn reporting(client: TestClient, champion: Goals, challenger: Goals) -> ExportCall<()> {
  Server.results.report(title_match(client).id, Score { champion, challenger })
}

pub fn letting_ahead(player: TestClient, was_warned: Bool = false) -> ExportCall<()> {
  Server.line.let_ahead(id_of(player), was_warned)
}

pub fn claiming(client: TestClient) -> ExportCall<()> {
  Server.results.claim_forfeit(title_match(client).id)
}

pub fn seen_report(client: TestClient) -> Seen<ReportedScore> {
  Seen.of(title_match(client).report?.reported else panic("nothing has been reported"))
}

pub fn play_match(
  champion: TestClient,
  challenger: TestClient,
  champions_goals: Goals,
  challengers_goals: Goals,
) {
  challenger.send(reporting(challenger, champions_goals, challengers_goals))
  champion.send(Server.results.confirm(seen_report(champion)))
}

// A test for leaks can't make up a match's id, so this has the challenger and a visitor try those
// calls.
pub fn try_each_match_call(challenger: TestClient) {
  (id, score) = (title_match(challenger).id, Score { champion: 3, challenger: 10 })
  reported = Seen.of(ReportedScore { id, score })
  for call in [
    Server.results.report(id, score),
    Server.results.confirm(reported),
    Server.results.dispute(reported),
    Server.results.decide(reported, score),
    Server.results.throw_out(reported),
    Server.results.withdraw(reported),
    Server.results.claim_forfeit(id),
  ] {
    _ = challenger.post_call(call)
    _ = anonymous().post_call(call)
  }
}

pub fn march_closure(first: Int, last: Int) -> Shutdown {
  Shutdown { name: "Office move", first: march(first), last: march(last) }
}

pub fn closing(first: Int, last: Int) -> ExportCall<()> {
  Server.closures.close(march_closure(first, last))
}

pub fn reopening(first: Int, last: Int) -> ExportCall<()> {
  Server.closures.end(Seen.of(march_closure(first, last)))
}
