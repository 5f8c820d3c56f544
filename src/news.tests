import calls { Seen }
import test_tabs { css }
import server/scenarios
import ./allowed_names { ClosureName, UserName }
import ./helpers/accounts { id_of }
import ./helpers/dates { in_march, pass_days }
import ./helpers/office { Office, new_office, started_office }
import ./helpers/steps { all_news, claiming, play_match, reporting, seen_report }
import ./helpers/text_direction { keeps_its_order }
import ./holidays { Absence }
import ./line
import ./main { play }
import ./outcomes { Score }
import ./people
import ./results
import ./state { Closure }

with scenarios

test "the news says what the players did, newest first" with test_tabs {
  play(() => {
    Office { ann, bo, cy, .. } = started_office()
    bo.send(reporting(bo, 1, 10))
    bo.send(Server.results.withdraw(seen_report(bo)))
    play_match(ann, bo, 10, 1)
    pass_days(8)
    cy.send(claiming(cy))
    ann.send(Server.line.join())
    ann.send(Server.line.remove(id_of(ann)))

    tab = cy.open_tab("/")
    expect tab.texts(css(".news p")) == [
      "Ann left the line.",
      "Ann joined the line.",
      "Cy took the belt from Ann by forfeit.",
      "Ann defended the belt against Bo, 10–1.",
      "Bo reported a result.",
    ]
    tab.click("All the news")
    expect tab.texts(css(".news p"))[5..] == [
      "Bo withdrew the report.",
      "Bo reported a result.",
      "Cy joined the line.",
      "Bo joined the line.",
      "Admin named Ann the first champion.",
    ]
  })
}

test "the news says what the referee did" {
  play(() => {
    Office { referee, ann, bo, cy } = started_office()
    absence = Absence { player_id: id_of(ann), days: in_march(3, 5) }
    referee.send(Server.holidays.excuse(absence.player_id, absence.days))
    referee.send(Server.holidays.end(Seen.of(absence)))
    ann.send(reporting(ann, 10, 0))
    bo.send(Server.results.dispute(seen_report(bo)))
    referee.send(Server.results.throw_out(seen_report(bo)))
    bo.send(reporting(bo, 7, 10))
    pass_days(8)
    referee.send(Server.results.decide(seen_report(bo), Score { champion: 7, challenger: 10 }))
    referee.send(Server.people.set_disabled(id_of(cy), true))
    referee.send(Server.people.set_disabled(id_of(ann), true))

    expect all_news(bo)[..10] == [
      "Admin disabled Ann's account.",
      "Admin disabled Cy's account.",
      "Admin took Cy out of the line.",
      "Admin ruled that Bo took the belt from Ann, 10–7.",
      "Bo reported a result.",
      "Admin threw the report out.",
      "Bo disputed the report.",
      "Ann reported a result.",
      "Admin canceled what was left of Ann's holiday.",
      "Admin excused Ann for 3 days.",
    ]
  })
}

test "the older news begins where the first page ends" with test_tabs {
  play(() => {
    ann = new_office().ann
    for _ in 0..16 {
      ann.send(Server.line.join())
      ann.send(Server.line.remove(id_of(ann)))
    }

    tab = ann.open_tab("/news")
    expect tab.count(css(".news li")) == 30
    tab.click("Older news")
    expect tab.texts(css(".news p")) == ["Ann left the line.", "Ann joined the line."]
  })
}

const pieces: List<Text> = [
  "Bo",
  "7",
  " ",
  "רון",
  "سارة",
  "\u{1e900}",
  "\n",
  "\u{85}",
  "\u{2029}",
  "\u{200f}",
  "\u{202b}",
  "\u{202c}",
  "\u{202e}",
  "\u{2067}",
  "\u{2069}",
]

type Picks = List<u8> where it.size <= 8

// An earlier release saved names with any of these in them.
test "no saved name reorders the news around it" (picks: Picks) {
  name = UserName.of(picks.map(it => pieces[Int(it) % pieces.size]).join("")) else return
  var db = state.empty_state()
  db.names.put("bo", name)
  for event in [
    Event.settled("bo", "bo", :played(Score { champion: 10, challenger: 4 })),
    :closed(Closure { name: ClosureName(name), days: in_march(1, 12) }),
    :ended_closure(name),
    :invited("withdrawn", name, :referee),
  ] {
    expect keeps_its_order(describe(db, NewsItem { at: Clock.now(), actor_id: "bo", event }))
  }
}
