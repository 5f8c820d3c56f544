// Opens data that earlier builds saved.
import calls { Edit, Seen }
import server/scenarios { TestClient, checkpoint, wait }
import ./account
import ./allowed_names { UserName }
import ./calendar
import ./closures
import ./helpers/accounts { id_of, joined, signed_in }
import ./helpers/dates { pass_days }
import ./helpers/inboxes { inbox, subjects }
import ./helpers/steps { all_news, house_choices, latest_news, title_match }
import ./main { play_on }
import ./people

// The last build before playing days played started_office, and moved the office to London time.
const journal: [u8] = embed "../test/before_playing_days/state.0"
const spare_journal: [u8] = embed "../test/before_playing_days/state.1"

test "data from before playing days keeps its due date, and has reminders on" with scenarios {
  play_on([("data/state.0", journal), ("data/state.1", spare_journal)], () => {
    di = joined("Di")
    bout = title_match(di)
    expect (bout.champion.name, bout.challenger.name, bout.due.day, bout.days_left)
      == ("Ann", "Bo", 8, 7)
    expect house_choices(di).weekdays == calendar.all_week
    expect di.send(Server.closures.upcoming()).listed.is_empty()
    expect latest_news(di) == "Admin set the house rules: 7 days to defend, on Europe/London time."

    since = checkpoint()
    pass_days(6)
    wait(10s)
    for name in ["ann", "bo"] {
      expect subjects(since, name) == ["Time to play your title match"]
    }
  })
}

// A build that took misleading names played weekday_office, and then all this on March 1:
// - Di, Ed and Flo joined. Bo added U+200F to his name, Cy took a Hebrew one and Di an Arabic one.
//   Ed became Ann and U+FFFC, and Flo U+FFFC alone.
// - Ann beat Bo 10–3 and Cy 10–4. Di beat her 10–7, Cy beat Di 10–6, and Di joined the line again.
// - The office was closed three times, under a name that starts with U+202E, one that has a line
//   break and ends with U+2069 and U+202E, and a Hebrew one.
// - Ed became a referee. The mail relay went down, and Bo asked to be excused from March 15.
const names_journal: [u8] = embed "../test/misleading_names/state.0"
const spare_names_journal: [u8] = embed "../test/misleading_names/state.1"

fn play_on_misleading_names(scene: fn()) {
  play_on([("data/state.0", names_journal), ("data/state.1", spare_names_journal)], scene)
}

// A scene numbers its writes' keys from the start, so the usual one could be taken for a repeat.
// This client can make one write.
fn returning(name: Str) -> TestClient {
  signed_in(name).with_header("idempotency-key", "a-new-key")
}

test "a closure whose name would now be refused reads in order, and can be canceled"
    with scenarios {
  play_on_misleading_names(() => {
    admin = returning("admin")
    expect all_news(admin)[3]
      == "Admin closed the office for “Party”: Monday, March 1 through Friday, March 12."

    party = copy admin.send(Server.closures.upcoming()).listed[0].shutdown
    admin.send(Server.closures.end(Seen.of(party)))
    expect latest_news(admin) == "Admin canceled what was left of the closure for “Party”."
  })
}

test "a request's mail that an earlier build left waiting goes only to those who are still referees"
    with scenarios {
  play_on_misleading_names(() => {
    (since, is_demoted) = (checkpoint(), each(true, false))
    if is_demoted {
      returning("admin").send(Server.people.set_role(id_of(signed_in("Ed")), :player))
    }

    wait(10m)
    expect inbox(since, "admin").size == 1
    expect inbox(since, "ed").size == if is_demoted { 0 } else { 1 }
  })
}

test "whoever has a name that would now be refused can sign in and change it" with scenarios {
  (who, saved): (UserName, UserName) = each(("Ed", "Ann\u{fffc}"), ("Flo", "\u{fffc}"))
  play_on_misleading_names(() => {
    player = returning(who)
    expect player.send(Server.account.me()).name == saved
    _ = player.send(Server.account.rename(Edit.of(saved, who)))
    expect player.send(Server.account.me()).name == who
  })
}
