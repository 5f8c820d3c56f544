// Opens the data that the last build before playing days saved. That build played started_office,
// and then moved the office to London time.
import server/scenarios { checkpoint, wait }
import ./account { joined }
import ./calendar
import ./closures
import ./main { play_on }
import ./news
import ./office { house_choices, pass_days, title_match }

const journal: [u8] = embed "../test/before_playing_days/state.0"
const spare_journal: [u8] = embed "../test/before_playing_days/state.1"

test "data from before playing days keeps its due date, and has reminders on" with scenarios {
  play_on([("data/state.0", journal), ("data/state.1", spare_journal)], () => {
    di = joined("Di")
    bout = title_match(di)
    expect (bout.champion.name, bout.challenger.name, bout.due.day, bout.days_left)
      == ("Ann", "Bo", 8, 7)
    expect house_choices(di).weekdays == calendar.all_week
    expect di.send(Server.closures.upcoming()).listed.is_empty()
    expect di.send(Server.news.list(none)).headlines[0].text
      == "Admin set the house rules: 7 days to defend, on Europe/London time."

    since = checkpoint()
    pass_days(6)
    wait(10s)
    for name in ["ann", "bo"] {
      expect since.outgoing_calls("MAIL {name}@example.com").map(it => it.header("subject"))
        == ["Time to play your title match"]
    }
  })
}
