// Who may disable an account, and what the news says of it.
import test_tabs { css }
import server/scenarios { TestClient }
import ./line
import ./main { play }
import ./news
import ./office { Office, id_of, names_in_line, play_match, refusal, title_match, weekday_office }
import ./people { invited, not_neutral }

with scenarios

fn all_news(client: TestClient) -> List<Text> {
  client.send(Server.news.list(none)).headlines.map(it => it.text)
}

test "a champion can't lock out the players she has beaten, even once the line is empty"
    with test_tabs {
  play(() => {
    Office { referee: admin, ann, bo, cy } = weekday_office()
    admin.send(Server.people.set_role(id_of(ann), :referee))
    for challenger in [bo, cy] {
      play_match(ann, challenger, 10, 3)
      expect refusal(ann, Server.people.set_disabled(id_of(bo), true)) == not_neutral
      tab = ann.open_tab("/people")
      expect tab.count(css(".list li")) == 4 and tab.count(css(".list button")) == 0
    }

    bo.send(Server.line.join())
    expect title_match(bo).due.day == 8
  })
}

test "a challenger can't disable anyone either, but both players can enable" {
  play(() => {
    (Office { referee: admin, ann, bo, .. }, (_, di_id)) = (weekday_office(), invited("Di"))
    for player in [ann, bo] { admin.send(Server.people.set_role(id_of(player), :referee)) }
    expect refusal(bo, Server.people.set_disabled(di_id, true)) == not_neutral
    for (player, name) in [(ann, "Ann"), (bo, "Bo")] {
      admin.send(Server.people.set_disabled(di_id, true))
      player.send(Server.people.set_disabled(di_id, false))
      expect all_news(bo)[0] == "{name} enabled Di's account."
    }
  })
}

test "the news says who disabled or enabled whom, once" {
  play(() => {
    Office { referee: admin, ann, bo, cy } = weekday_office()
    (ann_id, cy_id, earlier) = (id_of(ann), id_of(cy), all_news(bo))
    for is_disabled in [true, true, false, false] {
      admin.send(Server.people.set_disabled(cy_id, is_disabled))
    }

    admin.send(Server.people.set_disabled(ann_id, true))
    expect names_in_line(bo) == ["Bo"] and title_match(bo).champion.id == ann_id
    told: List<Text> = [
      "Admin disabled Ann's account.",
      "Admin enabled Cy's account.",
      "Admin disabled Cy's account.",
      "Admin took Cy out of the line.",
    ]

    expect all_news(bo) == told + earlier
  })
}
