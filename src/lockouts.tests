// Who may disable an account, and what the news says of it.
import tasks
import test_tabs { css }
import server/scenarios
import ./helpers/accounts { id_of, invited }
import ./helpers/office { Office, new_office, weekday_office }
import ./helpers/refusals { for_another_referee, refusal }
import ./helpers/steps { all_news, latest_news, names_in_line, play_match, title_match }
import ./line
import ./main { play }
import ./people

with scenarios

test "a champion can't lock out the players she has beaten, even once the line is empty"
    with test_tabs {
  play(() => {
    Office { referee: admin, ann, bo, cy } = weekday_office()
    admin.send(Server.people.set_role(id_of(ann), :referee))
    for challenger in [bo, cy] {
      play_match(ann, challenger, 10, 3)
      expect refusal(ann, Server.people.set_disabled(id_of(bo), true)) == for_another_referee
      tab = ann.open_tab("/people")
      expect tab.count(css(".list li")) == 4 and tab.count(css(".list button")) == 0
    }

    bo.send(Server.line.join())
    expect title_match(bo).due.day == 8
  })
}

test "a challenger can't disable anyone either, but both players can enable" {
  play(() => {
    (Office { referee: admin, ann, bo, .. }, (_, di_id)) = (weekday_office(), invited("Di"))
    for player in [ann, bo] { admin.send(Server.people.set_role(id_of(player), :referee)) }
    expect refusal(bo, Server.people.set_disabled(di_id, true)) == for_another_referee
    for (player, name) in [(ann, "Ann"), (bo, "Bo")] {
      admin.send(Server.people.set_disabled(di_id, true))
      player.send(Server.people.set_disabled(di_id, false))
      expect latest_news(bo) == "{name} enabled Di's account."
    }
  })
}

test "a champion who is a referee can still invite a player, and withdraw that" with test_tabs {
  play(() => {
    Office { referee: admin, ann, .. } = weekday_office()
    admin.send(Server.people.set_role(id_of(ann), :referee))
    ann.send(Server.people.invite("Ed", "ed@example.com", :player))
    tab = ann.open_tab("/people")
    tab.click("Change ed@example.com")
    expect tab.texts(css("[role=menuitem]")) == ["Withdraw the invitation"]
    tab.click("Withdraw the invitation")
    expect tab.count(css(".list li")) == 4
  })
}

test "disabling or enabling someone who hasn't accepted makes no news" {
  play(() => {
    admin = new_office().referee
    admin.send(Server.people.invite("Ed", "ed@example.com", :player))
    ed = admin.send(Server.people.list()).first_where(it => it.is_invited) else panic("not listed")
    for is_disabled in [true, false] { admin.send(Server.people.set_disabled(ed.id, is_disabled)) }
    expect all_news(admin) == []
  })
}

test "if two referees disable a player at once, the news has it once" {
  play(() => {
    (Office { referee: admin, bo, cy, .. }, (ref, _)) = (weekday_office(), invited("Ref", :referee))
    (callers, disabling) = ([copy admin, copy ref], Server.people.set_disabled(id_of(cy), true))
    simulate(only: [], () => {
      expect tasks.map_index(2, i => refusal(callers[i], disabling)) == ["", ""]
      expect all_news(bo).count(it => it.ends_with(" disabled Cy's account.")) == 1
    })
  })
}

test "the news says who disabled or enabled whom, once" {
  play(() => {
    Office { referee: admin, ann, bo, cy } = weekday_office()
    (ann_id, cy_id, earlier) = (id_of(ann), id_of(cy), all_news(bo))
    for is_disabled in [true, true, false, false] {
      admin.send(Server.people.set_disabled(cy_id, is_disabled))
    }

    admin.send(Server.people.set_disabled(ann_id, true))
    expect names_in_line(bo) == ["Bo"] and title_match(bo).champion.id == ann_id
    told: List<Text> = [
      "Admin disabled Ann's account.",
      "Admin enabled Cy's account.",
      "Admin disabled Cy's account.",
      "Admin took Cy out of the line.",
    ]

    expect all_news(bo) == told + earlier
  })
}
