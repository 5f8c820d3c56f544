// Disabling and enabling an account: who may, what it does, and what the news says of it.
// people.tests also tries it from every seat, beside the other ways to take a role's powers away.
import tasks
import test_tabs { css }
import server/scenarios { becomes_true, checkpoint, wait }
import ./belt
import ./helpers/accounts { id_of, invited, listed_account, signed_in }
import ./helpers/dates { live_until, march }
import ./helpers/inboxes { inbox, subjects }
import ./helpers/office { Office, new_office, started_office, weekday_office }
import ./helpers/refusals { for_another_admin, for_another_referee, refusal }
import ./helpers/steps {
  all_news, champion_name, claiming, latest_news, names_in_line, play_match, reporting, seen_report,
  title_match,
}
import ./line
import ./main { play }
import ./people
import ./results
import ./standings

with scenarios

test "disabling an account takes it out of the line" {
  play(() => {
    Office { referee, bo, .. } = started_office()
    referee.send(Server.people.set_disabled(id_of(bo), true))
    expect names_in_line(referee) == ["Cy"]
  })
}

test "an admin can disable another, even the first, but not themselves" {
  play(() => {
    ((ann, ann_id), first) = (invited("ann", :admin), signed_in("admin"))
    ann.send(Server.people.set_disabled(listed_account(ann, "admin").id, true))
    expect first.send(Server.people.list()) fails e and e.kind is :signed_out
    expect ann.send(Server.people.set_disabled(ann_id, true)) fails e and e.kind is :forbidden
  })
}

test "referees who are in the title match can't get rid of each other, or of anyone in line" {
  play(() => {
    (Office { referee, bo, .. }, (di, di_id)) = (new_office(), invited("Di", :admin))
    referee.send(Server.belt.name_first_champion(id_of(referee)))
    di.send(Server.line.join())
    bo.send(Server.line.join())

    for id in [di_id, id_of(bo)] {
      expect refusal(referee, Server.line.remove(id)) == for_another_referee
    }

    expect refusal(referee, Server.people.set_disabled(id_of(bo), true)) == for_another_referee
    expect refusal(referee, Server.people.set_disabled(di_id, true)) == for_another_admin
    expect refusal(di, Server.people.set_disabled(id_of(referee), true)) == for_another_admin
  })
}

test "a champion can't lock out the players she has beaten, even once the line is empty"
    with test_tabs {
  play(() => {
    Office { referee: admin, ann, bo, cy } = weekday_office()
    admin.send(Server.people.set_role(id_of(ann), :referee))
    for challenger in [bo, cy] {
      play_match(ann, challenger, 10, 3)
      expect refusal(ann, Server.people.set_disabled(id_of(bo), true)) == for_another_referee
      tab = ann.open_tab("/people")
      expect tab.count(css(".list li")) == 4 and tab.count(css(".list button")) == 0
    }

    bo.send(Server.line.join())
    expect title_match(bo).due.day == 8
  })
}

test "a challenger can't disable anyone either, but both players can enable" {
  play(() => {
    (Office { referee: admin, ann, bo, .. }, (_, di_id)) = (weekday_office(), invited("Di"))
    for player in [ann, bo] { admin.send(Server.people.set_role(id_of(player), :referee)) }
    expect refusal(bo, Server.people.set_disabled(di_id, true)) == for_another_referee
    for (player, name) in [(ann, "Ann"), (bo, "Bo")] {
      admin.send(Server.people.set_disabled(di_id, true))
      player.send(Server.people.set_disabled(di_id, false))
      expect latest_news(bo) == "{name} enabled Di's account."
    }
  })
}

test "disabling or enabling someone who hasn't accepted makes no news" {
  play(() => {
    admin = new_office().referee
    admin.send(Server.people.invite("Ed", "ed@example.com", :player))
    ed = admin.send(Server.people.list()).first_where(it => it.is_invited) else panic("not listed")
    for is_disabled in [true, false] { admin.send(Server.people.set_disabled(ed.id, is_disabled)) }
    expect all_news(admin) == []
  })
}

test "if two referees disable a player at once, the news has it once" {
  play(() => {
    (Office { referee: admin, bo, cy, .. }, (ref, _)) = (weekday_office(), invited("Ref", :referee))
    (callers, disabling) = ([copy admin, copy ref], Server.people.set_disabled(id_of(cy), true))
    simulate(only: [], () => {
      expect tasks.map_index(2, i => refusal(callers[i], disabling)) == ["", ""]
      expect all_news(bo).count(it => it.ends_with(" disabled Cy's account.")) == 1
    })
  })
}

test "the news says who disabled or enabled whom, once" {
  play(() => {
    Office { referee: admin, ann, bo, cy } = weekday_office()
    (ann_id, cy_id, earlier) = (id_of(ann), id_of(cy), all_news(bo))
    for is_disabled in [true, true, false, false] {
      admin.send(Server.people.set_disabled(cy_id, is_disabled))
    }

    admin.send(Server.people.set_disabled(ann_id, true))
    expect names_in_line(bo) == ["Bo"] and title_match(bo).champion.id == ann_id
    told: List<Text> = [
      "Admin disabled Ann's account.",
      "Admin enabled Cy's account.",
      "Admin disabled Cy's account.",
      "Admin took Cy out of the line.",
    ]

    expect all_news(bo) == told + earlier
  })
}

test "a disabled champion gets no mail, loses the belt by forfeit, and keeps her record" {
  play(() => {
    Office { referee: admin, ann, bo, .. } = weekday_office()
    ann_id = id_of(ann)
    wait(10s)
    admin.send(Server.people.set_disabled(ann_id, true))
    since = checkpoint()
    for day in 2..=9 {
      last_night = checkpoint()
      live_until(day)
      expect subjects(last_night, "bo") == match day {
        5 | 8 => ["Time to play your title match"]
        9 => ["The belt can be claimed by forfeit"]
        else => []
      }
    }

    bo.send(claiming(bo))
    bout = title_match(bo)
    expect (bout.champion.name, bout.challenger.name, bout.due) == ("Bo", "Cy", march(16))
    wait(10s)
    expect inbox(since, "ann").is_empty()

    admin.send(Server.people.set_disabled(ann_id, false))
    signed_in("Ann").send(Server.line.join())
    expect names_in_line(bo) == ["Cy", "Ann"]
    expect bo.send(Server.standings.list())
        .filter(it => it.player.id == ann_id)
        .map(it => (it.days_held, it.reigns, it.wins, it.losses))
      == [(8, 1, 0, 0)]
  })
}

// ## While a report is waiting
// Disabling the challenger takes them out of the line, so these try both ways to do that.

test "a reported win isn't erased by a referee who was about to take its challenger out"
    with test_tabs {
  play(() => {
    (Office { ann, bo, cy, .. }, (ref, _)) = (started_office(), invited("Ref", :referee))
    (address, opening, answer) = each(
      ("/", "Take Bo out of the line", "Take them out"),
      ("/people", "Change bo@example.com", "Disable them"),
    )

    desk = ref.open_tab(address)
    desk.click(opening)
    if address == "/people" { desk.click("Disable") }
    bo.send(reporting(bo, 3, 10))
    wait(each(0s, 15s))  // The screen behind the question may have heard of the report.
    desk.click(answer)
    expect desk.is_visible("A report of their match is waiting. Settle the result first.")
    expect becomes_true(15s, () => not desk.is_visible(opening))

    ref.send(Server.line.remove(id_of(cy)))
    expect names_in_line(bo) == ["Bo"]
    ann.send(Server.results.confirm(seen_report(ann)))
    expect champion_name(bo) == "Bo"
  })
}

test "of a report and its challenger's removal at once, just one goes through" {
  play(() => {
    Office { referee, bo, cy, .. } = started_office()
    removing = each(Server.line.remove(id_of(bo)), Server.people.set_disabled(id_of(bo), true))
    (callers, sent) = ([copy bo, copy referee], [reporting(bo, 3, 10), removing])
    simulate(only: [], () => {
      is_done = tasks.map_index(2, i => refusal(callers[i], sent[i]) == "")
      expect is_done[0] != is_done[1]
      expect (title_match(cy).report is not none) == is_done[0]
      expect names_in_line(cy) == if is_done[0] { ["Bo", "Cy"] } else { ["Cy"] }
    })
  })
}
