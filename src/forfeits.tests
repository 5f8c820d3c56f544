import tasks
import test_tabs { css }
import server/scenarios { kill, move_clock, start, wait }
import ./helpers/dates { pass_days }
import ./helpers/office { Office, started_office }
import ./helpers/refusals { ann_has_lost, refusal, result_comes_first, too_early }
import ./helpers/steps {
  champion_name, claiming, names_in_line, reporting, seen_report, title_match,
}
import ./main { play }
import ./results

with scenarios

test "the challenger claims the belt once the due date is over, and not a minute sooner"
    with test_tabs {
  play(() => {
    Office { ann, bo, cy, .. } = started_office()
    pass_days(7)
    move_clock(14h + 58m)  // It's 23:58 on the due date.
    tab = bo.open_tab("/")
    expect not tab.is_visible("Claim the belt by forfeit")
    expect refusal(bo, claiming(bo)) == too_early

    wait(6m)
    expect refusal(ann, claiming(ann)) == "Only the challenger can claim a forfeit."
    expect refusal(cy, claiming(cy)).contains("whoever is first in line")
    tab.click("Claim the belt by forfeit")
    tab.click("Claim the belt")
    expect tab.texts(css(".arena hgroup > *")) == ["Bo", "Champion since Mar 9, 2027 · Reign 2"]
    expect tab.texts(css(".figures dd")) == ["0", "0", "Mar 16"] and names_in_line(bo) == ["Cy"]
  })
}

test "a forfeit against someone who has lost the belt is refused, after a restart too" {
  play(() => {
    Office { bo, cy, .. } = started_office()
    pass_days(8)
    against_ann = claiming(bo)
    bo.send(against_ann)
    kill()
    start([])
    expect refusal(cy, against_ann) == ann_has_lost
    expect refusal(cy, claiming(cy)) == too_early
  })
}

test "a beaten challenger can't ignore the report and claim a forfeit" {
  play(() => {
    Office { ann, bo, .. } = started_office()
    pass_days(7)
    ann.send(reporting(ann, 10, 3))
    pass_days(1)
    expect refusal(bo, claiming(bo)) == result_comes_first
  })
}

test "a challenger who has admitted a late defeat can't claim a forfeit" {
  play(() => {
    bo = started_office().bo
    pass_days(8)
    bo.send(reporting(bo, 10, 3))
    expect refusal(bo, claiming(bo)) == result_comes_first
  })
}

test "a champion can't stall by ignoring a defeat, or by making up a late win" {
  play(() => {
    Office { ann, bo, .. } = started_office()
    is_ignoring = each(true, false)
    if is_ignoring { bo.send(reporting(bo, 3, 10)) }
    pass_days(8)
    if not is_ignoring { ann.send(reporting(ann, 10, 0)) }
    bo.send(claiming(bo))
    expect champion_name(bo) == "Bo" and title_match(bo).report is none
  })
}

const warning = "The due date has passed, so Bo can claim the belt by forfeit. That holds even if you've played, until the result is settled."

test "the champion is warned of a forfeit, even after a late match, until it's settled"
    with test_tabs {
  play(() => {
    Office { ann, bo, .. } = started_office()
    pass_days(7)
    tab = ann.open_tab("/")
    expect not tab.screen().contains("can claim")
    pass_days(1)
    tab.reload()
    expect tab.is_visible(warning) and not bo.open_tab("/").is_visible(warning)
    tab.type("Ann's goals", "10")
    tab.type("Bo's goals", "3")
    tab.click("Report the result")
    expect tab.is_visible("Ann keeps the belt, 10–3") and tab.is_visible(warning)

    (move, champion, defenses, headline) = each(
      (
        Server.results.confirm(seen_report(bo)),
        "Ann",
        "1",
        "Ann defended the belt against Bo, 10–3.",
      ),
      (claiming(bo), "Bo", "0", "Bo took the belt from Ann by forfeit."),
    )

    bo.send(move)
    tab.reload()
    expect tab.texts(css(".arena h1")) == [champion]
      and tab.texts(css(".figures dd"))[1] == defenses
    expect tab.is_visible(headline) and not tab.screen().contains("can claim")
  })
}

test "the champion isn't warned while a report stands in the challenger's way" with test_tabs {
  play(() => {
    ann = started_office().ann
    ann.send(reporting(ann, 10, 3))
    pass_days(8)
    expect not ann.open_tab("/").screen().contains("can claim")
  })
}

test "of a confirmation and a forfeit at once, just one passes the belt" {
  play(() => {
    Office { ann, bo, .. } = started_office()
    bo.send(reporting(bo, 3, 10))
    pass_days(8)
    (players, sent) =
      ([copy ann, copy bo], [Server.results.confirm(seen_report(ann)), claiming(bo)])
    simulate(only: [], () => {
      answers = tasks.map_index(2, i => refusal(players[i], sent[i]))
      expect answers.sorted() == ["", ann_has_lost]
    })

    expect title_match(bo).id.reign == 2
  })
}
