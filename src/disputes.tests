import test_tabs { css }
import server/scenarios
import ./belt
import ./helpers/accounts { id_of }
import ./helpers/dates { in_march, pass_days }
import ./helpers/office { Office, new_office, started_office }
import ./helpers/refusals {
  for_another_referee, only_for_referees, refusal, result_comes_first, too_early,
}
import ./helpers/steps {
  champion_name, changing_rules, claiming, names_in_line, reporting, seen_report, title_match,
}
import ./holidays
import ./line
import ./main { play }
import ./outcomes { Score }
import ./results

with scenarios

const defense = Score { champion: 10, challenger: 5 }

test "a false report is disputed, holds up the forfeit, and is put right by the referee"
    with test_tabs {
  play(() => {
    Office { referee, ann, bo, .. } = started_office()
    bo.send(reporting(bo, 5, 10))
    anns = ann.open_tab("/")
    anns.click("Call the referee")
    anns.click("Dispute it")
    expect anns.is_visible("Reported by Bo. It's disputed, so a referee will decide.")

    pass_days(8)
    expect refusal(bo, claiming(bo)) == result_comes_first
    expect refusal(bo, Server.results.withdraw(seen_report(bo))).contains("a referee has to decide")

    desk = referee.open_tab("/")
    desk.type("Ann's goals", "10")
    desk.type("Bo's goals", "5")
    desk.click("Make this the result")
    expect desk.texts(css(".arena h1, .figures dd")) == ["Ann", "8", "1", "Mar 16"]
    expect names_in_line(bo) == ["Cy"]
  })
}

test "a false report that's thrown out after the due date doesn't win the belt" {
  play(() => {
    Office { referee, ann, bo, .. } = started_office()
    pass_days(1)
    bo.send(reporting(bo, 3, 10))
    ann.send(Server.results.dispute(seen_report(ann)))
    _ = referee.send(changing_rules(referee, it => it.days_to_defend = 3))

    pass_days(7)
    is_excused = each(false, true)
    if is_excused {
      referee.send(Server.holidays.excuse(id_of(ann), in_march(11, 12)))
    }

    referee.send(Server.results.throw_out(seen_report(referee)))

    expect refusal(bo, claiming(bo)) == too_early
    due = if is_excused { 18 } else { 16 }
    expect title_match(bo).due.day == due
    pass_days(due - 9)
    expect refusal(bo, claiming(bo)) == too_early
    pass_days(1)
    bo.send(claiming(bo))
  })
}

const restart_warning = "If you throw it out, the clock will restart from today."

test "a report that the challenger makes on the due date still restarts the clock" with test_tabs {
  play(() => {
    Office { referee, ann, bo, .. } = started_office()
    pass_days(7)
    bo.send(reporting(bo, 3, 10))
    ann.send(Server.results.dispute(seen_report(ann)))
    desk = referee.open_tab("/")
    expect desk.is_visible(restart_warning)
    desk.click("Throw the report out")
    expect desk.is_visible("Due by the end of Monday, March 15, 2027")
  })
}

test "throwing out the champion's report, or a late one, leaves the due date as it was"
    with test_tabs {
  play(() => {
    Office { referee, ann, bo, .. } = started_office()
    (winner, loser, goals, day) = each((ann, bo, (10, 3), 2), (bo, ann, (3, 10), 9))
    pass_days(day - 1)
    winner.send(reporting(winner, goals.0, goals.1))
    expect refusal(winner, Server.results.dispute(seen_report(winner))).contains("withdraw it")
    loser.send(Server.results.dispute(seen_report(loser)))
    pass_days(9 - day)
    desk = referee.open_tab("/")
    expect desk.is_visible("If you throw it out, the due date stays as it is.")
    expect not desk.is_visible(restart_warning)
    desk.click("Throw the report out")
    expect title_match(bo).due.day == 8
    bo.send(claiming(bo))
    expect champion_name(bo) == "Bo"
  })
}

test "a player who reports their own defeat by mistake can stop it being confirmed" {
  play(() => {
    Office { ann, bo, .. } = started_office()
    ann.send(reporting(ann, 5, 10))
    ann.send(Server.results.dispute(seen_report(ann)))
    expect refusal(bo, Server.results.confirm(seen_report(bo))).contains("a referee has to decide")
  })
}

test "a referee leaves an undisputed report to the players until the due date has passed" {
  play(() => {
    Office { referee, ann, cy, .. } = started_office()
    ann.send(reporting(ann, 10, 5))
    seen = seen_report(ann)
    ruling = each(Server.results.decide(seen, defense), Server.results.throw_out(seen))
    pass_days(7)
    expect refusal(referee, ruling) == "The players still have time to settle this themselves."
    pass_days(1)
    expect refusal(cy, ruling) == only_for_referees
    referee.send(ruling)
    expect title_match(ann).report is none
  })
}

test "a referee can't decide their own match" {
  play(() => {
    Office { referee, bo, .. } = new_office()
    referee.send(Server.belt.name_first_champion(id_of(referee)))
    bo.send(Server.line.join())
    bo.send(reporting(bo, 5, 10))
    referee.send(Server.results.dispute(seen_report(bo)))
    expect refusal(referee, Server.results.decide(seen_report(bo), defense)) == for_another_referee
  })
}
