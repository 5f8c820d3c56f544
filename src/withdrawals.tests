// Withdrawing a report: who may, and when they're warned that it opens the way to a forfeit.
import test_tabs { css }
import server/scenarios { move_clock, wait }
import ./belt
import ./helpers/accounts { id_of }
import ./helpers/dates { pass_days }
import ./helpers/office { Office, started_office, weekday_office }
import ./helpers/refusals { refusal, result_comes_first }
import ./helpers/steps { champion_name, claiming, reporting, seen_report, title_match }
import ./line
import ./main { play }
import ./outcomes { Score }
import ./results

with scenarios, test_tabs

const warning = "The due date has passed, so Bo could then claim the belt by forfeit. You could lose it even if you report again. If the score is wrong, a referee can enter the true one instead."

test "only its winner withdraws a report, and its loser can't walk away from it" {
  play(() => {
    Office { ann, bo, .. } = started_office()
    bo.send(reporting(bo, 10, 4))
    seen = seen_report(bo)
    expect refusal(bo, Server.results.withdraw(seen)).contains("Only its winner can withdraw")
    expect refusal(bo, Server.line.remove(id_of(bo))).contains("has to be settled")

    ann.open_tab("/").click("Withdraw it")
    expect refusal(ann, Server.results.confirm(seen)) == "That report no longer stands."
  })
}

test "withdrawing the challenger's timely report leaves the due date as it was" {
  play(() => {
    Office { ann, bo, .. } = started_office()
    (winner, goals) = each((ann, (10, 3)), (bo, (3, 10)))
    bo.send(reporting(bo, goals.0, goals.1))
    pass_days(each(3, 8))
    winner.send(Server.results.withdraw(seen_report(winner), was_warned: true))
    expect title_match(bo).due.day == 8
  })
}

test "a champion who would open the way to a forfeit is asked first, whoever reported and when" {
  (is_by_bo, day) = each((false, 8), (true, 8), (true, 9))
  play(() => {
    Office { referee, ann, bo, .. } = weekday_office()
    reporter = if is_by_bo { bo } else { ann }
    pass_days(day - 1)
    reporter.send(reporting(reporter, 10, 4))
    pass_days(9 - day)

    tab = ann.open_tab("/")
    tab.click("Withdraw it")
    expect refusal(bo, claiming(bo)) == result_comes_first
    expect tab.is_visible(css("dialog[open]")) and tab.is_visible(warning)

    if each(true, false) {
      tab.click("Cancel")
      expect refusal(bo, claiming(bo)) == result_comes_first
      referee.send(Server.results.decide(seen_report(bo), Score { champion: 10, challenger: 3 }))
      expect champion_name(bo) == "Ann" and bo.send(Server.belt.show()).reign?.defenses.size == 1
    } else {
      tab.click("Withdraw it anyway")
      expect title_match(bo).report is none
      bo.send(claiming(bo))
      expect champion_name(bo) == "Bo"
    }
  })
}

test "any other withdrawal asks nothing" {
  (is_won_by_bo, reported_on, withdrawn_on) = each((false, 8, 8), (false, 9, 9), (true, 8, 9))
  play(() => {
    Office { ann, bo, .. } = weekday_office()
    (winner, goals) = if is_won_by_bo { (bo, (4, 10)) } else { (ann, (10, 4)) }
    pass_days(reported_on - 1)
    winner.send(reporting(winner, goals.0, goals.1))
    pass_days(withdrawn_on - reported_on)

    tab = winner.open_tab("/")
    tab.click("Withdraw it")
    expect title_match(bo).report is none and not tab.is_visible(css("dialog[open]"))
  })
}

test "an unwarned withdrawal that arrives after midnight is refused, and the next one asks" {
  play(() => {
    Office { ann, bo, .. } = weekday_office()
    pass_days(7)
    ann.send(reporting(ann, 10, 4))
    move_clock(15h - 4s)  // The due date has a few seconds left.
    tab = ann.open_tab("/")
    tab.set_network(:offline)
    tab.click("Withdraw it")
    wait(5s)
    tab.set_network(:ok)
    wait(5s)
    expect tab.is_visible(
      "The due date has passed, so withdrawing it could cost you the belt. To go ahead, try again."
    )
    expect title_match(bo).report is not none and refusal(bo, claiming(bo)) == result_comes_first

    tab.click("Withdraw it")
    expect tab.is_visible(warning)
    tab.click("Withdraw it anyway")
    expect title_match(bo).report is none
  })
}
