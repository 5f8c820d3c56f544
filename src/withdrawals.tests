// Withdrawing a report, when that report is all that keeps the challenger from a forfeit.
import test_tabs { css }
import server/scenarios
import ./main { play }
import ./office { Office, claiming, pass_days, refusal, reporting, weekday_office }

with scenarios, test_tabs

const settle_first = "The reported result has to be settled first."

test "a champion who would open the way to a forfeit is asked first, whoever reported and when" {
  (is_by_bo, day) = each((false, 8), (true, 8), (true, 9))
  play(() => {
    Office { ann, bo, .. } = weekday_office()
    reporter = if is_by_bo { bo } else { ann }
    pass_days(day - 1)
    reporter.send(reporting(reporter, 10, 4))
    pass_days(9 - day)

    tab = ann.open_tab("/")
    tab.click("Withdraw it")
    expect refusal(bo, claiming(bo)) == settle_first
    expect tab.is_visible(css("dialog[open]"))
  })
}
