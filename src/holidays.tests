import test_tabs { css }
import server/scenarios { TestClient }
import ./helpers/accounts { id_of }
import ./helpers/dates { in_march, pass_days }
import ./helpers/office { Office, started_office }
import ./helpers/refusals { already_excused, only_for_referees, refusal, too_early }
import ./helpers/steps { claiming, play_match, title_match }
import ./line
import ./main { play }

with scenarios

fn excusing(player: TestClient, first: Int, last: Int) -> calls.ExportCall<()> {
  Server.holidays.excuse(id_of(player), in_march(first, last))
}

test "a champion's holiday puts off the due date, and the forfeit with it" with test_tabs {
  play(() => {
    Office { referee, bo, .. } = started_office()
    desk = referee.open_tab("/holidays")
    expect desk.is_visible("Nobody has a holiday coming up.")
    desk.type("Player", "Ann")
    desk.type("First day", "2027-03-04")
    desk.type("Last day", "2027-03-03")
    desk.click("Excuse it")
    expect desk.is_visible("A holiday lasts from 1 to 60 days.")
    desk.type("Last day", "2027-03-12")
    desk.click("Excuse it")
    expect desk.texts(css(".excused .name, .excused small"))
      == ["Ann", "Mar 4 to Mar 12, 2027 · 9 days · excused by Admin"]
    expect desk.is_visible("Ann vs Bo is due by Mar 17, 2027.") and not desk.is_visible("Away now")

    pass_days(16)
    expect refusal(bo, claiming(bo)) == too_early
    expect bo.send(Server.holidays.upcoming()).excused.is_empty()
    pass_days(1)
    bo.send(claiming(bo))
  })
}

test "a challenger's holiday counts too, but only once they're first in line" {
  play(() => {
    Office { referee, ann, bo, cy } = started_office()
    referee.send(excusing(cy, 3, 7))
    expect title_match(ann).due.day == 8
    referee.send(excusing(bo, 4, 5))
    expect title_match(ann).due.day == 10
    play_match(ann, bo, 10, 1)
    expect title_match(ann).due.day == 13
    expect ann.send(Server.holidays.upcoming()).excused.map(it => it.player.name) == ["Cy", "Bo"]
  })
}

test "a holiday can save the belt on the due date, but not after it" with test_tabs {
  play(() => {
    Office { referee, ann, bo, .. } = started_office()
    pass_days(7)
    referee.send(excusing(ann, 8, 8))
    expect title_match(ann).due.day == 9

    pass_days(2)
    expect refusal(referee, excusing(ann, 9, 20)).contains("can't start before today")
    referee.send(excusing(ann, 10, 20))
    expect referee.open_tab("/holidays").texts(css(".deadline"))
      == ["Ann vs Bo was due by Mar 9, 2027. It's too late for a holiday to change that."]
    bo.send(claiming(bo))
  })
}

test "only a referee excuses a holiday, never their own, and never the same day twice" {
  play(() => {
    Office { referee, ann, bo, cy } = started_office()
    expect refusal(ann, excusing(ann, 2, 3)) == only_for_referees
    expect refusal(referee, excusing(referee, 2, 3)).contains("Another referee has to")
    referee.send(excusing(ann, 3, 5))
    expect refusal(referee, excusing(ann, 5, 9)) == already_excused
    expect refusal(referee, excusing(ann, 2, 3)) == already_excused

    referee.send(Server.line.join())
    for player in [bo, cy] { player.send(Server.line.remove(id_of(player))) }
    expect refusal(referee, excusing(ann, 6, 9)).contains("You're in the title match")
  })
}

test "canceling a holiday puts the due date back" with test_tabs {
  play(() => {
    Office { referee, ann, bo, .. } = started_office()
    referee.send(excusing(ann, 4, 20))
    ending = Server.holidays.end(Seen.of(Absence { player_id: id_of(ann), days: in_march(4, 20) }))
    expect not bo.open_tab("/holidays").is_visible("Cancel Ann's holiday")
    expect refusal(bo, ending) == only_for_referees

    desk = referee.open_tab("/holidays")
    desk.click("Cancel Ann's holiday")
    desk.click("Yes")
    expect desk.is_visible("Ann vs Bo is due by Mar 8, 2027.")
    expect refusal(referee, ending) == "That holiday has been canceled."
  })
}

test "a holiday that's cut short still excuses the days that were taken" with test_tabs {
  play(() => {
    Office { referee, ann, .. } = started_office()
    referee.send(excusing(ann, 8, 20))
    pass_days(11)
    desk = referee.open_tab("/holidays")
    desk.click("Cut short Ann's holiday")
    desk.click("Yes")
    expect desk.is_visible("Ann vs Bo is due by Mar 13, 2027.") and desk.is_visible("Away now")
  })
}

test "a holiday has begun on its first day, and can't be cut short on its last" with test_tabs {
  play(() => {
    Office { referee, ann, .. } = started_office()
    referee.send(excusing(ann, 1, 1))
    desk = referee.open_tab("/holidays")
    expect desk.is_visible("Away now") and not desk.is_visible("Cut short Ann's holiday")
    expect desk.is_visible("Mar 1, 2027 · 1 day · excused by Admin")
    ending = Server.holidays.end(Seen.of(Absence { player_id: id_of(ann), days: in_march(1, 1) }))
    expect refusal(referee, ending) == "That holiday has no days left to cancel."
  })
}
