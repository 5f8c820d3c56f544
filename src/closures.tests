import json
import tasks
import test_tabs { css }
import server/scenarios { becomes_true }
import ./belt
import ./helpers/accounts { id_of }
import ./helpers/dates { in_march, march, pass_days }
import ./helpers/office { Office, weekday_office }
import ./helpers/refusals { for_another_referee, only_for_referees, refusal }
import ./helpers/steps {
  all_news, changing_rules, claiming, closing, latest_news, march_closure, play_match, reopening,
  title_match,
}
import ./holidays { Absence }
import ./main { play }
import ./people
import ./requests

with scenarios

const overlap = "Some of those days are already in a closure."

test "a closure puts off the due date, and what has begun of it stays closed" {
  play(() => {
    Office { referee, bo, cy, .. } = weekday_office()
    pass_days(1)
    referee.send(closing(4, 9))
    expect title_match(cy).due.day == 12
    expect latest_news(cy)
      == "Admin closed the office for “Office move”: Thursday, March 4 through Tuesday, March 9."

    referee.send(Server.holidays.excuse(id_of(bo), in_march(9, 10)))
    expect title_match(cy).due.day == 15
    expect refusal(referee, closing(9, 11)) == overlap
      and refusal(referee, closing(3, 4)) == overlap
    expect refusal(referee, closing(1, 2)) == "A closure can't start before today."

    pass_days(2)
    referee.send(reopening(4, 9))
    expect title_match(cy).due.day == 11
    expect latest_news(cy) == "Admin canceled what was left of the closure for “Office move”."
    expect cy.send(Server.closures.upcoming()).listed.map(it => it.shutdown)
      == [march_closure(4, 4)]
    expect refusal(referee, reopening(4, 4)) == "That closure has no days left to cancel."

    pass_days(1)
    expect cy.send(Server.closures.upcoming()).listed.is_empty()
  })
}

test "a referee closes the office on the Holidays screen, where everyone sees it" with test_tabs {
  play(() => {
    Office { referee, cy, .. } = weekday_office()
    (desk, tab) = (referee.open_tab("/holidays"), cy.open_tab("/holidays"))
    expect tab.is_visible("No closure is coming up.") and not tab.is_visible("Close it")
    desk.type("Name of the closure", "Office move")
    desk.type("Closed from", "2027-03-04")
    desk.type("Closed through", "2027-03-03")
    desk.click("Close it")
    expect desk.is_visible("A closure lasts from 1 to 60 days.")
    desk.type("Closed through", "2027-03-09")
    desk.click("Close it")
    referee.send(Server.closures.close(Shutdown { name: "Party", first: march(2), last: march(2) }))

    tab.reload()
    expect tab.texts(css(".closures .name, .closures small, .closures button"))
      == ["Party", "Mar 2, 2027 · 1 day", "Office move", "Mar 4 to Mar 9, 2027 · 6 days"]
    expect tab.is_visible("Ann vs Bo is due by Mar 15, 2027.") and not tab.is_visible("Closed now")

    desk.reload()
    desk.click("Cancel “Party”")
    desk.click("Yes")
    pass_days(3)
    desk.reload()
    desk.click("Cut short “Office move”")
    desk.click("Yes")
    expect desk.texts(css(".closures .badge, .closures small, .closures button"))
      == ["Closed now", "Mar 4, 2027 · 1 day"]
    expect desk.is_visible("Ann vs Bo is due by Mar 9, 2027.")
  })
}

test "a holiday and a closure are canceled after the same question, which can be declined"
    with test_tabs {
  play(() => {
    Office { referee, ann, .. } = weekday_office()
    referee.send(Server.holidays.excuse(id_of(ann), in_march(2, 5)))
    referee.send(closing(8, 9))
    expect title_match(ann).due == march(16)

    pass_days(2)
    (desk, earlier) = (referee.open_tab("/holidays"), all_news(ann))
    for label in ["Cut short Ann's holiday", "Cancel “Office move”"] {
      desk.click(label)
      expect desk.is_visible("{label}?")
      expect desk.is_visible("Its days after today will count again, so a match may be due sooner.")
      desk.click("Keep it")
      expect title_match(ann).due == march(16) and all_news(ann) == earlier
    }

    desk.click("Cut short Ann's holiday")
    desk.click("Yes")
    expect ann.send(Server.holidays.upcoming()).excused.map(it => it.absence.days)
      == [in_march(2, 3)]
    expect title_match(ann).due == march(12)

    desk.click("Cancel “Office move”")
    desk.click("Yes")
    expect title_match(ann).due == march(10)
  })
}

test "a holiday or a closure that changes under the open question isn't canceled" with test_tabs {
  play(() => {
    Office { referee, ann, .. } = weekday_office()
    absence = Absence { player_id: id_of(ann), days: in_march(2, 5) }
    referee.send(Server.holidays.excuse(absence.player_id, absence.days))
    referee.send(closing(2, 5))
    (label, ending, longer) = each(
      (
        "Cancel Ann's holiday",
        Server.holidays.end(Seen.of(absence)),
        Server.holidays.excuse(absence.player_id, in_march(2, 9)),
      ),
      ("Cancel “Office move”", reopening(2, 5), closing(2, 9)),
    )

    // The screen hears of both calls at once, so its row stays and shows the new days.
    desk = referee.open_tab("/holidays")
    desk.click(label)
    desk.set_network(:offline)
    for call in [ending, longer] { referee.send(call) }
    desk.set_network(:ok)
    expect becomes_true(6m, () => desk.is_visible("Ann vs Bo is due by Mar 16, 2027."))
    desk.click("Yes")
    expect title_match(ann).due == march(16)

    desk.click(label)
    desk.click("Yes")
    expect title_match(ann).due == march(12)
  })
}

test "canceling a closure that hasn't begun puts the due date back" {
  play(() => {
    Office { referee, cy, .. } = weekday_office()
    referee.send(closing(2, 9))
    expect refusal(referee, reopening(2, 3)) != ""  // That isn't the closure that's there.
    referee.send(reopening(2, 9))
    expect title_match(cy).due.day == 8
    expect refusal(referee, reopening(2, 9)) == "That closure has been canceled."
  })
}

test "a closure takes away no forfeit that's been earned, but delays the next match" {
  play(() => {
    Office { referee, bo, .. } = weekday_office()
    pass_days(8)
    referee.send(closing(9, 12))
    expect title_match(bo).due.day == 8
    bo.send(claiming(bo))
    expect title_match(bo).challenger.name == "Cy" and title_match(bo).due.day == 19
  })
}

test "a referee can close the office on the due date, unless they're in the match" {
  play(() => {
    Office { referee, ann, bo, cy } = weekday_office()
    expect refusal(cy, closing(8, 9)) == only_for_referees
    for player in [ann, bo, cy] {
      referee.send(Server.people.set_role(id_of(player), :referee))
    }

    pass_days(7)
    for player in [ann, bo] {
      expect refusal(player, closing(8, 9)) == for_another_referee
      expect refusal(player, changing_rules(player, it => it.weekdays = [:monday]))
        == for_another_referee
    }

    cy.send(closing(8, 9))
    expect title_match(ann).due.day == 10
    for player in [ann, bo] {
      expect refusal(player, reopening(8, 9)) == for_another_referee
    }

    cy.send(reopening(8, 9))
    expect title_match(ann).due.day == 9
  })
}

test "a closed day stops only the clock, and may be asked for or excused as well" {
  play(() => {
    Office { referee, ann, bo, cy } = weekday_office()
    ann.send(Server.requests.ask(in_march(3, 4), ""))
    referee.send(Server.holidays.excuse(id_of(cy), in_march(2, 3)))
    referee.send(closing(2, 7))
    referee.send(Server.requests.approve(Seen.of(Absence {
      player_id: id_of(ann),
      days: in_march(3, 4),
    })))

    pass_days(3)
    play_match(ann, bo, 10, 3)
    expect title_match(cy).challenger.is_me and title_match(cy).due.day == 12
    expect cy.send(Server.belt.show()).reign?.days_held == 3
  })
}

test "a closure has 1 to 60 days, and a name of 1 to 60 characters" {
  play(() => {
    referee = weekday_office().referee
    for (name, last, status) in [
      (Text(""), "2027-03-02", 400),
      ("  ", "2027-03-02", 400),
      ("é".repeat(61), "2027-03-02", 400),
      ("A", "2027-03-01", 400),
      ("A", "2027-05-01", 400),
      ("é".repeat(60), "2027-04-30", 200),
    ] {
      body = json.fill(`{"shutdown": {"name": ?, "first": "2027-03-02", "last": ?}}`, name, last)
      expect referee.post("/_calls/closures/close", body).status() == status
    }

    expect "{title_match(referee).due}" == "2027-05-07"
  })
}

test "of two overlapping closures that arrive at once, just one is saved" {
  play(() => {
    Office { referee, cy, .. } = weekday_office()
    referee.send(Server.people.set_role(id_of(cy), :referee))
    simulate(only: [], () => {
      (one, other) =
        tasks.all(() => refusal(referee, closing(2, 3)), () => refusal(cy, closing(3, 5)))
      due = title_match(cy).due.day
      expect (one, other, due) == ("", overlap, 10) or (one, other, due) == (overlap, "", 11)
    })
  })
}
