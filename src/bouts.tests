import test_tabs { css }
import server/scenarios { TestClient, move_clock }
import ./helpers/accounts { id_of }
import ./helpers/dates { in_march, pass_days }
import ./helpers/office { Office, started_office, weekday_office }
import ./helpers/steps { changing_rules, closing, title_match }
import ./holidays
import ./line
import ./main { play }

test "the champion owes a match to whoever is first, and the page counts down to it"
    with scenarios, test_tabs {
  play(() => {
    tab = started_office().cy.open_tab("/")
    expect tab.texts(css(".corner .name, .corner small")) == ["Ann", "Champion", "Bo", "Challenger"]
    expect tab.is_visible("Due by the end of Monday, March 8, 2027")
    expect tab.texts(css(".figures dd")) == ["0", "0", "Mar 8"]

    for (days, countdown) in [
      (0, "7 playing days left"),
      (6, "1 playing day left"),
      (1, "Due today"),
      (1, "1 day overdue"),
    ] {
      pass_days(days)
      tab.reload()
      expect tab.texts(css(".countdown")) == [countdown]
    }
  })
}

test "the clock starts again for each new challenger, and stops when there's none" with scenarios {
  play(() => {
    Office { referee, bo, cy, .. } = started_office()
    pass_days(3)
    referee.send(Server.line.join())
    referee.send(Server.line.remove(id_of(referee)))
    expect "{title_match(cy).due}" == "2027-03-08"

    bo.send(Server.line.remove(id_of(bo)))
    expect title_match(cy).challenger.is_me and "{title_match(cy).due}" == "2027-03-11"

    cy.send(Server.line.remove(id_of(cy)))
    expect cy.send(Server.bouts.current()) is none
    pass_days(16)
    bo.send(Server.line.join())
    expect "{title_match(cy).due}" == "2027-03-27"
  })
}

fn clock_shown(client: TestClient) -> List<Text> {
  client.open_tab("/").texts(css(".countdown, .stopped"))
}

const stopped = "The clock is stopped today, because"

test "the countdown skips the match's closed weekdays, until it's overdue"
    with scenarios, test_tabs {
  play(() => {
    Office { referee, cy, .. } = weekday_office()

    // That's only for the next match.
    _ = referee.send(changing_rules(referee, it => it.weekdays = [:saturday]))
    expect title_match(cy).due.day == 8 and clock_shown(cy) == ["5 playing days left"]
    pass_days(4)
    expect clock_shown(cy) == ["1 playing day left"]
    pass_days(1)
    expect clock_shown(cy) == ["1 playing day left", "{stopped} the office is closed on Saturdays."]
    pass_days(2)
    expect clock_shown(cy) == ["Due today"]
    pass_days(6)
    expect clock_shown(cy) == ["6 days overdue"]
  })
}

test "a stopped clock gives each of its reasons" with scenarios, test_tabs {
  play(() => {
    Office { referee, ann, bo, cy } = weekday_office()
    pass_days(1)
    referee.send(closing(4, 9))
    for (player, first, last) in [(bo, 9, 10), (cy, 3, 20)] {
      referee.send(Server.holidays.excuse(id_of(player), in_march(first, last)))
    }

    (moving, away) = ("the office is closed for “Office move”", "is away until the end of")
    pass_days(2)
    expect clock_shown(cy) == ["3 playing days left", "{stopped} {moving}."]
    pass_days(5)
    expect clock_shown(cy)
      == ["3 playing days left", "{stopped} {moving} and Bo {away} Mar 10, 2027."]

    for (first, last) in [(12, 15), (10, 11), (17, 17)] {
      referee.send(Server.holidays.excuse(id_of(ann), in_march(first, last)))
    }

    pass_days(1)
    expect clock_shown(cy)[1] == "{stopped} Ann {away} Mar 15, 2027 and Bo {away} Mar 10, 2027."
    pass_days(6)
    expect clock_shown(cy) == ["2 playing days left"]
  })
}

test "if the date goes back, the day that a match was set still isn't one of its days"
    with scenarios {
  play(() => {
    cy = weekday_office().cy
    move_clock(-12h)
    expect title_match(cy).days_left == 5
  })
}
