import test_tabs { css }
import server/scenarios
import ./line
import ./main { play }
import ./office { Office, id_of, pass_days, started_office, title_match }

test "the champion owes a match to whoever is first, and the page counts down to it"
    with scenarios, test_tabs {
  play(() => {
    tab = started_office().cy.open_tab("/")
    expect tab.texts(css(".corner .name, .corner small")) == ["Ann", "Champion", "Bo", "Challenger"]
    expect tab.is_visible("Due by the end of Monday, March 8, 2027")
    expect tab.texts(css(".figures dd")) == ["0", "0", "Mar 8"]

    for (days, countdown) in [
      (0, "7 days left"), (6, "1 day left"), (1, "Due today"), (1, "1 day overdue"),
    ] {
      pass_days(days)
      tab.reload()
      expect tab.texts(css(".countdown")) == [countdown]
    }
  })
}

test "the clock starts again for each new challenger, and stops when there's none" with scenarios {
  play(() => {
    Office { referee, bo, cy, .. } = started_office()
    pass_days(3)
    referee.send(Server.line.join())
    referee.send(Server.line.remove(id_of(referee)))
    expect "{title_match(cy).due}" == "2027-03-08"

    bo.send(Server.line.remove(id_of(bo)))
    expect title_match(cy).challenger.is_me and "{title_match(cy).due}" == "2027-03-11"

    cy.send(Server.line.remove(id_of(cy)))
    expect cy.send(Server.bouts.current()) is none
    pass_days(16)
    bo.send(Server.line.join())
    expect "{title_match(cy).due}" == "2027-03-27"
  })
}
