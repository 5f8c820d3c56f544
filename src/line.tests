import tasks
import test_tabs { css }
import server/scenarios { becomes_true }
import ./belt
import ./helpers/accounts { id_of }
import ./helpers/dates { march, pass_days }
import ./helpers/office { Office, new_office, started_office, weekday_office }
import ./helpers/refusals { only_for_referees, refusal, too_early }
import ./helpers/steps { claiming, names_in_line, title_match }
import ./main { play }

test "players join at the back, and one who leaves can't get their place back"
    with scenarios, test_tabs {
  play(() => {
    Office { bo, cy, .. } = new_office()
    tab = bo.open_tab("/")
    expect tab.is_visible("Nobody is waiting for a shot at the belt.")
    tab.click("Join the line")
    cy.send(Server.line.join())
    expect becomes_true(15s, () => tab.texts(css(".line .name")) == ["Bo", "Cy"])
    expect not tab.is_visible("Join the line") and not tab.is_visible("Take Cy out of the line")

    tab.click("Leave")
    tab.click("Give up my place")
    tab.click("Join the line")
    expect tab.texts(css(".line .place, .line .name")) == ["1", "Cy", "2", "Bo"]
  })
}

test "a challenger who leaves isn't warned of their forfeit, and the next doesn't inherit it"
    with scenarios, test_tabs {
  play(() => {
    Office { bo, cy, .. } = weekday_office()
    pass_days(8)
    tab = bo.open_tab("/")
    tab.click("Leave")
    expect tab.texts(css("dialog[open] p")) == ["The only way back in is at the end of the line."]
    tab.click("Give up my place")

    bout = title_match(cy)
    expect (bout.champion.name, bout.challenger.name, bout.due) == ("Ann", "Cy", march(16))
    expect refusal(cy, claiming(cy)) == too_early
  })
}

test "the champion can't join, and nobody joins twice, even from two devices at once"
    with scenarios {
  play(() => {
    Office { referee, ann, .. } = started_office()
    expect refusal(ann, Server.line.join()) == "You hold the belt, so the line comes to you."
    simulate(only: [], () => {
      answers = tasks.map_index(2, _ => refusal(referee, Server.line.join()))
      expect answers.sorted() == ["", "You're already in the line."]
    })

    expect names_in_line(ann) == ["Bo", "Cy", "Admin"]
  })
}

test "the first champion comes out of the line" with scenarios {
  play(() => {
    Office { referee, ann, bo, .. } = new_office()
    bo.send(Server.line.join())
    ann.send(Server.line.join())
    referee.send(Server.belt.name_first_champion(id_of(ann)))
    expect names_in_line(ann) == ["Bo"]
  })
}

test "only a referee takes someone else out of the line" with scenarios, test_tabs {
  play(() => {
    Office { referee, bo, cy, .. } = started_office()
    removing = Server.line.remove(id_of(bo))
    expect refusal(cy, removing) == only_for_referees

    desk = referee.open_tab("/")
    desk.click("Take Bo out of the line")
    desk.click("Take them out")
    expect names_in_line(cy) == ["Cy"]
    expect refusal(referee, removing) == "That player is no longer in the line."
  })
}
