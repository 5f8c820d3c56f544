import tasks
import test_tabs { css }
import server/scenarios { becomes_true, wait }
import ./belt
import ./helpers/accounts { id_of, invited }
import ./helpers/office { Office, new_office, started_office }
import ./helpers/refusals { for_another_admin, for_another_referee, only_for_referees, refusal }
import ./helpers/steps { champion_name, names_in_line, reporting, seen_report, title_match }
import ./main { play }
import ./people
import ./results

test "players join at the back, and one who leaves can't get their place back"
    with scenarios, test_tabs {
  play(() => {
    Office { bo, cy, .. } = new_office()
    tab = bo.open_tab("/")
    expect tab.is_visible("Nobody is waiting for a shot at the belt.")
    tab.click("Join the line")
    cy.send(Server.line.join())
    expect becomes_true(15s, () => tab.texts(css(".line .name")) == ["Bo", "Cy"])
    expect not tab.is_visible("Join the line") and not tab.is_visible("Take Cy out of the line")

    tab.click("Leave")
    tab.click("Give up my place")
    tab.click("Join the line")
    expect tab.texts(css(".line .place, .line .name")) == ["1", "Cy", "2", "Bo"]
  })
}

test "the champion can't join, and nobody joins twice, even from two devices at once"
    with scenarios {
  play(() => {
    Office { referee, ann, .. } = started_office()
    expect refusal(ann, Server.line.join()) == "You hold the belt, so the line comes to you."
    simulate(only: [], () => {
      answers = tasks.map_index(2, _ => refusal(referee, Server.line.join()))
      expect answers.sorted() == ["", "You're already in the line."]
    })

    expect names_in_line(ann) == ["Bo", "Cy", "Admin"]
  })
}

test "the first champion comes out of the line" with scenarios {
  play(() => {
    Office { referee, ann, bo, .. } = new_office()
    bo.send(Server.line.join())
    ann.send(Server.line.join())
    referee.send(Server.belt.name_first_champion(id_of(ann)))
    expect names_in_line(ann) == ["Bo"]
  })
}

test "only a referee takes someone else out of the line" with scenarios, test_tabs {
  play(() => {
    Office { referee, bo, cy, .. } = started_office()
    removing = Server.line.remove(id_of(bo))
    expect refusal(cy, removing) == only_for_referees

    desk = referee.open_tab("/")
    desk.click("Take Bo out of the line")
    desk.click("Take them out")
    expect names_in_line(cy) == ["Cy"]
    expect refusal(referee, removing) == "That player is no longer in the line."
  })
}

test "disabling an account takes it out of the line" with scenarios {
  play(() => {
    Office { referee, bo, .. } = started_office()
    referee.send(Server.people.set_disabled(id_of(bo), true))
    expect names_in_line(referee) == ["Cy"]
  })
}

test "referees who are in the title match can't get rid of each other, or of anyone in line"
    with scenarios {
  play(() => {
    (Office { referee, bo, .. }, (di, di_id)) = (new_office(), invited("Di", :admin))
    referee.send(Server.belt.name_first_champion(id_of(referee)))
    di.send(Server.line.join())
    bo.send(Server.line.join())

    for id in [di_id, id_of(bo)] {
      expect refusal(referee, Server.line.remove(id)) == for_another_referee
    }

    expect refusal(referee, Server.people.set_disabled(id_of(bo), true)) == for_another_referee
    expect refusal(referee, Server.people.set_disabled(di_id, true)) == for_another_admin
    expect refusal(di, Server.people.set_disabled(id_of(referee), true)) == for_another_admin
  })
}

test "a reported win isn't erased by a referee who was about to take its challenger out"
    with scenarios, test_tabs {
  play(() => {
    (Office { ann, bo, cy, .. }, (ref, _)) = (started_office(), invited("Ref", :referee))
    (address, opening, answer) = each(
      ("/", "Take Bo out of the line", "Take them out"),
      ("/people", "Change bo@example.com", "Disable them"),
    )

    desk = ref.open_tab(address)
    desk.click(opening)
    if address == "/people" { desk.click("Disable") }
    bo.send(reporting(bo, 3, 10))
    wait(each(0s, 15s))  // The screen behind the question may have heard of the report.
    desk.click(answer)
    expect desk.is_visible("A report of their match is waiting. Settle the result first.")
    expect becomes_true(15s, () => not desk.is_visible(opening))

    ref.send(Server.line.remove(id_of(cy)))
    expect names_in_line(bo) == ["Bo"]
    ann.send(Server.results.confirm(seen_report(ann)))
    expect champion_name(bo) == "Bo"
  })
}

test "of a report and its challenger's removal at once, just one goes through" with scenarios {
  play(() => {
    Office { referee, bo, cy, .. } = started_office()
    removing = each(Server.line.remove(id_of(bo)), Server.people.set_disabled(id_of(bo), true))
    (callers, sent) = ([copy bo, copy referee], [reporting(bo, 3, 10), removing])
    simulate(only: [], () => {
      is_done = tasks.map_index(2, i => refusal(callers[i], sent[i]) == "")
      expect is_done[0] != is_done[1]
      expect (title_match(cy).report is not none) == is_done[0]
      expect names_in_line(cy) == if is_done[0] { ["Bo", "Cy"] } else { ["Cy"] }
    })
  })
}
