import tasks
import test_tabs { css }
import server/scenarios { anonymous, becomes_true, kill, start, wait }
import ./belt
import ./helpers/accounts { id_of }
import ./helpers/dates { pass_days }
import ./helpers/office { Office, started_office }
import ./helpers/refusals { ann_has_lost, match_is_over, only_for_the_players, refusal }
import ./helpers/steps {
  champion_name, names_in_line, play_match, reporting, seen_report, title_match,
}
import ./main { play }

with scenarios

test "a challenger's win passes the belt once the champion confirms it" with test_tabs {
  play(() => {
    Office { ann, bo, .. } = started_office()
    pass_days(2)
    (anns, bos) = (ann.open_tab("/"), bo.open_tab("/"))
    bos.type("Ann's goals", "7")
    bos.type("Bo's goals", "7")
    bos.click("Report the result")
    expect bos.is_visible("A title match can't end in a draw.")

    bos.type("Bo's goals", "10")
    bos.click("Report the result")
    expect bos.texts(css(".report p"))
      == ["Bo takes the belt, 10–7", "Reported by Bo. It counts once Ann confirms it."]
    expect not bos.is_visible("Confirm the result") and champion_name(bo) == "Ann"

    expect becomes_true(15s, () => anns.is_visible("Confirm the result"))
    anns.click("Confirm the result")
    expect anns.texts(css(".arena hgroup > *")) == ["Bo", "Champion since Mar 3, 2027 · Reign 2"]
    expect anns.texts(css(".figures dd")) == ["0", "0", "Mar 10"]
    anns.click("Join the line")
    expect anns.texts(css(".line .name")) == ["Cy", "Ann"]
  })
}

test "a defense is counted, and its loser rejoins only at the back" with test_tabs {
  play(() => {
    Office { ann, bo, cy, .. } = started_office()
    pass_days(4)
    ann.send(reporting(ann, 10, 4))
    expect cy.open_tab("/").is_visible("Ann keeps the belt, 10–4")
    bo.send(Server.results.confirm(seen_report(bo)))
    expect names_in_line(bo) == ["Cy"]
    bo.send(Server.line.join())
    expect names_in_line(bo) == ["Cy", "Bo"]
    expect bo.open_tab("/").texts(css(".figures dd")) == ["4", "1", "Mar 12"]
  })
}

test "only the two players report and confirm, and never their own report" {
  play(() => {
    Office { referee, ann, cy, .. } = started_office()
    expect anonymous().send(reporting(cy, 0, 10)) fails e and e.kind is :signed_out
    expect refusal(cy, reporting(cy, 0, 10)) == only_for_the_players
      and title_match(cy).offered.is_empty()

    ann.send(reporting(ann, 10, 4))
    confirming = Server.results.confirm(seen_report(ann))
    expect refusal(ann, confirming) == "The other player has to confirm your report."
    expect refusal(cy, confirming) == only_for_the_players
      and refusal(referee, confirming) == only_for_the_players
  })
}

test "nobody confirms a score that they haven't seen" {
  play(() => {
    Office { ann, bo, .. } = started_office()
    bo.send(reporting(bo, 9, 10))
    seen = seen_report(ann)
    bo.send(Server.results.withdraw(seen))
    bo.send(reporting(bo, 0, 10))
    expect ann.send(Server.results.confirm(seen)) fails e and e.code == "changed_elsewhere"
  })
}

test "a result against someone who has lost the belt is refused, even if they've won it back" {
  play(() => {
    Office { ann, bo, cy, .. } = started_office()
    stale = reporting(bo, 3, 10)
    play_match(ann, bo, 3, 10)
    expect refusal(bo, stale) == ann_has_lost

    ann.send(Server.line.join())
    against_cy = reporting(bo, 10, 0)
    play_match(bo, cy, 10, 0)
    expect refusal(bo, against_cy) == match_is_over
    play_match(bo, ann, 8, 10)
    bo.send(Server.line.join())
    expect refusal(bo, stale) == ann_has_lost
  })
}

test "no call for an earlier match touches a rematch that has the same score" {
  play(() => {
    Office { referee, ann, bo, cy } = started_office()
    cy.send(Server.line.remove(id_of(cy)))
    bo.send(reporting(bo, 3, 10))
    seen = seen_report(ann)
    bo.send(Server.results.withdraw(seen))
    referee.send(Server.line.remove(id_of(bo)))
    bo.send(Server.line.join())
    expect refusal(bo, Server.results.report(seen.value.id, seen.value.score)) == match_is_over

    // Each of these would be allowed for the rematch.
    bo.send(reporting(bo, 3, 10))
    pass_days(8)
    expect refusal(ann, Server.results.confirm(seen)) == match_is_over
    expect refusal(ann, Server.results.dispute(seen)) == match_is_over
    expect refusal(bo, Server.results.withdraw(seen)) == match_is_over
    expect refusal(bo, Server.results.claim_forfeit(seen.value.id)) == match_is_over
    expect refusal(referee, Server.results.decide(seen, seen.value.score)) == match_is_over
    expect refusal(referee, Server.results.throw_out(seen)) == match_is_over
  })
}

test "a report that arrives after the belt has moved tells its sender so" with test_tabs {
  play(() => {
    Office { ann, bo, .. } = started_office()
    tab = ann.open_tab("/")
    tab.type("Ann's goals", "10")
    tab.type("Bo's goals", "2")
    tab.set_network(:late_request(5s))
    tab.click("Report the result")
    play_match(ann, bo, 3, 10)
    expect becomes_true(20s, () => tab.has_text(css("body"), "Ann has already lost the belt"))
    wait(10s)  // The page has sent it twice by now, and the first copy is still on its way.
    expect title_match(bo).report is none
  })
}

test "of two reports at once, one stands and the other player is asked to answer it" {
  play(() => {
    Office { ann, bo, .. } = started_office()
    (players, reports) = ([copy ann, copy bo], [reporting(ann, 10, 8), reporting(bo, 8, 10)])
    simulate(only: [], () => {
      answers = tasks.map_index(2, i => refusal(players[i], reports[i]))
      expect answers.sorted() == ["", "A result has already been reported. Answer that one first."]
      expect title_match(ann).report?.reporter.is_me == (answers[0] == "")
    })
  })
}

test "a defense counts once, whatever the network does" with test_tabs {
  play(() => {
    Office { ann, bo, .. } = started_office()
    bo.send(reporting(bo, 10, 4))
    tab = ann.open_tab("/")
    tab.set_network(each(:lost_request(1), :lost_reply(1), :repeat(5s)))
    tab.click("Confirm the result")
    wait(45s)
    expect ann.send(Server.belt.show()).reign?.defenses.size == 1 and names_in_line(bo) == ["Cy"]
  })
}

test "the belt passes exactly once, even if the server crashes or its disk fails" {
  play(() => {
    Office { ann, bo, .. } = started_office()
    bo.send(reporting(bo, 4, 10))
    confirming = Server.results.confirm(seen_report(ann))
    same_call = ann.with_header("idempotency-key", "confirming")
    _ = simulate(() => same_call.post_call(confirming))
    same_call.send(confirming)

    kill()
    start([])
    expect champion_name(bo) == "Bo" and names_in_line(bo) == ["Cy"]
    expect title_match(bo).id == MatchId { reign: 2, number: 2 }
  })
}
