// Letting the next player go first.
import tasks
import test_tabs { BrowserTab, css }
import server/scenarios { TestClient, becomes_true, kill, move_clock, start, wait }
import ./belt
import ./helpers/accounts { id_of, joined }
import ./helpers/dates { in_march, march, pass_days }
import ./helpers/inboxes { mail_from }
import ./helpers/office { Office, new_office, weekday_office }
import ./helpers/refusals { match_is_over, only_for_the_players, refusal, too_early }
import ./helpers/steps {
  all_news, changing_rules, claiming, closing, latest_news, letting_ahead, names_in_line,
  play_match, reporting, seen_report, title_match,
}
import ./holidays
import ./line
import ./main { play }
import ./results
import ./standings

with scenarios

const not_behind = "That player is no longer directly behind you."

// Ann is the champion, and the line is Bo, Cy, Di. Bo's match is due on Monday, March 8.
fn office_and_di() -> (Office, TestClient) {
  (office, di) = (weekday_office(), joined("Di"))
  di.send(Server.line.join())
  (office, di)
}

fn fixture(client: TestClient) -> Text {
  bout = title_match(client)
  "{bout.champion.name} vs {bout.challenger.name} by {bout.due}"
}

test "a challenger who is away lets the line go on, one place at a time" {
  play(() => {
    (Office { referee, ann, bo, cy }, di) = office_and_di()
    referee.send(Server.holidays.excuse(id_of(bo), in_march(2, 29)))
    expect fixture(ann) == "Ann vs Bo by 2027-04-05"

    pass_days(1)
    text = "Ann defends the belt against Cy by the end of Tuesday, March 9."
    expect mail_from(() => bo.send(letting_ahead(cy))) == ["ann: {text}", "cy: {text}"]
    expect names_in_line(ann) == ["Cy", "Bo", "Di"]
    expect fixture(ann) == "Ann vs Cy by 2027-03-09"
    expect latest_news(ann) == "Bo let Cy go first."
    expect ann.send(Server.standings.list())
        .map(it => (it.player.name, it.defenses, it.wins, it.losses))
      == [("Ann", 0, 0, 0)]

    pass_days(1)
    play_match(ann, cy, 3, 10)
    expect fixture(ann) == "Cy vs Bo by 2027-04-05"
    bo.send(letting_ahead(di))

    kill()
    start([])
    expect names_in_line(ann) == ["Di", "Bo"]
    expect fixture(ann) == "Cy vs Di by 2027-03-10"
    expect latest_news(ann) == "Bo let Di go first."
  })
}

test "a swap further back leaves the match as it is, and mails nobody" {
  play(() => {
    (Office { referee, ann, cy, .. }, di) = office_and_di()
    pass_days(1)
    before = title_match(ann)
    expect mail_from(() => cy.send(letting_ahead(di))) == []
    expect title_match(ann) == before and before.due == march(8)

    expect refusal(cy, letting_ahead(di)) == not_behind
    for outsider in [ann, referee] {
      expect refusal(outsider, letting_ahead(di)) == "You aren't in the line."
    }

    expect names_in_line(ann) == ["Bo", "Di", "Cy"]
  })
}

test "only the player who is directly behind can be let ahead" {
  play(() => {
    (Office { ann, bo, .. }, di) = office_and_di()
    for other in [ann, bo, di] { expect refusal(bo, letting_ahead(other)) == not_behind }
  })
}

test "a request that's sent twice at once costs one place, and is in the news once" {
  play(() => {
    (Office { bo, cy, .. }, _) = office_and_di()
    call = letting_ahead(cy)
    simulate(only: [], () => {
      expect tasks.map_index(2, _ => refusal(bo, call)).sorted() == ["", not_behind]
      expect names_in_line(bo) == ["Cy", "Bo", "Di"]
      expect all_news(bo)[..2] == ["Bo let Cy go first.", "Di joined the line."]
    })
  })
}

test "if two neighbors step back at once, each has let ahead just the player they named" {
  play(() => {
    (Office { bo, cy, .. }, di) = office_and_di()
    (callers, sent) = ([copy bo, copy cy], [letting_ahead(cy), letting_ahead(di)])
    simulate(only: [], () => {
      answers = tasks.map_index(2, i => refusal(callers[i], sent[i]))
      expect answers.sorted() == ["", not_behind]
      expect names_in_line(bo)
        == if answers[0] == "" { ["Cy", "Bo", "Di"] } else { ["Bo", "Di", "Cy"] }
    })
  })
}

test "stepping back gives up a forfeit, and coming to the front again doesn't bring it back" {
  play(() => {
    (Office { ann, bo, cy, .. }, _) = office_and_di()
    pass_days(8)
    earned = claiming(bo)
    bo.send(letting_ahead(cy, was_warned: true))
    expect fixture(ann) == "Ann vs Cy by 2027-03-16"
    expect refusal(cy, claiming(cy)) == too_early
    expect refusal(bo, claiming(bo)) == only_for_the_players

    cy.send(letting_ahead(bo))
    expect fixture(ann) == "Ann vs Bo by 2027-03-16"
    expect refusal(bo, claiming(bo)) == too_early
    expect refusal(bo, earned) == match_is_over
  })
}

test "the new match has today's house rules, even if it's set during a closure" {
  play(() => {
    (Office { referee, bo, cy, .. }, _) = office_and_di()
    _ = referee.send(changing_rules(referee, it => {
      it.days_to_defend = 2
      it.weekdays = [:tuesday, :saturday]
    }))

    referee.send(closing(1, 2))
    bo.send(letting_ahead(cy))
    expect fixture(bo) == "Ann vs Cy by 2027-03-09"
  })
}

test "players can swap before there's a champion" {
  play(() => {
    (Office { referee, ann, bo, cy }, di) = (new_office(), joined("Di"))
    for player in [bo, cy, di] { player.send(Server.line.join()) }
    expect mail_from(() => bo.send(letting_ahead(cy))) == []
    referee.send(Server.belt.name_first_champion(id_of(ann)))
    expect title_match(ann).challenger.name == "Cy"
  })
}

test "a challenger can't step back from a report, though those behind can still swap" {
  play(() => {
    (Office { ann, bo, cy, .. }, di) = office_and_di()
    pass_days(each(0, 8))
    ann.send(reporting(ann, 10, 3))
    if each(false, true) { bo.send(Server.results.dispute(seen_report(bo))) }
    before = title_match(ann)
    expect refusal(bo, letting_ahead(cy))
      == "Your match's result has to be settled before you let anyone go first."
    cy.send(letting_ahead(di))
    expect names_in_line(ann) == ["Bo", "Di", "Cy"] and title_match(ann) == before
  })
}

test "of a report and its challenger's step back at once, just one goes through" {
  play(() => {
    (Office { ann, bo, cy, .. }, _) = office_and_di()
    (callers, sent) = ([copy ann, copy bo], [reporting(ann, 10, 3), letting_ahead(cy)])
    simulate(only: [], () => {
      is_done = tasks.map_index(2, i => refusal(callers[i], sent[i]) == "")
      expect is_done[0] != is_done[1]
      bout = title_match(cy)
      expect (bout.report is not none) == is_done[0]
      expect bout.challenger.name == if is_done[0] { "Bo" } else { "Cy" }
    })
  })
}

// ## The page

fn swap_buttons(tab: BrowserTab) -> List<Text> { tab.texts(css(".swap button")) }

test "a player's own place names whoever is behind, and asks before it swaps" with test_tabs {
  play(() => {
    (Office { referee, ann, bo, cy }, _) = office_and_di()
    (tab, watching) = (cy.open_tab("/"), bo.open_tab("/"))
    expect swap_buttons(tab) == ["Let Di go first"]
    expect swap_buttons(watching) == ["Let Cy go first"]

    tab.click("Let Di go first")
    expect tab.is_visible("Let Di go first?")
    tab.click("Cancel")
    expect names_in_line(ann) == ["Bo", "Cy", "Di"]

    tab.click("Let Di go first")
    tab.click("Swap places")
    expect tab.texts(css(".line .name")) == ["Bo", "Di", "Cy"] and swap_buttons(tab) == []
    expect tab.is_visible("Cy let Di go first.")
    expect becomes_true(15s, () => swap_buttons(watching) == ["Let Di go first"])
    for outsider in [ann, referee] { expect swap_buttons(outsider.open_tab("/")) == [] }

    tab.visit("/rules")
    expect tab.is_visible("You can let the next player go first")
  })
}

test "it's refused if the player it named leaves while the question is open" with test_tabs {
  play(() => {
    (Office { ann, bo, cy, .. }, di) = office_and_di()
    is_cy_last = each(false, true)
    if is_cy_last { di.send(Server.line.remove(id_of(di))) }
    (tab, before) = (bo.open_tab("/"), title_match(ann))
    tab.click("Let Cy go first")
    cy.send(Server.line.remove(id_of(cy)))
    wait(each(0s, 15s))  // The screen behind the question may have heard of it.
    tab.click("Swap places")
    expect tab.is_visible(not_behind)
    expect names_in_line(ann) == if is_cy_last { ["Bo"] } else { ["Bo", "Di"] }
    expect title_match(ann) == before
  })
}

test "it's refused if a report comes while the question is open" with test_tabs {
  play(() => {
    (Office { ann, bo, .. }, _) = office_and_di()
    tab = bo.open_tab("/")
    tab.click("Let Cy go first")
    ann.send(reporting(ann, 10, 3))
    wait(each(0s, 15s))
    tab.click("Swap places")
    expect tab.is_visible("Your match's result has to be settled before you let anyone go first.")
    expect becomes_true(15s, () => swap_buttons(tab) == [])

    ann.send(Server.results.withdraw(seen_report(ann)))
    expect becomes_true(15s, () => swap_buttons(tab) == ["Let Cy go first"])
  })
}

const warning = "You could claim the belt by forfeit now. Stepping back gives that up for good."

test "the question warns of a forfeit just when its player could claim one" with test_tabs {
  play(() => {
    (Office { bo, cy, .. }, _) = office_and_di()
    (days, is_challenger) = (each(7, 8), each(true, false))
    pass_days(days)
    tab = if is_challenger { bo.open_tab("/") } else { cy.open_tab("/") }
    tab.click(css(".swap button"))
    expect tab.is_visible(warning) == (is_challenger and days == 8)
    tab.click("Swap places")
    expect names_in_line(bo) == if is_challenger { ["Cy", "Bo", "Di"] } else { ["Bo", "Di", "Cy"] }
  })
}

test "a forfeit that's earned while the question is open isn't given up unwarned" with test_tabs {
  play(() => {
    (Office { bo, .. }, _) = office_and_di()
    pass_days(7)
    move_clock(14h + 55m)
    tab = bo.open_tab("/")
    tab.click("Let Cy go first")
    wait(10m)
    tab.click("Swap places")
    expect tab.is_visible("You can now claim the belt by forfeit. To give that up, try again.")
    expect title_match(bo).is_claimable

    tab.click("Let Cy go first")
    expect tab.is_visible(warning)
    tab.click("Swap places")
    expect fixture(bo) == "Ann vs Cy by 2027-03-16"
  })
}

test "a swap whose reply is lost is saved once" with test_tabs {
  play(() => {
    (Office { bo, .. }, _) = office_and_di()
    tab = bo.open_tab("/")
    tab.click("Let Cy go first")
    tab.set_network(:lost_reply(1), only: "let_ahead")
    tab.click("Swap places")
    wait(1m)
    expect tab.texts(css(".line .name")) == ["Cy", "Bo", "Di"] and not tab.is_visible(not_behind)
    expect all_news(bo)[..2] == ["Bo let Cy go first.", "Di joined the line."]
  })
}
