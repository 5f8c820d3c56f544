import calls { Edit }
import test_tabs { css }
import server/scenarios
import ./account
import ./helpers/accounts { id_of }
import ./helpers/dates { pass_days }
import ./helpers/office { Office, new_office, office_with_history, started_office, weekday_office }
import ./helpers/steps { all_news, latest_news, play_match }
import ./line
import ./main { play }
import ./standings

with scenarios

test "the chain shows each reign's dates, days and defenses, and how it ended" with test_tabs {
  play(() => {
    tab = office_with_history().referee.open_tab("/reigns")
    expect tab.texts(css(".medal, .reign .name, .tally, .dates")) == [
      "4", "Ann", "3 days · 1 defense", "Champion since Mar 19, 2027",
      "3", "Cy", "9 days · 0 defenses", "Mar 10, 2027 to Mar 19, 2027",
      "2", "Bo", "0 days · 0 defenses", "Mar 10, 2027 to Mar 10, 2027",
      "1", "Ann", "9 days · 2 defenses", "Mar 1, 2027 to Mar 10, 2027",
    ]
    expect tab.texts(css(".outcome, .when")) == [
      "Beat Bo, 10–2", "Mar 21",
      "Forfeited the belt to Ann", "Mar 19",
      "Lost the belt to Cy, 9–10", "Mar 10",
      "Lost the belt to Bo, 6–10", "Mar 10",
      "Beat Cy, 10–8", "Mar 6",
      "Beat Bo, 10–4", "Mar 3",
    ]
    for i, percent in [33, 100, 0, 100] {
      style = tab.attribute(css(".reign:nth-child({i + 1}) .bar"), "style") else ""
      expect style.contains(" {percent}%")
    }

    // Cy only equaled Ann's nine days.
    expect tab.texts(css(".stats dd")) == ["4", "6", "9", "Ann", "2", "Ann"]
    tab.click("Belt")
    expect tab.texts(css(".figures dd")) == ["3", "1", "None due"]
  })
}

test "there's no history before the first champion" with test_tabs {
  play(() => {
    tab = new_office().ann.open_tab("/reigns")
    expect tab.is_visible("The history begins when a referee names the first champion.")
  })
}

test "the older reigns begin where the first page ends" with test_tabs {
  play(() => {
    Office { ann, bo, cy, .. } = started_office()
    cy.send(Server.line.remove(id_of(cy)))
    rivals = [ann, bo]
    for turn in 0..21 {
      play_match(rivals[turn % 2], rivals[1 - turn % 2], 0, 10)
      rivals[turn % 2].send(Server.line.join())
    }

    tab = cy.open_tab("/reigns")
    numbers = tab.texts(css(".medal"))
    expect numbers.size == 20 and numbers[0] == "22" and numbers[19] == "3"
    tab.click("Older reigns")
    expect tab.texts(css(".medal")) == ["2", "1"] and not tab.is_visible("Older reigns")
  })
}

test "the history follows a player to a new name, even if another takes the old one"
    with test_tabs {
  play(() => {
    Office { ann, bo, cy, .. } = weekday_office()
    pass_days(2)
    play_match(ann, bo, 10, 3)
    pass_days(1)
    play_match(ann, cy, 7, 10)
    _ = ann.send(Server.account.rename(Edit.of("Ann", "Annie")))
    _ = bo.send(Server.account.rename(Edit.of("Bo", "Ann")))

    expect all_news(cy).has("Annie defended the belt against Ann, 10–3.")
    expect latest_news(cy) == "Cy took the belt from Annie, 10–7."

    // These are the reigns, the matches, and then each record with its holder.
    expect cy.open_tab("/reigns").texts(css(".stats dd")) == ["2", "2", "3", "Annie", "1", "Annie"]
    expect cy.send(Server.standings.list())
        .map(it => (Text(it.player.name), it.reigns, it.wins, it.losses))
        .sorted()
      == [("Ann", 0, 0, 1), ("Annie", 1, 1, 1), ("Cy", 1, 1, 0)]
  })
}
