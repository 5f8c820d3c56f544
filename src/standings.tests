import test_tabs { css }
import server/scenarios
import ./helpers/office { Office, new_office, office_with_history }
import ./helpers/steps { play_match }
import ./line
import ./main { play }

test "the standings add up each player's reigns, and leave forfeits out of wins and losses"
    with scenarios, test_tabs {
  play(() => {
    Office { referee, ann, .. } = office_with_history()
    referee.send(Server.line.join())
    play_match(ann, referee, 10, 0)

    // The columns are days held, reigns, defenses, won and lost.
    tab = ann.open_tab("/standings")
    cells = tab.texts(css("tbody .name, tbody .figure"))
    expect cells.join(" ") == "Ann 12 2 4 4 1 Cy 9 1 0 1 1 Bo 0 1 0 1 3 Admin 0 0 0 0 1"

    tab.click("Player")
    expect tab.texts(css("tbody .name")) == ["Admin", "Ann", "Bo", "Cy"]
  })
}

test "the standings are empty before the first champion" with scenarios, test_tabs {
  play(() => {
    expect new_office().ann.open_tab("/standings").is_visible("Nobody has held the belt yet.")
  })
}
