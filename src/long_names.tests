// The simulated browser has no layout, so these scenes run in Chromium.
import calls { Edit }
import test_tabs { css }
import server/scenarios
import ./account
import ./main { play }
import ./office { Office, reporting, seen_report, started_office }
import ./results

with scenarios, test_tabs

test "on a phone, each label of a score form stays over its own field" {
  name: Text = each("Wolfeschlegelsteinhausenbergerdorff", "W".repeat(100))
  play(() => {
    Office { referee, ann, bo, .. } = started_office()
    _ = ann.send(Server.account.rename(Edit.of("Ann", name)))
    for client in [bo, referee] {
      tab = client.open_tab("/")
      tab.resize(390, 800)
      expect not tab.overflows_horizontally(css(".pair label"))
      expect tab.bounding_boxes(css(".pair label")).map(it => (it.x, it.width))
        == tab.bounding_boxes(css(".pair input")).map(it => (it.x, it.width))

      // The referee's form comes with a dispute.
      if tab.is_visible("Report the result") {
        bo.send(reporting(bo, 3, 10))
        ann.send(Server.results.dispute(seen_report(ann)))
      }
    }
  })
}
