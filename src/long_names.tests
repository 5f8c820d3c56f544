// The simulated browser has no layout, so these scenes run in Chromium.
import calls { Edit }
import test_tabs { BrowserTab, css }
import server/scenarios
import ./account
import ./closures { Shutdown }
import ./helpers/accounts { id_of }
import ./helpers/dates { in_march, march, pass_days }
import ./helpers/office { Office, office_with_history, started_office }
import ./helpers/steps { reporting, seen_report }
import ./holidays
import ./line
import ./main { play }
import ./requests
import ./results

with scenarios, test_tabs

test "on a phone, each label of a score form stays over its own field" {
  name: Text = each("Wolfeschlegelsteinhausenbergerdorff", "W".repeat(100))
  play(() => {
    Office { referee, ann, bo, .. } = started_office()
    _ = ann.send(Server.account.rename(Edit.of("Ann", name)))
    for client in [bo, referee] {
      tab = client.open_tab("/")
      tab.resize(390, 800)
      expect not tab.overflows_horizontally(css(".pair label"))
      expect tab.bounding_boxes(css(".pair label")).map(it => (it.x, it.width))
        == tab.bounding_boxes(css(".pair input")).map(it => (it.x, it.width))

      // The referee's form comes with a dispute.
      if tab.is_visible("Report the result") {
        bo.send(reporting(bo, 3, 10))
        ann.send(Server.results.dispute(seen_report(ann)))
      }
    }
  })
}

// Returns the kinds of element whose words spill out of them, on a phone.
fn spills(tab: BrowserTab) -> List<Text> {
  tab.resize(390, 800)
  kinds: List<Text> = ["html", "h1", "h2", "p", "label", "li", "dd", "button", ".card", ".notice"]
  kinds.filter(kind => tab.is_visible(css(kind)) and tab.overflows_horizontally(css(kind)))
}

test "on a phone, the longest names stay in their place on every screen" {
  set_time_limit(5m)
  play(() => {
    Office { referee, ann, bo, cy } = office_with_history()
    for (client, name, letter) in [(ann, "Ann", "W"), (cy, "Cy", "M"), (referee, "Admin", "Q")] {
      _ = client.send(Server.account.rename(Edit.of(name, letter.repeat(100))))
    }

    for player in [cy, bo] { player.send(Server.line.join()) }
    pass_days(8)
    referee.send(Server.holidays.excuse(id_of(cy), in_march(30, 31)))
    referee.send(Server.closures.close(Shutdown {
      name: "C".repeat(60),
      first: march(30),
      last: march(31),
    }))

    ann.send(Server.requests.ask(in_march(30, 31), ""))
    ann.send(reporting(ann, 10, 3))
    for player in [ann, cy] { expect spills(player.open_tab("/")) == [] }

    desk = referee.open_tab("/")
    for address in ["/", "/reigns", "/standings", "/holidays", "/news", "/people", "/account"] {
      desk.visit(address)
      expect (address, spills(desk)) == (address, [])
    }
  })
}

test "on a phone, the longest names fit in the reasons for a stopped clock" {
  play(() => {
    Office { referee, ann, .. } = started_office()
    _ = ann.send(Server.account.rename(Edit.of("Ann", "W".repeat(100))))
    referee.send(Server.holidays.excuse(id_of(ann), in_march(1, 2)))
    referee.send(Server.closures.close(Shutdown {
      name: "M".repeat(60),
      first: march(1),
      last: march(2),
    }))

    tab = ann.open_tab("/")
    expect spills(tab) == [] and tab.is_visible(css(".stopped"))
  })
}

test "on a phone, a place has room for both of its buttons, with the longest names" {
  play(() => {
    Office { bo, cy, .. } = started_office()
    _ = bo.send(Server.account.rename(Edit.of("Bo", "M".repeat(100))))
    _ = cy.send(Server.account.rename(Edit.of("Cy", "W".repeat(100))))
    (tab, label) = (bo.open_tab("/"), "Let {"W".repeat(100)} go first")
    expect spills(tab) == []

    (swap, leave) = (tab.bounding_box(label), tab.bounding_box("Leave"))
    names = tab.bounding_boxes(css(".line .name"))
    expect names[0].x + names[0].width <= leave.x and leave.x + leave.width <= 390
    for above in [names[0], leave] { expect above.y + above.height <= swap.y }
    expect swap.y + swap.height <= names[1].y and 0 <= swap.x and swap.x + swap.width <= 390

    tab.click(label)
    expect spills(tab) == [] and not tab.overflows_horizontally(css("dialog[open]"))
  })
}
