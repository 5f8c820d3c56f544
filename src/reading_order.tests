// A name mustn't reorder the words around it. test/reading_order.py checks some lines as a browser
// draws them, and this checks every screen, question and mail by what Unicode says of their text.
import calls { Edit }
import test_tabs { BrowserTab, css }
import server/scenarios { checkpoint, wait }
import ../share/names { Name }
import ./account
import ./closures { Shutdown }
import ./helpers/accounts { id_of, signed_in }
import ./helpers/dates { in_march, pass_days }
import ./helpers/office { Office, office_with_history }
import ./helpers/refusals { refusal }
import ./helpers/steps { claiming, march_closure, reporting }
import ./helpers/text_direction { is_right_to_left, keeps_its_order }
import ./holidays
import ./line
import ./main { play }
import ./requests

// A name or an initial that has a line to itself has nothing to reorder.
fn disordered(lines: [Text]) -> List<Text> {
  lines.filter(
    it => it.bytes.any(byte => byte is 'a'..='z' | '0'..='9') and not keeps_its_order(it)
  )
}

fn disordered_on(tab: BrowserTab) -> List<Text> {
  disordered(tab.texts(css("h1, h2, p, label, button, small, dd, td, span")))
}

test "no name reorders the words around it, on any screen, in any question or in any mail"
    with scenarios, test_tabs {
  set_time_limit(5m)
  play(() => {
    Office { referee, ann, bo, cy } = office_with_history()
    for (client, was, name) in [
      (ann, "Ann", "سارة"),
      (bo, "Bo", "Bo\u{200f}"),
      (cy, "Cy", "רון"),
      (referee, "Admin", "ދިވެހި"),
    ] {
      _ = client.send(Server.account.rename(Edit.of(was, name)))
    }

    since = checkpoint()
    for player in [cy, bo] { player.send(Server.line.join()) }
    referee.send(Server.holidays.excuse(id_of(cy), in_march(22, 23)))
    referee.send(Server.closures.close(Shutdown { ..march_closure(22, 23), name: "פסח" }))
    ann.send(Server.requests.ask(in_march(30, 31), ""))
    desk = referee.open_tab("/")
    for address in ["/", "/reigns", "/standings", "/holidays", "/news", "/people", "/rules"] {
      desk.visit(address)
      expect disordered_on(desk) == []
    }

    desk.visit("/")
    expect desk.texts(css(".portrait")) == ["س", "ר"]

    for (client, address, buttons) in [
      (cy, "/", [css(".swap button")][..]),
      (referee, "/", [css(".line li:first-child button")][..]),
      (referee, "/holidays", [css(".excused button")][..]),
      (referee, "/holidays", [css(".closures button")][..]),
      (referee, "/people", [Text("Change cy@example.com"), "Disable"][..]),
    ] {
      tab = client.open_tab(address)
      for button in buttons { tab.click(button) }
      expect tab.is_visible(css("dialog[open]")) and disordered_on(tab) == []
      tab.close()
    }

    // The match is due on March 30, by when those sessions have ended.
    pass_days(9)
    (champion, challenger) = (signed_in("Ann"), signed_in("Cy"))
    for player in [champion, challenger] {
      tab = player.open_tab("/")
      expect tab.screen().contains("forfeit") and disordered_on(tab) == []
    }

    challenger.send(reporting(challenger, 10, 4))
    for client in [signed_in("admin"), challenger] {
      tab = client.open_tab("/")
      expect tab.is_visible(css(".report")) and disordered_on(tab) == []
    }

    tab = champion.open_tab("/")
    tab.click("Withdraw it")
    expect disordered_on(tab) == []
    tab.click("Withdraw it anyway")

    forfeit = claiming(challenger)
    challenger.send(forfeit)
    expect keeps_its_order(refusal(challenger, forfeit))
    wait(10s)
    mail = since.outgoing_calls("MAIL ")
    expect mail.size > 8 and disordered(mail.map(it => copy it.body)) == []
  })
}

test "every letter of a right-to-left script is isolated, and other names are shown as they are" {
  for code in 0..0x20000 {
    if Char.of(code) is some(letter) and is_right_to_left(letter) {
      expect keeps_its_order("{Name("{letter}")}")
    }
  }

  name: Text = each("Ann", "Zoë", "李明", "👩\u{200d}🚀")
  expect "{Name(name)}" == name
}
