import test_tabs { css, open_tab }
import unicode
import server/scenarios { anonymous, becomes_true, checkpoint, wait }
import ./helpers/accounts { joined, mailed_code, post_join, sign_in_by_form, signed_in }
import ./helpers/dates { pass_days }
import ./helpers/inboxes { inbox }
import ./helpers/office { Office, weekday_office }
import ./helpers/refusals { taken_name, unreadable_name }
import ./helpers/steps { names_in_line }
import ./main { play }
import ./people

test "signing in takes the right password, which its owner can change" with scenarios, test_tabs {
  play(() => {
    (_, tab) = (joined("ann"), open_tab("/"))
    sign_in_by_form(tab, "ann", "a-wrong-one")
    expect tab.is_visible("Those details don't match an account.")
    sign_in_by_form(tab, "ann", "a-password")
    tab.visit("/account")
    tab.type("Current password", "a-password")
    tab.type("New password", "another-password")
    tab.click("Change password")
    expect tab.is_visible("Your password has been changed.")
  })
}

test "nobody joins without the code that was mailed to their address" with scenarios {
  play(() => {
    since = checkpoint()
    _ = post_join("ann", none)
    code = if anyone_may_join { mailed_code("ann", since) } else { "" }
    refusal = if anyone_may_join { "That code is wrong" } else { "You need an invitation" }
    expect post_join("bo", code).contains(refusal)
    expect anonymous().send(Server.account.sign_in("bo@example.com", "a-password")) fails _
  })
}

test "a visitor whose name is refused chooses another, joins with the same code, and signs out"
    with scenarios, test_tabs {
  play(() => {
    (Office { bo, .. }, tab, since) = (weekday_office(), open_tab("/"), checkpoint())
    tab.click("Create an account")
    tab.type("Email", "di@example.com")
    tab.type("Name", "\u{fffc}")
    tab.type("Password", "a-password")
    tab.click("Join")
    wait(1m)
    expect tab.is_visible(unreadable_name) and inbox(since, "di").is_empty()

    tab.type("Name", "ANN")
    tab.click("Join")
    tab.type("Code", mailed_code("di", since))
    expect not tab.is_visible(taken_name)
    tab.click("Join")
    expect tab.is_visible(taken_name)

    tab.type("Name", "Di")
    tab.click("Join")
    tab.click("Join the line")
    expect names_in_line(bo) == ["Bo", "Cy", "Di"] and inbox(since, "di").size == 1

    tab.click("Your menu")
    tab.click("Sign out")
    expect tab.is_visible("Create an account")
    expect not ["Admin", "Ann", "Bo", "Cy", "Di"].any(name => tab.screen().contains(name))
  })
}

test "a screen that outlasts its session asks for a sign-in, and then catches up"
    with scenarios, test_tabs {
  play(() => {
    tab = weekday_office().ann.open_tab("/")
    pass_days(31)
    expect becomes_true(6m, () => tab.is_visible("Your session has ended."))
    sign_in_by_form(tab, "ann", "a-password")
    expect not tab.is_visible("Your session has ended.")
    expect tab.texts(css(".countdown")) == ["24 days overdue"]
  })
}

test "a player can change their name, but nobody can take another's" with scenarios, test_tabs {
  play(() => {
    (_, admin) = (joined("Ann"), signed_in("admin"))
    expect admin.send(Server.people.invite("ann", "ann2@example.com", :player)) fails e
      and e.message == taken_name

    tab = admin.open_tab("/account")
    tab.type("Your name, as it goes on the belt", " ANN")
    tab.click("Save name")
    expect tab.is_visible(taken_name)
    tab.type("Your name, as it goes on the belt", "Bo")
    tab.click("Save name")
    expect admin.send(Server.account.me()).name == "Bo"

    if not anyone_may_join { return }
    since = checkpoint()
    _ = post_join("bo", none)
    expect post_join("bo", mailed_code("bo", since)).contains(taken_name)
  })
}

test "nobody passes for another player by typing what doesn't show" with scenarios {
  play(() => {
    (ann, bo) = (joined("Ann"), joined("Bo"))
    _ = ann.send(Server.account.rename(Edit.of("Ann", "Ann Lee")))
    disguises: List<UserName> = ["Ann  Lee", "A\u{200b}nn Lee", "\u{202e}eeL nnA"]
    for name in disguises {
      expect bo.send(Server.account.rename(Edit.of("Bo", name))) fails e and e.kind is :invalid
    }
  })
}

type Way = renaming | joining | inviting

test "U+FFFC makes no name of its own, in renaming, joining or inviting" with scenarios {
  (name, is_allowed): (UserName, Bool) =
    each(("Ann\u{fffc}", false), ("\u{fffc}", false), ("Zoë", true), ("李明", true), ("רון", true))

  play(() => {
    (_, di, since) = (joined("Ann"), joined("Di"), checkpoint())
    _ = post_join("ed", none)
    code = mailed_code("ed", since)
    reply = match each(Way.all) {
      :renaming => di.post_call(Server.account.rename(Edit.of("Di", name)))
      :joining =>
        anonymous().post_call(Server.account.join(name, "ed@example.com", "a-password", code))
      :inviting =>
        signed_in("admin").post_call(Server.people.invite(name, "flo@example.com", :player))
    }

    expect reply.status() == if is_allowed { 200 } else { 400 }
  })
}

fn is_free_beside_ann_lee(name: UserName) -> Bool {
  var db = state.empty_state()
  db.names.put("ann", "Ann Lee")
  set_name(edit db, "bo", name) catch _ { return false }
  true
}

const unseen: List<Text> = [
  "\u{1}",
  "\u{ad}",
  "\u{34f}",
  "\u{200b}",
  "\u{200d}",
  "\u{200e}",
  "\u{2060}",
  "\u{fe0f}",
  "\u{feff}",
  "\u{e0041}",
]

const gaps: List<Text> = [" ", "\t", "\n", "\u{a0}", "\u{2003}", "\u{2800}", "\u{3000}", "\u{3164}"]

type Picks = List<u8> where it.size <= 5

fn picked(pieces: [Text], picks: [u8]) -> Text {
  picks.map(it => pieces[Int(it) % pieces.size]).join("")
}

test "no spacing or unseen characters make a name free, or make one by themselves" (
  hidden: Picks,
  spacing: Picks,
  gap: u8,
) {
  (nothing, space) = (picked(unseen, hidden), picked(gaps, spacing + [gap]))
  expect not is_free_beside_ann_lee("A{nothing}nn{space}{nothing}Lee{space}")
  if UserName.of("{nothing}{space}") is some(blank) { expect not is_free_beside_ann_lee(blank) }
}

// These are all of Unicode's controls, spaces, formatting and ignorable characters, and the two
// symbols that Chromium draws nothing for.
test "no character that doesn't show makes a name free, or makes one by itself" {
  var getting_through = List<Text>()
  for code in 0..0xe1000 {
    letter = Char.of(code) else continue
    is_layout = unicode.category(letter).label is "Cc" | "Cf" | "Zs" | "Zl" | "Zp"
    if is_layout or unicode.is_default_ignorable(letter) or code is 0x2800 | 0xfffc {
      names = [UserName.of("Ann Lee{letter}"), UserName.of("{letter}")]
      if names.any(it => it is some(name) and is_free_beside_ann_lee(name)) {
        getting_through.push(code.hex(4))
      }
    }
  }

  expect getting_through == []
}

test "real names are free, in any script" {
  expect is_free_beside_ann_lee(
    each("Ann Lée", "Ann Lee 2", "李安", "علی\u{200c}رضا", "👩\u{200d}🚀")
  )
}
