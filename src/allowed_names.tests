import calls { Edit }
import test_tabs
import server/scenarios { anonymous, checkpoint }
import ../share/joining { anyone_may_join }
import ./account
import ./closures { Shutdown }
import ./helpers/accounts { joined, mailed_code, post_join, signed_in }
import ./helpers/office { weekday_office }
import ./helpers/refusals { refusal, taken_name, unreadable_name }
import ./helpers/steps { march_closure, title_match }
import ./main { play }
import ./people

test "a player can change their name, but nobody can take another's" with scenarios, test_tabs {
  play(() => {
    (_, admin) = (joined("Ann"), signed_in("admin"))
    expect admin.send(Server.people.invite("ann", "ann2@example.com", :player)) fails e
      and e.message == taken_name

    tab = admin.open_tab("/account")
    tab.type("Your name, as it goes on the belt", " ANN")
    tab.click("Save name")
    expect tab.is_visible(taken_name)
    tab.type("Your name, as it goes on the belt", "Bo")
    tab.click("Save name")
    expect admin.send(Server.account.me()).name == "Bo"

    if not anyone_may_join { return }
    since = checkpoint()
    _ = post_join("bo", none)
    expect post_join("bo", mailed_code("bo", since)).contains(taken_name)
  })
}

test "nobody passes for another player by typing what doesn't show" with scenarios {
  play(() => {
    (ann, bo) = (joined("Ann"), joined("Bo"))
    _ = ann.send(Server.account.rename(Edit.of("Ann", "Ann Lee")))
    disguises: List<UserName> = ["Ann  Lee", "A\u{200b}nn Lee", "\u{202e}eeL nnA"]
    for name in disguises {
      expect bo.send(Server.account.rename(Edit.of("Bo", name))) fails e and e.kind is :invalid
    }
  })
}

type Way = renaming | joining | inviting

test "U+FFFC makes no name of its own, in renaming, joining or inviting" with scenarios {
  (name, is_allowed): (UserName, Bool) =
    each(("Ann\u{fffc}", false), ("\u{fffc}", false), ("Zoë", true), ("李明", true), ("רון", true))

  play(() => {
    (_, di, since) = (joined("Ann"), joined("Di"), checkpoint())
    _ = post_join("ed", none)
    code = mailed_code("ed", since)
    reply = match each(Way.all) {
      :renaming => di.post_call(Server.account.rename(Edit.of("Di", name)))
      :joining =>
        anonymous().post_call(Server.account.join(name, "ed@example.com", "a-password", code))
      :inviting =>
        signed_in("admin").post_call(Server.people.invite(name, "flo@example.com", :player))
    }

    expect reply.status() == if is_allowed { 200 } else { 400 }
  })
}

test "a closure's name can be in any script, but can't turn text around or break a line"
    with scenarios {
  play(() => {
    referee = weekday_office().referee
    hidden: List<ClosureName> = ["\u{202e}Party", "Move\nday", "Move\u{2028}day", "\u{2800}"]
    for name in hidden {
      expect refusal(referee, Server.closures.close(Shutdown { ..march_closure(1, 12), name }))
        == unreadable_name
    }

    expect title_match(referee).due.day == 8
    referee.send(Server.closures.close(Shutdown { ..march_closure(2, 2), name: "פסח" }))
    expect title_match(referee).due.day == 9
  })
}

fn is_free_beside_ann_lee(name: UserName) -> Bool {
  var db = state.empty_state()
  db.names.put("ann", "Ann Lee")
  give(edit db, "bo", name) catch _ { return false }
  true
}

const unseen: List<Text> = [
  "\u{1}",
  "\u{ad}",
  "\u{34f}",
  "\u{200b}",
  "\u{200d}",
  "\u{200e}",
  "\u{2060}",
  "\u{fe0f}",
  "\u{feff}",
  "\u{e0041}",
]

const gaps: List<Text> = [" ", "\t", "\n", "\u{a0}", "\u{2003}", "\u{2800}", "\u{3000}", "\u{3164}"]

type Picks = List<u8> where it.size <= 5

fn picked(pieces: [Text], picks: [u8]) -> Text {
  picks.map(it => pieces[Int(it) % pieces.size]).join("")
}

test "no spacing or unseen characters make a name free, or make one by themselves" (
  hidden: Picks,
  spacing: Picks,
  gap: u8,
) {
  (nothing, space) = (picked(unseen, hidden), picked(gaps, spacing + [gap]))
  expect not is_free_beside_ann_lee("A{nothing}nn{space}{nothing}Lee{space}")
  if UserName.of("{nothing}{space}") is some(blank) { expect not is_free_beside_ann_lee(blank) }
}

// These are all of Unicode's controls, spaces, formatting and ignorable characters, and the two
// symbols that Chromium draws nothing for.
test "no character that doesn't show makes a name free, or makes one by itself" {
  var getting_through = List<Text>()
  for code in 0..0xe1000 {
    letter = Char.of(code) else continue
    is_layout = unicode.category(letter).label is "Cc" | "Cf" | "Zs" | "Zl" | "Zp"
    if is_layout or unicode.is_default_ignorable(letter) or code is 0x2800 | 0xfffc {
      names = [UserName.of("Ann Lee{letter}"), UserName.of("{letter}")]
      if names.any(it => it is some(name) and is_free_beside_ann_lee(name)) {
        getting_through.push(code.hex(4))
      }
    }
  }

  expect getting_through == []
}

test "real names are free, in any script" {
  expect is_free_beside_ann_lee(
    each("Ann Lée", "Ann Lee 2", "李安", "علی\u{200c}رضا", "👩\u{200d}🚀")
  )
}
