import test_tabs { css, open_tab }
import server/scenarios { anonymous, becomes_true, checkpoint, wait }
import ./helpers/accounts { joined, mailed_code, post_join, sign_in_by_form }
import ./helpers/dates { pass_days }
import ./helpers/inboxes { inbox }
import ./helpers/office { Office, weekday_office }
import ./helpers/refusals { taken_name, unreadable_name }
import ./helpers/steps { names_in_line }
import ./main { play }

test "signing in takes the right password, which its owner can change" with scenarios, test_tabs {
  play(() => {
    (_, tab) = (joined("ann"), open_tab("/"))
    sign_in_by_form(tab, "ann", "a-wrong-one")
    expect tab.is_visible("Those details don't match an account.")
    sign_in_by_form(tab, "ann", "a-password")
    tab.visit("/account")
    tab.type("Current password", "a-password")
    tab.type("New password", "another-password")
    tab.click("Change password")
    expect tab.is_visible("Your password has been changed.")
  })
}

test "nobody joins without the code that was mailed to their address" with scenarios {
  play(() => {
    since = checkpoint()
    _ = post_join("ann", none)
    code = if anyone_may_join { mailed_code("ann", since) } else { "" }
    refusal = if anyone_may_join { "That code is wrong" } else { "You need an invitation" }
    expect post_join("bo", code).contains(refusal)
    expect anonymous().send(Server.account.sign_in("bo@example.com", "a-password")) fails _
  })
}

test "a visitor whose name is refused chooses another, joins with the same code, and signs out"
    with scenarios, test_tabs {
  play(() => {
    (Office { bo, .. }, tab, since) = (weekday_office(), open_tab("/"), checkpoint())
    tab.click("Create an account")
    tab.type("Email", "di@example.com")
    tab.type("Name", "\u{fffc}")
    tab.type("Password", "a-password")
    tab.click("Join")
    wait(1m)
    expect tab.is_visible(unreadable_name) and inbox(since, "di").is_empty()

    tab.type("Name", "ANN")
    tab.click("Join")
    tab.type("Code", mailed_code("di", since))
    expect not tab.is_visible(taken_name)
    tab.click("Join")
    expect tab.is_visible(taken_name)

    tab.type("Name", "Di")
    tab.click("Join")
    tab.click("Join the line")
    expect names_in_line(bo) == ["Bo", "Cy", "Di"] and inbox(since, "di").size == 1

    tab.click("Your menu")
    tab.click("Sign out")
    expect tab.is_visible("Create an account")
    expect not ["Admin", "Ann", "Bo", "Cy", "Di"].any(name => tab.screen().contains(name))
  })
}

test "a screen that outlasts its session asks for a sign-in, and then catches up"
    with scenarios, test_tabs {
  play(() => {
    tab = weekday_office().ann.open_tab("/")
    pass_days(31)
    expect becomes_true(6m, () => tab.is_visible("Your session has ended."))
    sign_in_by_form(tab, "ann", "a-password")
    expect not tab.is_visible("Your session has ended.")
    expect tab.texts(css(".countdown")) == ["24 days overdue"]
  })
}
