// The example in README.md, step by step.
import test_tabs { css, open_tab }
import server/scenarios { becomes_true, checkpoint }
import ./helpers/accounts { mailed_code, sign_in_by_form }
import ./main { play }

test "a new office gets from its first sign-in to a confirmed result" with scenarios, test_tabs {
  play(() => {
    admin = open_tab("/")
    sign_in_by_form(admin, "admin", "a-password")
    admin.type("First champion", "Admin")
    admin.click("Hand over the belt")
    admin.click("Name them")

    (bo, since) = (open_tab("/", browser: "private"), checkpoint())
    bo.click("Create an account")
    bo.type("Email", "bo@example.com")
    bo.type("Name", "Bo")
    bo.type("Password", "a-password")
    bo.click("Join")
    bo.type("Code", mailed_code("bo", since))
    bo.click("Join")

    bo.click("Join the line")
    expect bo.is_visible("7 playing days left")
    bo.type("Admin's goals", "7")
    bo.type("Bo's goals", "10")
    bo.click("Report the result")

    expect becomes_true(15s, () => admin.is_visible("Confirm the result"))
    admin.click("Confirm the result")
    expect admin.texts(css(".arena h1")) == ["Bo"]
    expect admin.is_visible("Bo took the belt from Admin, 10–7.")
  })
}
