import test_tabs { css, open_tab }
import server/scenarios { anonymous }
import ./helpers/accounts { added, sign_in_by_form, signed_in }
import ./main { play }
import ./people

test "signing in takes the right password, which its owner can change" with scenarios, test_tabs {
  play(() => {
    (_, tab) = (added("ann"), open_tab("/"))
    sign_in_by_form(tab, "ann", "a-wrong-one")
    expect tab.is_visible("Those details don't match an account.")
    sign_in_by_form(tab, "ann ", "a-password")
    tab.visit("/account")
    tab.type("Current password", "a-password")
    tab.type("New password", "another-password")
    tab.click("Change password")
    expect tab.is_visible("Your password has been changed.")
  })
}

test "a new slip replaces a forgotten password, and works once" with scenarios, test_tabs {
  play(() => {
    ((old_session, ann_id), tab) = (added("ann"), open_tab("/"))
    code = signed_in("admin").send(Server.people.new_slip(ann_id))
    expect old_session.send(Server.account.me()) fails e and e.kind is :signed_out

    tab.click("I have a sign-in slip")
    tab.type("Code on your slip", "aaaa-bbbb-cccc-dddd")
    tab.type("New password", "another-password")
    tab.click("Set password")
    expect tab.has_text(css("form"), "That code is wrong")
    tab.type("Code on your slip", code.upper_ascii())
    tab.click("Set password")
    tab.click("Sign in with it")
    sign_in_by_form(tab, "ann", "another-password")
    expect tab.is_visible("Sign out")
    expect anonymous().send(Server.account.use_slip(code, "a-third-password")) fails e
      and e.field == "code"
  })
}

test "the server starts with no settings, and says how to add an admin" with scenarios, test_tabs {
  scenarios.run(main.main, () => {
    expect open_tab("/").has_text(css("body"), "Nobody has an account yet.")
  })
}
