import test_tabs { css, open_tab }
import server/scenarios { anonymous }
import ./main { play }
import ./people
import ./reset
import ./station { joined, sign_in_by_form, signed_in }

test "signing in takes the right password, which its owner can change" with scenarios, test_tabs {
  play(() => {
    (_, tab) = (joined("ann"), open_tab("/"))
    sign_in_by_form(tab, "ann", "a-wrong-one")
    expect tab.is_visible("Those details don't match an account.")
    sign_in_by_form(tab, "ann", "a-password")
    tab.visit("/account")
    tab.type("Current password", "a-password")
    tab.type("New password", "another-password")
    tab.click("Change password")
    expect tab.is_visible("Your password has been changed.")
  })
}

test "nobody gets in without the link that was mailed to their address" with scenarios {
  play(() => {
    _ = signed_in("admin").send(Server.people.invite("Bo", "bo@example.com", :crew))
    expect anonymous().send(Server.reset.set_password("a-guess", "a-password")) fails _
    expect anonymous().send(Server.account.sign_in("bo@example.com", "a-password")) fails _
  })
}

test "someone changes their name, and signs out" with scenarios, test_tabs {
  play(() => {
    ann = joined("ann")
    tab = ann.open_tab("/account")
    tab.type("Your name", "Ann Aalto")
    tab.click("Change name")
    expect tab.has_text(css(".account"), "Ann Aalto")
    tab.click("Account menu")
    tab.click("Sign out")
    expect tab.is_visible("Sign in")
    expect ann.send(Server.account.me()) fails e and e.kind is :signed_out
  })
}
