// Scenes get their users from `joined` and `signed_in`, and from people.tests.
import test_tabs { BrowserTab, css, open_tab }
import server/scenarios {
  Checkpoint, TestClient, anonymous, as_user, becomes_true, checkpoint, last_as_reply,
}
import ./main { play }
import ./people { invited }
import ./reset

// Returns a crew member who has accepted their invitation.
pub fn joined(name: Str) -> TestClient { invited(name).0 }

// The same, for someone whose address isn't made from their name.
pub fn joined_at(name: Str, address: Str) -> TestClient {
  (admin, since) = (signed_in("admin"), checkpoint())
  _ = admin.send(Server.people.invite(name, address, :crew))
  anonymous().send(Server.reset.set_password(code_mailed_to(address, since), "a-password"))
  as_user(name).with_login(anonymous().post_call(Server.account.sign_in(address, "a-password")))
}

pub fn mailed_code(name: Str, since: Checkpoint) -> Text {
  code_mailed_to("{name.lower_ascii()}@example.com", since)
}

// Returns the code in the newest mail to them, which starts with that or with a link that ends in
// it.
fn code_mailed_to(address: Str, since: Checkpoint) -> Text {
  to_them: Text = "MAIL {address}"
  expect becomes_true(20s, () => not since.outgoing_calls(to_them).is_empty())
  line = copy last_as_reply(since.outgoing_calls(to_them)).body.lines()[0]
  Text(line.cut('#').1 else line)
}

// The settings in `play` add an admin, who is `signed_in("admin")`.
pub fn signed_in(name: Str) -> TestClient {
  signing_in = Server.account.sign_in("{name}@example.com", "a-password")
  as_user(name).with_login(anonymous().post_call(signing_in))
}

pub fn sign_in_by_form(tab: BrowserTab, name: Str, password: Str) {
  tab.type("Email", "{name}@example.com")
  tab.type("Password", password)
  tab.click("Sign in")
}

test "signing in takes the right password, which its owner can change" with scenarios, test_tabs {
  play(() => {
    (_, tab) = (joined("ann"), open_tab("/"))
    sign_in_by_form(tab, "ann", "a-wrong-one")
    expect tab.is_visible("Those details don't match an account.")
    sign_in_by_form(tab, "ann", "a-password")
    tab.visit("/account")
    tab.type("Current password", "a-password")
    tab.type("New password", "another-password")
    tab.click("Change password")
    expect tab.is_visible("Your password has been changed.")
  })
}

test "nobody gets in without the link that was mailed to their address" with scenarios {
  play(() => {
    _ = signed_in("admin").send(Server.people.invite("Bo", "bo@example.com", :crew))
    expect anonymous().send(Server.reset.set_password("a-guess", "a-password")) fails _
    expect anonymous().send(Server.account.sign_in("bo@example.com", "a-password")) fails _
  })
}

test "someone changes their name, and signs out" with scenarios, test_tabs {
  play(() => {
    ann = joined("ann")
    tab = ann.open_tab("/account")
    tab.type("Your name", "Ann Aalto")
    tab.click("Change name")
    expect tab.has_text(css(".account"), "Ann Aalto")
    tab.click("Account menu")
    tab.click("Sign out")
    expect tab.is_visible("Sign in")
    expect ann.send(Server.account.me()) fails e and e.kind is :signed_out
  })
}
