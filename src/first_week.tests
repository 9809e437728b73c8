// The example in README.md, which has to give the same figures on any day of the week.
import test_tabs { css }
import server/scenarios { checkpoint }
import ./main { play }
import ./station { address_of, mailed_code, sign_in_by_form, signed_in, wait_days }

test "a new storekeeper goes from an empty cupboard to a hand-out" with scenarios, test_tabs {
  set_time_limit(2m)
  play(() => {
    wait_days(each(0, 6))
    (office, since) = (signed_in("admin").open_tab("/cupboard"), checkpoint())
    office.click("Add treats")
    office.type("Name", "Fudge")
    office.type("How many there are", "100")
    for button in ["Add", "Done", "Crew"] { office.click(button) }
    for name in ["Ann", "Bo"] {
      office.click("Invite someone")
      office.type("Their name", name)
      office.type("Their email", address_of(name))
      office.click("Invite")
    }

    expect office.is_visible("The next week will be divided among 3 people.")
    office.click("Weeks")
    office.type("Expected on", "2027-05-10")
    office.click("Save date")
    expect office.texts(css(".plan td")) == ["Fudge", "100", "10", "3", "3 bars"]
    for button in ["Open week 1", "Open it"] { office.click(button) }

    tab = test_tabs.open_tab("/reset#{mailed_code("ann@example.com", since)}")
    tab.type("Password", "fudge-in-the-dark")
    for button in ["Set password", "Sign in with it"] { tab.click(button) }
    sign_in_by_form(tab, "ann", "fudge-in-the-dark")
    expect tab.texts(css(".allowance")) == ["Up to 3 bars"]
    tab.type("How much Fudge", "2")
    tab.click("Save order")
    expect tab.is_visible("Your order is in, with 2 treats to collect.")

    office.click("Counter")
    expect office.is_visible("1 order to hand out")
    office.click("Hand out the order from ann@example.com (Ann)")
    office.click("Cupboard")
    expect office.texts(css("td"))
      == ["Fudge", "98 bars", "3 each", "3 each", "Lasts just until the flight"]
  })
}
