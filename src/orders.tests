import test_tabs { css }
import server/scenarios { becomes_true, wait }
import ./main { play }
import ./people
import ./station {
  Station, add_treat, allowances, count_shelf, hand_out_all, id_of, joined, lines_of, move_flight,
  open_next_week, open_station, open_week, order_treat, ordering, sign_in_by_form, stocked_station,
  wait_days,
}
import ./tastes

with scenarios

test "someone can order up to their allowance, and no more" {
  play(() => {
    Station { ann, bo, fudge, mocha, .. } = open_station()
    expect order_treat(ann, fudge, 4) fails e and e.message == "Your allowance of Fudge is 3 bars."
    expect order_treat(bo, mocha, 1) fails e
      and e.message == "You have no allowance of Mocha this week."
    order_treat(ann, fudge, 3)
    expect lines_of(ann).map(line => line.ordered) == [3, 0]
    expect lines_of(bo).map(line => line.ordered) == [0]
  })
}

test "an order may ask for none of a treat that its owner has opted out of" {
  play(() => {
    Station { bo, mocha, .. } = open_station()
    order_treat(bo, mocha, 0)
    expect allowances(bo) == ["3 Fudge"]
  })
}

test "nothing that happens in a week changes its allowances, and all of it counts in the next" {
  play(() => {
    Station { keeper, ann, bo, fudge, mocha } = open_station()
    order_treat(bo, fudge, 3)
    ann.send(Server.tastes.set_wanted(fudge, false))
    bo.send(Server.tastes.set_wanted(mocha, true))
    move_flight(keeper, "2027-05-17")
    count_shelf(keeper, fudge, 62)
    (cy, _) = (joined("Cy"), add_treat(keeper, "Toffee", 200))

    expect allowances(ann) == ["3 Fudge", "4 Mocha"] and allowances(bo) == ["3 Fudge"]
    expect allowances(cy).is_empty()
    order_treat(ann, mocha, 4)

    // Ten weeks are left again. Bo's order is set aside, which leaves 59 bars of fudge for three.
    open_next_week(keeper)
    expect allowances(ann) == ["2 Mocha", "5 Toffee"]
    expect allowances(bo) == ["1 Fudge", "2 Mocha", "5 Toffee"] and allowances(cy) == allowances(bo)
  })
}

test "an order that arrives after the next week has opened is refused" {
  play(() => {
    Station { keeper, ann, fudge, .. } = open_station()
    late = ordering(ann, fudge, 3)
    open_next_week(keeper)
    expect ann.send(late) fails e and e.message == "Week 1 isn't open for orders."
  })
}

test "an order doesn't overwrite one from another device" {
  play(() => {
    Station { ann, fudge, .. } = open_station()
    from_phone = ordering(ann, fudge, 1)
    order_treat(ann, fudge, 3)
    expect ann.send(from_phone) fails e and e.code == "changed_elsewhere"
  })
}

// ## Through the page

test "someone sees their allowances, orders, and changes their mind" with test_tabs {
  play(() => {
    ann = open_station().ann
    tab = ann.open_tab("/")
    expect tab.texts(css(".allowance")) == ["Up to 3 bars", "Up to 4 bars"]
    expect tab.is_visible("You haven't ordered anything this week.")
      and tab.is_disabled("Less Fudge")

    tab.click("Choose it all")
    expect tab.is_visible("You have changes that aren't saved.") and tab.is_disabled("More Fudge")
    tab.click("Save order")
    expect tab.is_visible("Your order is in, with 7 treats to collect.")

    tab.click("Less Fudge")
    tab.type("How much Mocha", "5")
    tab.click("Save order")
    expect tab.is_visible("Your allowance of Mocha is 4 bars.")
    expect lines_of(ann).map(line => line.ordered) == [3, 4]

    tab.type("How much Mocha", "0")
    tab.click("More Mocha")
    tab.click("Save order")
    expect lines_of(ann).map(line => line.ordered) == [2, 1]
  })
}

test "an order is saved whatever the network does" with test_tabs {
  play(() => {
    ann = open_station().ann
    tab = ann.open_tab("/")
    tab.click("More Fudge")
    tab.set_network(each(:lost_request(1), :lost_reply(1), :repeat(5s)))
    tab.click("Save order")
    wait(45s)
    expect tab.is_visible("Your order is in, with 1 treat to collect.")
    expect lines_of(ann).map(line => line.ordered) == [1, 0]
  })
}

test "an unsaved order is still there after a look at another screen, or a reload" with test_tabs {
  play(() => {
    ann = open_station().ann
    tab = ann.open_tab("/")
    match each(0..3) {
      0 => tab.click("Choose it all")
      1 => for _ in 0..4 { tab.click("More Mocha") }
      else => tab.type("How much Mocha", "4")
    }

    match each(0..3) {
      0 => {
        tab.click("Mocha")
        tab.back()
      }
      1 => {
        tab.click("Cupboard")
        tab.click("This week")
      }
      else => tab.reload()
    }

    expect tab.value("How much Mocha") == "4"
    expect tab.is_visible("You have changes that aren't saved.") and lines_of(ann)[1].ordered == 0
    tab.click("Save order")
    expect lines_of(ann)[1].ordered == 4
  })
}

test "the next person at a computer isn't shown someone's unsaved order" with test_tabs {
  play(() => {
    tab = open_station().ann.open_tab("/")
    for button in ["Choose it all", "Account menu", "Sign out"] { tab.click(button) }
    sign_in_by_form(tab, "bo", "a-password")
    expect tab.value("How much Fudge") == "0" and not tab.is_visible("Discard")
  })
}

test "a page that was left open moves on to the new week, with a blank order" with test_tabs {
  play(() => {
    Station { keeper, ann, .. } = open_station()
    wait_days(7)
    tab = ann.open_tab("/")
    tab.click("More Fudge")
    open_week(keeper)
    expect becomes_true(5s, () => tab.is_visible("Your allowance for week 2"))
    expect tab.texts(css(".allowance")) == ["Up to 3 bars", "Up to 5 bars"]
    expect tab.value("How much Fudge") == "0"
  })
}

test "someone opts out, keeps this week's allowance, and leaves more for the others"
    with test_tabs {
  play(() => {
    Station { keeper, ann, bo, .. } = open_station()
    wait_days(7)
    tab = ann.open_tab("/")
    tab.click("I want Fudge")
    tab.reload()
    expect not tab.is_checked("I want Fudge") and tab.is_checked("I want Mocha")
    expect tab.texts(css(".allowance")) == ["Up to 3 bars", "Up to 4 bars"]
    open_week(keeper)
    expect allowances(ann) == ["5 Mocha"] and allowances(bo) == ["5 Fudge"]
  })
}

test "the order form shows what has been collected, and doesn't go below it" with test_tabs {
  play(() => {
    Station { keeper, ann, fudge, .. } = open_station()
    order_treat(ann, fudge, 2)
    hand_out_all(keeper)
    tab = ann.open_tab("/")
    expect tab.is_visible("Your order has been handed out.") and tab.is_disabled("Less Fudge")
    expect tab.texts(css(".allowance")) == ["Up to 3 bars, 2 collected", "Up to 4 bars"]
    tab.click("More Fudge")
    tab.click("Save order")
    expect tab.is_visible("Your order is in, with 1 treat to collect.")
  })
}

test "someone is told why a treat isn't on offer" with test_tabs {
  play(() => {
    Station { keeper, bo, .. } = stocked_station()
    _ = (add_treat(keeper, "Toffee", 29), add_treat(keeper, "Nougat", 0))
    open_week(keeper)
    _ = add_treat(keeper, "Halva", 500)
    tab = bo.open_tab("/")
    expect tab.texts(css(".shelf a")) == ["Fudge"]
    expect tab.texts(css(".tastes small"))
      == ["Opted out", "Too few for one each yet", "All gone", "Not divided yet"]
  })
}

test "someone with no share is told so, and the others get more" with test_tabs {
  play(() => {
    Station { keeper, ann, bo, .. } = stocked_station()
    keeper.send(Server.people.set_share(id_of(keeper, "Bo"), false))
    no_share =
      "The crew list says that you don't get a share of new weeks. A storekeeper can change that."
    tab = bo.open_tab("/")
    expect tab.texts(css(".alert, .empty"))
      == [no_share, "The storekeeper hasn't opened the first week yet."]

    open_week(keeper)
    wait(5s)
    expect tab.texts(css(".alert, .empty"))
      == [no_share, "You have no allowances this week. They're worked out when a week opens."]
    expect ann.open_tab("/").texts(css(".allowance")) == ["Up to 5 bars", "Up to 4 bars"]
  })
}
