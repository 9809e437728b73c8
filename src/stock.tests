import test_tabs { css }
import server/scenarios { wait }
import ./main { play }
import ./station {
  Station, add_treat, count_shelf, counting, edit_treat, joined, on_shelf, signed_in,
  stocked_station,
}

with scenarios

test "a storekeeper enters treats, is told of mistakes, and the crew sees the stock"
    with test_tabs {
  play(() => {
    tab = signed_in("admin").open_tab("/cupboard")
    expect tab.is_visible("No treats have been entered yet.")
    tab.click("Add treats")
    tab.type("Name", "Fudge")
    tab.type("Counted in", "boxes")
    tab.type("How many there are", "-1")
    tab.click("Add")
    expect tab.is_visible("Enter a whole number from 0 to 1,000,000.")
    tab.type("How many there are", "1200")
    tab.click("Add")
    expect tab.is_visible("Fudge is in the cupboard.") and tab.value("Name") == ""

    tab.type("Name", " FUDGE")
    tab.type("How many there are", "5")
    tab.click("Add")
    expect tab.is_visible("The cupboard already has a treat with that name.")
    expect joined("ann").open_tab("/cupboard").texts(css("td"))[..2] == ["Fudge", "1,200 boxes"]
  })
}

test "the crew sees each count, and who made it" with test_tabs {
  play(() => {
    keeper = signed_in("admin")
    address = "/cupboard/{add_treat(keeper, "Fudge", 90)}"
    tab = keeper.open_tab(address)
    tab.click("Count the shelf")
    tab.type("How many there are", "84")
    tab.type("Note for the crew", "A box froze.")
    tab.click("Save count")

    ann = joined("ann").open_tab(address)
    expect ann.texts(css(".stats dd"))[0] == "84 bars"
    counts = ann.texts(css(".counts li"))
    expect counts.size == 2 and counts[1].starts_with("Began with 90 bars")
    expect counts[0].starts_with("Found 84 bars, and expected 90")
    expect ann.texts(css(".counts small"))[..2] == ["A box froze.", "Admin, Mar 1, 2027"]
    expect not ann.is_visible("Count the shelf")
  })
}

test "a count is refused if the shelf has changed since it began" {
  play(() => {
    keeper = signed_in("admin")
    fudge = add_treat(keeper, "Fudge", 90)
    late = counting(keeper, fudge, 70)
    count_shelf(keeper, fudge, 80)
    expect keeper.send(late) fails e and e.code == "changed_elsewhere"
    expect on_shelf(keeper, fudge) == 80
  })
}

test "a count of bars isn't saved as one of boxes" with test_tabs {
  play(() => {
    keeper = signed_in("admin")
    fudge = add_treat(keeper, "Fudge", 90)
    tab = keeper.open_tab("/cupboard/{fudge}")
    tab.click("Count the shelf")
    tab.type("How many there are", "1080")
    edit_treat(keeper, fudge, it => { it.unit = :box })
    wait(5s)
    tab.click("Save count")
    expect on_shelf(keeper, fudge) == 90
  })
}

test "a storekeeper renames a treat, and then removes it" with test_tabs {
  play(() => {
    keeper = signed_in("admin")
    tab = keeper.open_tab("/cupboard/{add_treat(keeper, "Fugde", 90)}")
    tab.click("Edit")
    tab.type("Name", "Fudge")
    tab.click("Save")
    expect tab.texts(css("h1")) == ["Fudge"]
    tab.click("Remove")
    tab.click("Remove it")
    expect tab.is_visible("No treats have been entered yet.")
  })
}

test "a treat that hasn't been shared can change its unit, but not take another's name" {
  play(() => {
    keeper = signed_in("admin")
    (id, _) = (add_treat(keeper, "Fudge", 90), add_treat(keeper, "Mocha", 90))
    (fudge, in_boxes) = (Details { name: "Fudge" }, Details { name: "Fudge", unit: :box })
    expect keeper.send(Server.stock.describe(id, Edit.of(fudge, Details {
      name: "mocha ",
    }))) fails e and e.message == "The cupboard already has a treat with that name."

    expect keeper.send(Server.stock.describe(id, Edit.of(fudge, in_boxes))) == in_boxes
  })
}

test "the address of a removed treat says so, and leads back" with test_tabs {
  play(() => {
    Station { keeper, ann, .. } = stocked_station()
    toffee = add_treat(keeper, "Toffee", 30)
    keeper.send(Server.stock.remove(toffee, Seen.of(Details { name: "Toffee" })))

    tab = ann.open_tab("/cupboard/{toffee}")
    expect tab.is_visible("That treat isn't in the cupboard.")
    expect tab.attribute(css("a", text: "Back to the treats"), "href") == "/"
  })
}
