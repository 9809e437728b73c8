// What the screens say about take-outs.
import test_tabs { BrowserTab, css, in_row }
import server/scenarios { TestClient, wait }
import ./main { play }
import ./station {
  Station, add_treat, allowances, count_shelf, hand_out_all, joined, listing, on_shelf,
  open_next_week, open_station, open_week, order_treat, restart, shown, stocked_station, taking_out,
  wait_days,
}

with scenarios, test_tabs

fn fill_in(tab: BrowserTab, quantity: Str, reason: Str) {
  tab.click("Take some out")
  tab.type("How many", quantity)
  tab.type("What for", reason)
}

fn take_out(keeper: TestClient, id: Str, quantity: Str, reason: Str = "Cake") {
  tab = keeper.open_tab("/cupboard/{id}")
  fill_in(tab, quantity, reason)
  tab.click("Take out")
  expect not tab.is_visible("What for")
  tab.close()
}

// Each line of the list of counts, followed by any note.
fn counts(member: TestClient, id: Str) -> List<Text> {
  shown(member, "/cupboard/{id}", ".counts li > div")
}

test "the crew sees a take-out, and week 1 divides what's left" {
  play(() => {
    Station { keeper, ann, fudge, .. } = stocked_station()
    take_out(keeper, fudge, "20", reason: "Midwinter dinner")
    expect shown(ann, "/cupboard/{fudge}", ".stats dd")[0] == "80 bars"
    expect counts(ann, fudge) == ["Took out 20 bars Midwinter dinner", "Began with 100 bars"]
    expect shown(ann, "/cupboard/{fudge}", ".counts small")
      == ["Midwinter dinner", "Admin, Mar 1, 2027", "Admin, Mar 1, 2027"]

    open_week(keeper)
    expect allowances(ann) == ["2 Fudge", "4 Mocha"]
  })
}

test "a take-out is nobody's order" {
  play(() => {
    Station { keeper, ann, fudge, .. } = open_station()
    order_treat(ann, fudge, 3)
    hand_out_all(keeper)
    orders = order_screens(keeper, ann)
    take_out(keeper, fudge, "1")
    take_out(keeper, fudge, "29")
    expect counts(ann, fudge)
      == ["Took out 29 bars Cake", "Took out 1 bar Cake", "Began with 100 bars"]
    expect on_shelf(ann, fudge) == 67 and shown(ann, "/cupboard/{fudge}", "td").has("3 of 9")
    expect order_screens(keeper, ann) == orders

    open_next_week(keeper)
    expect allowances(ann)[0] == "2 Fudge"
    expect listing(ann, fudge).outlook.recent?.ordered == 3
  })
}

fn order_screens(keeper: TestClient, member: TestClient) -> List<Text> {
  [keeper.open_tab("/counter"), keeper.open_tab("/orders"), member.open_tab("/orders")].map(tab => {
    screen = tab.screen()
    tab.close()
    screen
  })
}

// After the take-out, 54 bars will be left on March 15, for eight weeks.
test "the forecast and the chart go on from what's left, and this week's allowance stays" {
  play(() => {
    Station { keeper, ann, bo, fudge, .. } = open_station()
    for member in [copy keeper, copy ann, bo] { order_treat(member, fudge, 3) }
    hand_out_all(keeper)
    open_next_week(keeper)
    tab = ann.open_tab("/cupboard")
    expect tab.texts(in_row("Fudge", css("td")))[1..]
      == ["91 bars", "3 each", "3 each", "Lasts just until the flight"]

    take_out(keeper, fudge, "28")
    wait(5s)
    expect tab.texts(in_row("Fudge", css("td")))[1..]
      == ["63 bars", "3 each", "2 each", "Would run out Apr 26, 2027, so allowances will slow it"]

    tab.visit("/cupboard/{fudge}")
    expect tab.texts(css(".stats dd")) == ["63 bars", "0 bars", "3 bars each", "3 people"]
    expect tab.attribute(css("g.past circle:last-child"), "data-tip") == "Mar 15: 54 bars"
    tab.click("The forecast in figures")
    expect tab.texts(css("details td"))[..6] == ["Mar 15", "54", "54", "Mar 22", "45", "48"]
  })
}

test "a refused take-out says why, and changes nothing" {
  set_time_limit(2m)
  play(() => {
    Station { keeper, ann, fudge, .. } = stocked_station()
    (bad_number, bad_reason) =
      ("Enter a whole number of at least 1.", "Say what it's for, in up to 200 characters.")
    (quantity, reason, message) = each(
      ("0", "Cake", bad_number),
      ("-1", "Cake", bad_number),
      ("1.5", "Cake", "Enter a whole number."),
      ("101", "Cake", "The shelf only has 100 bars."),
      ("5", "", bad_reason),
      ("5", "   ", bad_reason),
      ("5", "\u{A0}\u{3000}", bad_reason),
      ("5", "x".repeat(201), bad_reason),
    )

    tab = keeper.open_tab("/cupboard/{fudge}")
    fill_in(tab, quantity, reason)
    tab.click("Take out")
    expect tab.is_visible(message)
    expect on_shelf(ann, fudge) == 100 and counts(ann, fudge) == ["Began with 100 bars"]
  })
}

test "a crew member has no button for taking treats out" {
  play(() => {
    Station { ann, fudge, .. } = stocked_station()
    expect not ann.open_tab("/cupboard/{fudge}").is_visible("Take some out")
  })
}

test "a reason can have 1 to 200 characters, however many bytes they take" {
  play(() => {
    Station { keeper, ann, fudge, .. } = stocked_station()
    reason: Text = each("x", "🎂".repeat(200))
    take_out(keeper, fudge, "5", reason: reason)
    expect shown(ann, "/cupboard/{fudge}", ".counts small")[0] == reason
  })
}

test "a take-out that's sent twice is saved once, and stops a count that began before it" {
  set_time_limit(2m)
  play(() => {
    Station { keeper, ann, fudge, .. } = stocked_station()
    counting = keeper.open_tab("/cupboard/{fudge}")
    counting.click("Count the shelf")
    counting.type("How many there are", "100")

    tab = keeper.open_tab("/cupboard/{fudge}")
    fill_in(tab, "10", "Cake")
    tab.set_network(each(:lost_reply(1), :lost_request(1), :repeat(5s)))
    tab.click("Take out")
    if each(false, true) { restart() }
    wait(45s)
    expect not tab.is_visible("What for")
    counting.click("Save count")
    expect counting.is_visible("How many there are")

    restart()
    expect on_shelf(ann, fudge) == 90
    expect counts(ann, fudge) == ["Took out 10 bars Cake", "Began with 100 bars"]
  })
}

test "the same take-out can be made twice on purpose, and the form starts empty each time" {
  play(() => {
    Station { keeper, ann, fudge, .. } = stocked_station()
    tab = keeper.open_tab("/cupboard/{fudge}")
    for _ in 0..2 {
      fill_in(tab, "10", "Cake")
      tab.click("Take out")
    }

    tab.click("Take some out")
    expect tab.value("How many") == "" and tab.value("What for") == ""
    expect on_shelf(ann, fudge) == 80
  })
}

test "a count puts a mistaken take-out right, and both stay listed" {
  play(() => {
    Station { keeper, ann, fudge, .. } = stocked_station()
    take_out(keeper, fudge, "100")
    expect shown(ann, "/cupboard/{fudge}", ".stats dd")[0] == "0 bars"
    count_shelf(keeper, fudge, 100)
    expect counts(ann, fudge)
      == ["Found 100 bars, and expected 0", "Took out 100 bars Cake", "Began with 100 bars"]
  })
}

test "the list has who did what in the order that it was saved, even if the clock was set back" {
  play(() => {
    Station { keeper, ann, fudge, mocha, .. } = stocked_station()
    kim = joined("Kim", role: :storekeeper)
    wait_days(3)
    count_shelf(keeper, fudge, 90)
    scenarios.move_clock(-24h)
    restart()
    kim.send(taking_out(fudge, 10))
    kim.send(taking_out(mocha, 7))
    count_shelf(keeper, fudge, 79)
    expect shown(ann, "/cupboard/{fudge}", ".counts li") == [
      "Found 79 bars, and expected 80 Admin, Mar 3, 2027",
      "Took out 10 bars A party Kim, Mar 3, 2027",
      "Found 90 bars, and expected 100 Admin, Mar 4, 2027",
      "Began with 100 bars Admin, Mar 1, 2027",
    ]
  })
}

test "a week doesn't open from a plan whose turns a take-out has changed" {
  play(() => {
    Station { keeper, ann, .. } = stocked_station()
    toffee = add_treat(keeper, "Toffee", 25, by_turns: true)
    tab = keeper.open_tab("/weeks")
    expect tab.texts(in_row("Toffee", css("strong"))) == ["2 turns"]
    tab.click("Open week 1")
    take_out(keeper, toffee, "6")
    tab.click("Open it")
    expect allowances(ann) == []

    tab.reload()
    tab.click("Open week 1")
    tab.click("Open it")
    expect ann.open_tab("/cupboard").texts(in_row("Toffee", css("td")))[2] == "1 turn"
    expect shown(ann, "/cupboard/{toffee}", ".stats dd")[2] == "1 turn"
  })
}
