// Scenes about the weeks ahead: the crew's pace, how long a treat lasts, and its chart. What turns
// or a take-out do to a forecast is tested with those features' screens.
import test_tabs { BrowserTab, css, in_row }
import server/scenarios { TestClient }
import ../share/forecast { Outlook, Pace }
import ./main { play, play_in_zone }
import ./station {
  Station, add_treat, count_shelf, hand_out_all, lines_of, listing, move_flight, open_next_week,
  open_station, open_week, order_treat, signed_in, stocked_station, taking_out, wait_days,
}
import ./weeks

with scenarios, test_tabs

// Everyone orders their whole allowance of fudge, and is handed it.
fn take_all_fudge(station: Station) {
  for member in [copy station.keeper, copy station.ann, copy station.bo] {
    order_treat(member, station.fudge, lines_of(member)[0].allowance)
  }

  hand_out_all(station.keeper)
}

fn expect_forecast(member: TestClient, treat_id: Str, sentence: Str) {
  tab = member.open_tab("/cupboard")
  expect tab.texts(in_row(listing(member, treat_id).details.name, css(".runway"))) == [sentence]
  tab.visit("/cupboard/{treat_id}")
  expect tab.is_visible(sentence)
}

// `left_at_pace` is none if the chart and its figures should leave out the crew's pace.
fn expect_pace(member: TestClient, treat_id: Str, left_at_pace: Str?) {
  tab = member.open_tab("/cupboard/{treat_id}")
  tab.click("The forecast in figures")
  if left_at_pace is some(left) {
    expect tab.is_visible("At the crew's pace: {left} left over")
    expect tab.count(css("polyline.paced, g.paced")) == 2
    expect tab.texts(css("details th")).has("At the crew's pace")
  } else {
    expect tab.count(css(".paced")) == 0 and not tab.screen().contains("crew's pace")
  }
}

// ## Where a forecast starts

test "a forecast leaves out the week's allowances until that week is over" {
  play(() => {
    Station { ann, fudge, .. } = open_station()
    order_treat(ann, fudge, 2)
    during = listing(ann, fudge).outlook
    expect during.stock == 91 and during.weeks_left == 9 and during.recent is none

    wait_days(9)
    recent = Pace { ordered: 2, allowed: 9, weeks: 1 }
    expect listing(ann, fudge).outlook == Outlook { ..during, stock: 98, recent }
  })
}

test "a forecast doesn't count the open week again if the clock is set back before it" {
  play(() => {
    Station { keeper, ann, fudge, .. } = open_station()
    open_next_week(keeper)
    on_monday = listing(ann, fudge).outlook
    scenarios.move_clock(each(-10h, -240h))
    expect listing(ann, fudge).outlook == on_monday
    expect "{keeper.send(Server.weeks.plan()).opens_on}" == "2027-03-15"
  })
}

// ## The crew's pace

test "the crew's pace comes from the last four finished weeks" {
  play(() => {
    fudge = open_station().fudge
    for quantity in [3, 1, 0, 2, 2] {
      order_treat(signed_in("ann"), fudge, quantity)
      open_next_week(signed_in("admin"))
    }

    order_treat(signed_in("ann"), fudge, 3)
    expect listing(signed_in("bo"), fudge).outlook.recent
      == Pace { ordered: 5, allowed: 48, weeks: 4 }
  })
}

// The scene starts at 23:00 on Monday by the station's clock, while it's still morning in UTC.
test "a week joins the pace at the station's midnight, and still takes orders" {
  play_in_zone("LINT-14", () => {
    Station { ann, bo, fudge, .. } = open_station()
    order_treat(ann, fudge, 2)
    wait_days(6)
    expect listing(ann, fudge).outlook.recent is none
    scenarios.wait(1h)
    expect listing(ann, fudge).outlook.recent == Pace { ordered: 2, allowed: 9, weeks: 1 }
    order_treat(bo, fudge, 3)
    expect listing(ann, fudge).outlook.recent == Pace { ordered: 5, allowed: 9, weeks: 1 }
  })
}

test "a week with no allowance doesn't count toward the pace" {
  play(() => {
    keeper = stocked_station().keeper
    toffee = add_treat(keeper, "Toffee", 27)
    open_week(keeper)
    open_next_week(keeper)
    expect listing(keeper, toffee).share?.each == 1
      and listing(keeper, toffee).outlook.recent is none
  })
}

// On March 15 there are 91 bars for eight weeks, and the pace is 9 in two weeks. Week 3 takes 9.
test "the open week counts toward the pace once its Sunday has passed" {
  set_time_limit(2m)
  play(() => {
    station = open_station()
    Station { keeper, ann, fudge, .. } = station
    open_next_week(keeper)
    take_all_fudge(station)
    wait_days(6)
    expect_forecast(ann, fudge, "Nobody ordered it last week")

    wait_days(1)
    expect_forecast(ann, fudge, "Lasts until Aug 2, 2027, with 12 weeks to spare")
    expect_pace(ann, fudge, "55 bars")

    open_week(keeper)
    expect_forecast(ann, fudge, "Lasts until Jul 26, 2027, with 11 weeks to spare")
  })
}

// ## How long a treat lasts

// From March 8 there are nine weeks, and the crew has no pace yet. Seven bars of toffee make two
// rounds. The bars' scale is 22 weeks.
test "the cupboard shows how long each treat lasts, and what a late flight would do" {
  play(() => {
    Station { keeper, ann, .. } = open_station()
    _ = add_treat(keeper, "Toffee", 7)
    tab = ann.open_tab("/cupboard")
    expect tab.texts(css("td")) == [
      "Fudge",
      "100 bars",
      "3 each",
      "3 each",
      "Lasts just until the flight",
      "Mocha",
      "95 bars",
      "4 each",
      "4 each",
      "Lasts just until the flight",
      "Toffee",
      "7 bars",
      "–",
      "0",
      "Saved until Apr 26, 2027, then one a week",
    ]
    expect tab.attribute(css("tr:first-child .bar"), "style") == "width: 40%;"
    expect tab.attribute(css("tr:first-child .flight"), "style") == "left: 40%;"
    expect tab.attribute(css(".bar.saved"), "style") == "width: 31%;"

    tab.type("Weeks late", "2")
    expect tab.is_visible("2 weeks late, on May 24")
    expect tab.texts(css("td"))[2..4] == ["3 each", "2 each"]
    expect tab.attribute(css("tr:first-child .flight"), "style") == "left: 50%;"
  })
}

test "a treat whose allowances are all taken lasts just until the flight, even a late one" {
  set_time_limit(2m)
  play(() => {
    station = stocked_station()
    Station { keeper, ann, fudge, .. } = station
    count_shelf(keeper, fudge, 50)
    for _ in 0..each(0, 1, 4) {
      open_next_week(keeper)
      take_all_fudge(station)
    }

    expect_forecast(ann, fudge, "Lasts just until the flight")
    expect_pace(ann, fudge, none)
    tab = ann.open_tab("/cupboard/{fudge}")
    expect tab.is_visible("If every allowance is taken: 2 bars left over")

    tab.visit("/cupboard")
    for weeks_late in ["0", "2"] {
      tab.type("Weeks late", weeks_late)
      expect tab.texts(in_row("Fudge", css(".runway"))) == ["Lasts just until the flight"]
      expect tab.attribute(css("tr:first-child .bar"), "style")?.strip_prefix("width")
        == tab.attribute(css("tr:first-child .flight"), "style")?.strip_prefix("left")
    }
  })
}

// Two people may have 4 bars of mocha each. From March 15 there are 81 for eight weeks.
test "there are weeks to spare if the crew ordered three quarters, and none if it ordered more" {
  set_time_limit(2m)
  play(() => {
    Station { keeper, ann, mocha, .. } = open_station()
    anns_order = each(3, 4)
    order_treat(keeper, mocha, 3)
    order_treat(ann, mocha, anns_order)
    hand_out_all(keeper)
    open_next_week(keeper)
    if anns_order == 3 {
      expect_forecast(ann, mocha, "Lasts until Jun 14, 2027, with 5 weeks to spare")
      expect_pace(ann, mocha, "33 bars")
    } else {
      expect_forecast(ann, mocha, "Lasts just until the flight")
      expect_pace(ann, mocha, none)
    }
  })
}

// The bars' scale is 21 weeks, and eight are left. The mocha's would last for 13.
test "a bar with weeks to spare goes past the flight" {
  play(() => {
    Station { keeper, ann, mocha, .. } = open_station()
    for member in [copy keeper, copy ann] { order_treat(member, mocha, 3) }
    open_next_week(keeper)
    tab = ann.open_tab("/cupboard")
    expect tab.attribute(css("tr:last-child .bar"), "style") == "width: 61%;"
    expect tab.attribute(css("tr:last-child .flight"), "style") == "left: 38%;"
    tab.type("Weeks late", "4")
    expect tab.is_visible("Lasts until Jun 14, 2027, with 1 week to spare")
  })
}

// From March 15 there are eight weeks, and the pace is 2 a week. Week 2 takes 9 of what's counted.
test "a forecast gives a date for up to 26 weeks to spare, and no more" {
  play(() => {
    Station { keeper, ann, fudge, .. } = open_station()
    order_treat(ann, fudge, 2)
    hand_out_all(keeper)
    open_next_week(keeper)
    count_shelf(keeper, fudge, 78)
    expect_forecast(ann, fudge, "Lasts until Nov 8, 2027, with 26 weeks to spare")
    expect_pace(ann, fudge, "53 bars")

    count_shelf(keeper, fudge, 79)
    expect_forecast(ann, fudge, "Lasts long after the flight")
    expect_pace(ann, fudge, "54 bars")
  })
}

test "the cupboard warns when the crew's pace wouldn't reach the flight" {
  play(() => {
    Station { keeper, ann, bo, fudge, .. } = open_station()
    for member in [copy keeper, copy ann, bo] { order_treat(member, fudge, 3) }
    open_next_week(keeper)

    // 82 bars will be left on March 15, which is nine weeks' worth.
    tab = ann.open_tab("/cupboard")
    tab.type("Weeks late", "1")
    expect tab.texts(css(".runway"))
      == ["Lasts just until the flight", "Nobody ordered it last week"]
    tab.type("Weeks late", "2")
    expect tab.is_visible("Would run out May 17, 2027, so allowances will slow it")
  })
}

test "a treat that would run out keeps the crew's pace, though its allowances were all taken" {
  play(() => {
    station = open_station()
    Station { keeper, ann, fudge, .. } = station
    take_all_fudge(station)
    open_next_week(keeper)
    expect_forecast(ann, fudge, "Lasts just until the flight")

    keeper.send(taking_out(fudge, 28))
    expect_forecast(ann, fudge, "Would run out Apr 26, 2027, so allowances will slow it")
    expect_pace(ann, fudge, "0 bars")
  })
}

// From March 15 there are 33 weeks. 109 bars of ginger at 2 a week last for 54, and seven of toffee
// make two rounds.
test "a forecast's date has its year, in the cupboard and on a treat's page" {
  play(() => {
    Station { keeper, ann, .. } = stocked_station()
    move_flight(keeper, "2027-11-01")
    (ginger, toffee) = (add_treat(keeper, "Ginger", 114), add_treat(keeper, "Toffee", 7))
    open_week(keeper)
    for member in [copy keeper, copy ann] { order_treat(member, ginger, 1) }
    open_next_week(keeper)
    expect_forecast(ann, ginger, "Lasts until Mar 27, 2028, with 21 weeks to spare")
    expect_forecast(ann, toffee, "Saved until Oct 18, 2027, then one a week")
  })
}

// 82 bars will be left on March 15, which is nine weeks' worth at the crew's pace.
test "the date on which a treat would run out has its year" {
  play(() => {
    Station { keeper, ann, bo, fudge, .. } = open_station()
    for member in [copy keeper, copy ann, bo] { order_treat(member, fudge, 3) }
    open_next_week(keeper)
    move_flight(keeper, "2027-05-24")
    expect_forecast(ann, fudge, "Would run out May 17, 2027, so allowances will slow it")
  })
}

// ## The chart

// Week 2 divides 95 bars among three weeks and three people, which leaves 65 for the last two. The
// chart runs for the 25 days from March 1, and up to 100 bars.
test "a treat's page shows its figures, its weeks and its chart" {
  play(() => {
    Station { keeper, ann, bo, fudge, .. } = open_station()
    order_treat(ann, fudge, 3)
    order_treat(bo, fudge, 2)
    move_flight(keeper, "2027-03-26")
    wait_days(8)
    open_week(keeper)
    order_treat(bo, fudge, 7)

    tab = ann.open_tab("/cupboard/{fudge}")
    expect tab.texts(css(".stats dd")) == ["100 bars", "12 bars", "10 bars each", "3 people"]
    expect tab.texts(css("td"))[..6] == ["Week 2, Mar 8", "95", "3", "3", "10", "7 of 30"]
    expect tab.texts(css("td"))[6..] == ["Week 1, Mar 1", "100", "10", "3", "3", "5 of 9"]

    expect tab.attribute(css("polyline.past"), "points") == "0.0,0.0 28.0,5.0 56.0,35.0"
    expect tab.attribute(css("polyline.paced"), "points") == "56.0,35.0 84.0,40.0 100.0,45.0"
    expect tab.attribute(css("polyline.full"), "points") == "56.0,35.0 84.0,65.0 100.0,98.0"
    expect tab.attribute(css(".full circle:last-child"), "data-tip") == "Mar 26: 2 bars"
    expect tab.texts(css(".level")) == ["0", "20", "40", "60", "80", "100"]
    expect tab.texts(css(".date")) == ["Mar 1", "Mar 8", "Mar 15", "Mar 22"]
    expect tab.is_visible("At the crew's pace: 55 bars left over")
    expect tab.is_visible("If every allowance is taken: 2 bars left over")
  })
}

// This is the chart above.
test "someone with only a keyboard can read the chart's forecast" {
  play(() => {
    Station { keeper, ann, bo, fudge, .. } = open_station()
    order_treat(ann, fudge, 3)
    order_treat(bo, fudge, 2)
    move_flight(keeper, "2027-03-26")
    wait_days(8)
    open_week(keeper)

    tab = ann.open_tab("/cupboard/{fudge}")
    tab.press_in("The forecast in figures", "enter")
    expect tab.texts(css("details td"))
      == ["Mar 15", "65", "65", "Mar 22", "60", "35", "Mar 26", "55", "2"]
  })
}

test "whatever a treat's page says in a tooltip is in a table too" {
  set_time_limit(2m)
  play(() => {
    Station { keeper, ann, fudge, .. } = stocked_station()
    move_flight(keeper, each("2027-03-10", "2027-04-05", "2027-11-03"))
    for _ in 0..each(0..3) {
      open_week(keeper)
      order_treat(ann, fudge, min(1, listing(ann, fudge).share?.each else 0))
      wait_days(7)
    }

    tab = ann.open_tab("/cupboard/{fudge}")
    for summary in tab.texts(css("summary")) { tab.press_in(summary, "enter") }
    var cells = tab.texts(css("td"))
    if tab.is_visible("Next page") {
      tab.press_in("Next page", "enter")
      cells += tab.texts(css("td"))
    }

    tips = chart_tips(tab)
    expect tips.size == tab.count(css("[data-tip]"))
    expect tips.filter(tip => not is_in_a_row(tip, cells)) == []
  })
}

fn chart_tips(tab: BrowserTab) -> List<Text> {
  ["past", "paced", "full"].flat_map(line => {
    List.filled_by(tab.count(css("g.{line} circle")), i => {
      tab.attribute(css("g.{line} circle:nth-child({i + 1})"), "data-tip")
        else panic("it has a tip")
    })
  })
}

// A tip such as "Mar 8: 95 bars" needs a cell with its date, and its number in one of the next two.
fn is_in_a_row(tip: Str, cells: [Text]) -> Bool {
  (date, some(amount)) = tip.cut_text(": ") else return false
  row = cells.find_where(cell => cell.ends_with(date)) else return false
  cells[row + 1..min(row + 3, cells.size)].has(amount.cut(' ').0)
}

test "a treat's page still makes sense once the flight is overdue" {
  play(() => {
    Station { keeper, ann, fudge, .. } = open_station()
    move_flight(keeper, "2027-03-03")
    wait_days(20)
    tab = ann.open_tab("/cupboard/{fudge}")
    expect tab.is_visible("No weeks to divide it among")
    expect tab.attribute(css("polyline.past"), "points") == "0.0,0.0 100.0,0.0"
    expect tab.attribute(css("line.flight"), each("x1", "x2")) == "14.3%"
  })
}
