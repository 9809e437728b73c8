// What the cupboard and a treat's page forecast from the crew's pace.
import test_tabs { css, in_row }
import server/scenarios { TestClient }
import ./cupboard { expect_forecast }
import ./main { play }
import ./station {
  Station, count_shelf, hand_out_all, lines_of, open_next_week, open_station, open_week,
  order_treat, stocked_station, taking_out, wait_days,
}

with scenarios, test_tabs

// Everyone orders their whole allowance of fudge, and is handed it.
fn take_all_fudge(station: Station) {
  for member in [copy station.keeper, copy station.ann, copy station.bo] {
    order_treat(member, station.fudge, lines_of(member)[0].allowance)
  }

  hand_out_all(station.keeper)
}

// `left_at_pace` is none if the chart and its figures should leave out the crew's pace.
fn expect_pace(member: TestClient, treat_id: Str, left_at_pace: Str?) {
  tab = member.open_tab("/cupboard/{treat_id}")
  tab.click("The forecast in figures")
  if left_at_pace is some(left) {
    expect tab.is_visible("At the crew's pace: {left} left over")
    expect tab.count(css("polyline.paced, g.paced")) == 2
    expect tab.texts(css("details th")).has("At the crew's pace")
  } else {
    expect tab.count(css(".paced")) == 0 and not tab.screen().contains("crew's pace")
  }
}

test "a treat whose allowances are all taken lasts just until the flight, even a late one" {
  set_time_limit(2m)
  play(() => {
    station = stocked_station()
    Station { keeper, ann, fudge, .. } = station
    count_shelf(keeper, fudge, 50)
    for _ in 0..each(0, 1, 4) {
      open_next_week(keeper)
      take_all_fudge(station)
    }

    expect_forecast(ann, fudge, "Lasts just until the flight")
    expect_pace(ann, fudge, none)
    tab = ann.open_tab("/cupboard/{fudge}")
    expect tab.is_visible("If every allowance is taken: 2 bars left over")

    tab.visit("/cupboard")
    for weeks_late in ["0", "2"] {
      tab.type("Weeks late", weeks_late)
      expect tab.texts(in_row("Fudge", css(".runway"))) == ["Lasts just until the flight"]
      expect tab.attribute(css("tr:first-child .bar"), "style")?.strip_prefix("width")
        == tab.attribute(css("tr:first-child .flight"), "style")?.strip_prefix("left")
    }
  })
}

// Two people may have 4 bars of mocha each. From March 15 there are 81 for eight weeks.
test "there are weeks to spare if the crew ordered three quarters, and none if it ordered more" {
  set_time_limit(2m)
  play(() => {
    Station { keeper, ann, mocha, .. } = open_station()
    anns_order = each(3, 4)
    order_treat(keeper, mocha, 3)
    order_treat(ann, mocha, anns_order)
    hand_out_all(keeper)
    open_next_week(keeper)
    if anns_order == 3 {
      expect_forecast(ann, mocha, "Lasts until Jun 14, 2027, with 5 weeks to spare")
      expect_pace(ann, mocha, "33 bars")
    } else {
      expect_forecast(ann, mocha, "Lasts just until the flight")
      expect_pace(ann, mocha, none)
    }
  })
}

// The bars' scale is 21 weeks, and eight are left. The mocha's would last for 13.
test "a bar with weeks to spare goes past the flight" {
  play(() => {
    Station { keeper, ann, mocha, .. } = open_station()
    for member in [copy keeper, copy ann] { order_treat(member, mocha, 3) }
    open_next_week(keeper)
    tab = ann.open_tab("/cupboard")
    expect tab.attribute(css("tr:last-child .bar"), "style") == "width: 61%;"
    expect tab.attribute(css("tr:last-child .flight"), "style") == "left: 38%;"
    tab.type("Weeks late", "4")
    expect tab.is_visible("Lasts until Jun 14, 2027, with 1 week to spare")
  })
}

test "a treat that would run out keeps the crew's pace, though its allowances were all taken" {
  play(() => {
    station = open_station()
    Station { keeper, ann, fudge, .. } = station
    take_all_fudge(station)
    open_next_week(keeper)
    expect_forecast(ann, fudge, "Lasts just until the flight")

    keeper.send(taking_out(fudge, 28))
    expect_forecast(ann, fudge, "Would run out Apr 26, 2027, so allowances will slow it")
    expect_pace(ann, fudge, "0 bars")
  })
}

// On March 15 there are 91 bars for eight weeks, and the pace is 9 in two weeks. Week 3 takes 9.
test "the open week counts toward the pace once its Sunday has passed" {
  set_time_limit(2m)
  play(() => {
    station = open_station()
    Station { keeper, ann, fudge, .. } = station
    open_next_week(keeper)
    take_all_fudge(station)
    wait_days(6)
    expect_forecast(ann, fudge, "Nobody ordered it last week")

    wait_days(1)
    expect_forecast(ann, fudge, "Lasts until Aug 2, 2027, with 12 weeks to spare")
    expect_pace(ann, fudge, "55 bars")

    open_week(keeper)
    expect_forecast(ann, fudge, "Lasts until Jul 26, 2027, with 11 weeks to spare")
  })
}

// From March 15 there are eight weeks, and the pace is 2 a week. Week 2 takes 9 of what's counted.
test "a forecast gives a date for up to 26 weeks to spare, and no more" {
  play(() => {
    Station { keeper, ann, fudge, .. } = open_station()
    order_treat(ann, fudge, 2)
    hand_out_all(keeper)
    open_next_week(keeper)
    count_shelf(keeper, fudge, 78)
    expect_forecast(ann, fudge, "Lasts until Nov 8, 2027, with 26 weeks to spare")
    expect_pace(ann, fudge, "53 bars")

    count_shelf(keeper, fudge, 79)
    expect_forecast(ann, fudge, "Lasts long after the flight")
    expect_pace(ann, fudge, "54 bars")
  })
}
