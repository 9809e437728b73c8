// The reason that an order wasn't saved has to be seen. That needs a real layout, so these run in
// Chromium.
import test_tabs { BrowserTab, css }
import server/scenarios { wait }
import ./main { play }
import ./station {
  Station, add_treat, hand_out_all, open_station, open_week, order_treat, stocked_station,
}

with scenarios, test_tabs

const more_treats: List<Text> = ["Halva", "Licorice", "Nougat", "Praline", "Toffee"]

fn well_stocked_station() -> Station {
  station = stocked_station()
  for name in more_treats { _ = add_treat(station.keeper, name, 95) }
  open_week(station.keeper)
  station
}

// These and the basket stay where they are while the rest of the page scrolls under them.
const fixed_parts = ".shell > header, nav, #notices > *"

fn expect_in_view(tab: BrowserTab, reason: Str, height: Int) {
  wait(100ms)
  box = tab.bounding_box(css(".form-error, .field-error", text: reason))
  expect 0.0 <= box.y and box.y + box.height <= F64(height)
  is_in_basket = tab.count(css(".basket *", text: reason)) > 0
  parts = if is_in_basket { fixed_parts } else { "{fixed_parts}, .basket" }
  expect tab.bounding_boxes(css(parts)).filter(it => it.overlaps(box)) == []
}

fn scroll_to_top(tab: BrowserTab) { tab.scroll_by(css(".basket"), 0.0, -10000.0) }

// The scroll margins are worked out from --phone-header and --phone-nav, at 16 pixels to the rem.
test "a phone's bars are as high as style.css says" {
  set_time_limit(2m)
  play(() => {
    tab = open_station().bo.open_tab("/")
    tab.resize(390, 664)
    expect tab.bounding_box(css(".shell > header")).height == 3.25 * 16.0
    expect tab.bounding_box(css("nav")).height == 3.5 * 16.0
  })
}

test "someone sees why too much, or a blank, wasn't saved" {
  set_time_limit(5m)
  (width, height) = each((390, 844), (390, 664), (1280, 720))
  play(() => {
    tab = well_stocked_station().bo.open_tab("/")
    tab.resize(width, height)
    tab.type("How much Fudge", "4")
    tab.click("Save order")
    expect_in_view(tab, "Your allowance of Fudge is 3 bars.", height)
    expect tab.value("How much Fudge") == "4"

    tab.type("How much Fudge", "1")
    tab.type("How much Toffee", "")
    scroll_to_top(tab)
    tab.click("Save order")
    expect_in_view(tab, "This is required.", height)
    expect tab.value("How much Fudge") == "1" and tab.value("How much Toffee") == ""
  })
}

test "someone sees why they can't order less than they've been handed" {
  set_time_limit(2m)
  play(() => {
    Station { keeper, bo, fudge, .. } = open_station()
    order_treat(bo, fudge, 3)
    hand_out_all(keeper)
    tab = bo.open_tab("/")
    tab.resize(390, 664)
    tab.type("How much Fudge", "1")
    tab.click("Save order")
    expect_in_view(tab, "You've already been handed 3 bars of Fudge.", 664)
    expect tab.value("How much Fudge") == "1"
  })
}

// A small phone has the tallest messages, and one that's on its side has the least room.
fn each_screen() -> (Int, Int) { each((320, 568), (390, 664), (740, 360), (1280, 720)) }

test "a refusal comes into view at each press, wherever the form has been scrolled to" {
  set_time_limit(10m)
  ((width, height), is_by_enter) = (each_screen(), each(false, true))
  play(() => {
    tab = well_stocked_station().bo.open_tab("/")
    tab.resize(width, height)
    field = "How much Nougat"
    refusals: List<(Text, Text)> = [
      ("4", "Your allowance of Nougat is 3 bars."),
      ("", "This is required."),
      ("-1", "Enter a whole number from 0 to 1,000,000."),
    ]

    for (typed, reason) in refusals {
      tab.type(field, typed)

      // The field goes from above the window to below it, past the header, the basket and the bar.
      for top in [-100, 20, height - 230, height - 190, height - 120, height - 40, height + 100] {
        tab.scroll_by(css(".basket"), 0.0, tab.bounding_box(field).y - F64(top))
        wait(1s)
        if is_by_enter { tab.press("enter") } else { tab.click("Save order") }
        expect_in_view(tab, reason, height)
        expect tab.value(field) == typed
      }
    }
  })
}

test "an order that's stopped by an outage or by another device says why, in view" {
  set_time_limit(5m)
  (width, height) = each_screen()
  play(() => {
    Station { bo, fudge, .. } = well_stocked_station()
    tab = bo.open_tab("/")
    tab.resize(width, height)
    tab.type("How much Fudge", "1")
    tab.set_network(:offline)
    tab.click("Save order")
    wait(45s)
    expect_in_view(tab, "The server can't be reached. Please try again.", height)

    tab.set_network(:ok)
    order_treat(bo, fudge, 2)
    wait(45s)
    scroll_to_top(tab)
    tab.click("Save order")
    expect_in_view(
      tab,
      "That wasn't saved, because this has changed since you opened it. Please check it and try again.",
      height,
    )
    expect_in_view(tab, "This changed to “2” while you were editing. Keep mine Use theirs", height)
    expect tab.value("How much Fudge") == "1"
  })
}

test "the other screens' forms show their refusals clear of a phone's bars too" {
  set_time_limit(2m)
  play(() => {
    tab = open_station().keeper.open_tab("/account")
    tab.resize(390, 560)
    tab.type("Current password", "a-wrong-one")
    tab.type("New password", "another-password")
    tab.click("Change password")
    expect_in_view(tab, tab.texts(css(".form-error, .field-error"))[0], 560)

    tab.visit("/weeks")
    tab.type(css("[type=date]"), "2027-02-01")
    tab.press("enter")
    expect_in_view(tab, "The first flight has to be after today.", 560)
  })
}
