// The reason that an order wasn't saved has to be seen. That needs a real layout, so these run in
// Chromium.
import test_tabs { BrowserTab, css }
import server/scenarios
import ./counter { hand_out_all }
import ./main { play }
import ./orders { order_treat }
import ./station { Station, open_station, open_week, stocked_station }
import ./stock { add_treat }

with scenarios, test_tabs

const more_treats: List<Text> = ["Halva", "Licorice", "Nougat", "Praline", "Toffee"]

fn well_stocked_station() -> Station {
  station = stocked_station()
  for name in more_treats { _ = add_treat(station.keeper, name, 95) }
  open_week(station.keeper)
  station
}

// The bars and the basket stay where they are while the rest of the page scrolls under them.
fn expect_in_view(tab: BrowserTab, reason: Str, height: Int) {
  box = tab.bounding_box(css(".form-error, .field-error", text: reason))
  expect 0.0 <= box.y and box.y + box.height <= F64(height)
  expect tab.bounding_boxes(css(".shell > header, nav, .basket")).filter(it => it.overlaps(box))
    == []
}

fn scroll_to_top(tab: BrowserTab) { tab.scroll_by(css(".basket"), 0.0, -10000.0) }

test "someone sees why too much, or a blank, wasn't saved" {
  set_time_limit(5m)
  (width, height) = each((390, 844), (390, 664), (1280, 720))
  play(() => {
    tab = well_stocked_station().bo.open_tab("/")
    tab.resize(width, height)
    tab.type("How much Fudge", "4")
    tab.click("Save order")
    expect_in_view(tab, "Your allowance of Fudge is 3 bars.", height)
    expect tab.value("How much Fudge") == "4"

    tab.type("How much Fudge", "1")
    tab.type("How much Toffee", "")
    scroll_to_top(tab)
    tab.click("Save order")
    expect_in_view(tab, "This is required.", height)
    expect tab.value("How much Fudge") == "1" and tab.value("How much Toffee") == ""
  })
}

test "someone sees why they can't order less than they've been handed" {
  set_time_limit(2m)
  play(() => {
    Station { keeper, bo, fudge, .. } = open_station()
    order_treat(bo, fudge, 3)
    hand_out_all(keeper)
    tab = bo.open_tab("/")
    tab.resize(390, 664)
    tab.type("How much Fudge", "1")
    tab.click("Save order")
    expect_in_view(tab, "You've already been handed 3 bars of Fudge.", 664)
    expect tab.value("How much Fudge") == "1"
  })
}
