// A hand-out or an undo moves the counter's other buttons, perhaps to where the pointer is. That
// needs a real layout, so these run in Chromium.
import test_tabs { BrowserTab, css }
import server/scenarios { wait }
import ./main { play }
import ./orders { order_treat }
import ./station { Station, open_station }
import ./stock { on_shelf }

with scenarios, test_tabs

// Presses whatever is now under the pointer.
fn press(tab: BrowserTab) {
  tab.pointer_down()
  tab.pointer_up()
}

fn served(tab: BrowserTab) -> List<Text> { tab.texts(css(".receipts .person > span")) }

test "a second press on Hand out or Undo changes nobody else's order" {
  set_time_limit(2m)
  play(() => {
    Station { keeper, ann, bo, fudge, .. } = open_station()
    for member in [copy keeper, copy ann, bo] { order_treat(member, fudge, 3) }
    tab = keeper.open_tab("/counter")
    tab.resize(1280, 720)
    first_place = tab.bounding_box("Hand out the order from admin@example.com (Admin)")

    tab.hover("Hand out the order from admin@example.com (Admin)")
    press(tab)
    wait(700ms)
    expect tab.bounding_box("Hand out the order from ann@example.com (Ann)") == first_place
    press(tab)
    expect served(tab) == ["Admin"] and on_shelf(ann, fudge) == 97
    expect tab.is_visible("Handed out the order from admin@example.com (Admin)")

    wait(2s)
    press(tab)
    expect served(tab) == ["Ann", "Admin"] and on_shelf(ann, fudge) == 94
    expect tab.is_visible("Handed out the order from ann@example.com (Ann)")

    tab.hover(css(".receipts li:first-child button"))
    press(tab)
    wait(700ms)
    press(tab)
    expect served(tab) == ["Admin"] and on_shelf(ann, fudge) == 97
    expect tab.is_visible("Undid the hand-out to ann@example.com (Ann)")
  })
}
