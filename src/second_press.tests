// A hand-out or an undo moves the counter's other buttons, perhaps to where the pointer is. That
// needs a real layout, so these run in Chromium.
import test_tabs { BrowserTab, css }
import server/scenarios { wait }
import ./main { play }
import ./orders { order_treat }
import ./station { Station, open_station }
import ./stock { on_shelf }

with scenarios, test_tabs

// Presses whatever is now under the pointer.
fn press(tab: BrowserTab) {
  tab.pointer_down()
  tab.pointer_up()
}

fn served(tab: BrowserTab) -> List<Text> { tab.texts(css(".receipts .person > span")) }

test "a second press on Hand out or Undo changes nobody else's order" {
  set_time_limit(2m)
  play(() => {
    Station { keeper, ann, bo, fudge, .. } = open_station()
    for member in [copy keeper, copy ann, bo] { order_treat(member, fudge, 3) }
    tab = keeper.open_tab("/counter")
    tab.resize(1280, 720)
    first_place = tab.bounding_box("Hand out the order from admin@example.com (Admin)")

    tab.hover("Hand out the order from admin@example.com (Admin)")
    press(tab)
    wait(700ms)
    expect tab.bounding_box("Hand out the order from ann@example.com (Ann)") == first_place
    press(tab)
    expect served(tab) == ["Admin"] and on_shelf(ann, fudge) == 97
    expect tab.is_visible("Handed out the order from admin@example.com (Admin)")

    wait(2s)
    press(tab)
    expect served(tab) == ["Ann", "Admin"] and on_shelf(ann, fudge) == 94
    expect tab.is_visible("Handed out the order from ann@example.com (Ann)")

    tab.hover(css(".receipts li:first-child button"))
    press(tab)
    wait(700ms)
    press(tab)
    expect served(tab) == ["Admin"] and on_shelf(ann, fudge) == 97
    expect tab.is_visible("Undid the hand-out to ann@example.com (Ann)")
  })
}

// Every order is handed out and then undone, so cards and rows move into each other's places. The
// pause counts from the answer, since that's when they move.
test "for a second and a half, a press in the same place does nothing, whatever has moved there" {
  set_time_limit(5m)
  (width, height) = each((1280, 720), (390, 664))
  (delay, pause) = each((0s, 600ms), (0s, 1400ms), (2s, 600ms))
  play(() => {
    Station { keeper, ann, bo, fudge, .. } = open_station()
    for member in [copy keeper, copy ann, bo] { order_treat(member, fudge, 3) }
    tab = keeper.open_tab("/counter")
    tab.resize(width, height)

    for step, shelf in [97, 94, 91, 94, 97, 100] {
      button = if step < 3 {
        ".parcel:first-child .primary"
      } else {
        ".receipts :first-child > button"
      }

      if delay > 0s { tab.set_network(:late_request(delay)) }
      tab.hover(css(button))
      press(tab)
      wait(delay + pause)
      expect on_shelf(ann, fudge) == shelf

      tab.set_network(:ok)
      press(tab)
      wait(10s)
      expect on_shelf(ann, fudge) == shelf and tab.count(css("dialog[open]")) == 0
    }
  })
}
