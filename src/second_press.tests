// A hand-out or an undo moves the counter's other buttons, perhaps to where the pointer is. That
// needs a real layout, so these run in Chromium.
import test_tabs { BrowserTab, css }
import server/scenarios { wait }
import ./main { play }
import ./station { Station, count_shelf, on_shelf, open_station, order_treat }

with scenarios, test_tabs

// Presses whatever is now under the pointer.
fn press(tab: BrowserTab) {
  tab.pointer_down()
  tab.pointer_up()
}

fn served(tab: BrowserTab) -> List<Text> { tab.texts(css(".receipts .person > span")) }

fn news(tab: BrowserTab) -> List<Text> { tab.texts(css(".toast > :not(button)")) }

test "a second press on Hand out or Undo changes nobody else's order" {
  set_time_limit(2m)
  play(() => {
    Station { keeper, ann, bo, fudge, .. } = open_station()
    for member in [copy keeper, copy ann, bo] { order_treat(member, fudge, 3) }
    tab = keeper.open_tab("/counter")
    tab.resize(1280, 720)
    first_place = tab.bounding_box("Hand out the order from admin@example.com (Admin)")

    tab.hover("Hand out the order from admin@example.com (Admin)")
    press(tab)
    wait(700ms)
    expect tab.bounding_box("Hand out the order from ann@example.com (Ann)") == first_place
    press(tab)
    expect served(tab) == ["Admin"] and on_shelf(ann, fudge) == 97
    expect news(tab) == ["Handed out the order from admin@example.com (Admin)"]

    wait(2s)
    press(tab)
    expect served(tab) == ["Ann", "Admin"] and on_shelf(ann, fudge) == 94
    expect news(tab) == ["Handed out the order from ann@example.com (Ann)"]

    tab.hover(css(".receipts li:first-child button"))
    press(tab)
    wait(700ms)
    press(tab)
    expect served(tab) == ["Admin"] and on_shelf(ann, fudge) == 97
    expect news(tab) == ["Undid the hand-out to ann@example.com (Ann)"]
  })
}

// Every order is handed out and then undone, so cards and rows move into each other's places. The
// pause counts from the answer, since that's when they move.
test "for a second and a half, a press in the same place does nothing, whatever has moved there" {
  set_time_limit(5m)
  (width, height) = each((1280, 720), (390, 664))
  (delay, pause) = each((0s, 600ms), (0s, 1400ms), (2s, 600ms))
  play(() => {
    Station { keeper, ann, bo, fudge, .. } = open_station()
    for member in [copy keeper, copy ann, bo] { order_treat(member, fudge, 3) }
    tab = keeper.open_tab("/counter")
    tab.resize(width, height)

    for step, shelf in [97, 94, 91, 94, 97, 100] {
      button = if step < 3 {
        ".parcel:first-child .primary"
      } else {
        ".receipts :first-child > button"
      }

      if delay > 0s { tab.set_network(:late_request(delay)) }
      tab.hover(css(button))
      press(tab)
      wait(delay + pause)
      expect on_shelf(ann, fudge) == shelf

      tab.set_network(:ok)
      press(tab)
      wait(2s)
      expect on_shelf(ann, fudge) == shelf and tab.count(css("dialog[open]")) == 0
    }
  })
}

test "a press elsewhere works at once, and one in the same place as soon as the pause is over" {
  set_time_limit(2m)
  play(() => {
    Station { keeper, ann, bo, fudge, .. } = open_station()
    for member in [copy keeper, copy ann, bo] { order_treat(member, fudge, 3) }
    tab = keeper.open_tab("/counter")
    tab.resize(390, 664)
    tab.tap("Hand out the order from admin@example.com (Admin)")
    wait(700ms)
    tab.tap("Hand out the order from bo@example.com (Bo)")
    expect served(tab) == ["Bo", "Admin"]

    // The first place is still covered, and pressing it doesn't make that last longer.
    tab.hover(css(".cover:not(.cover + .cover)"))
    press(tab)
    expect served(tab) == ["Bo", "Admin"]
    wait(800ms)
    press(tab)
    expect served(tab) == ["Ann", "Bo", "Admin"]

    message = tab.bounding_box(css(".toast"))
    expect not tab.bounding_boxes(css("main button, nav a")).any(box => box.overlaps(message))
  })
}

test "a second Enter changes nobody else's order either" {
  set_time_limit(2m)
  play(() => {
    Station { keeper, ann, bo, fudge, .. } = open_station()
    for member in [ann, bo] { order_treat(member, fudge, 3) }
    tab = keeper.open_tab("/counter")
    tab.press_in("Hand out the order from ann@example.com (Ann)", "enter")
    wait(700ms)
    tab.press("enter")
    expect served(tab) == ["Ann"]
  })
}

test "the counter says if only part was handed out, and reports no hand-out that was refused" {
  set_time_limit(2m)
  play(() => {
    Station { keeper, ann, fudge, .. } = open_station()
    order_treat(ann, fudge, 3)
    count_shelf(keeper, fudge, 2)
    tab = keeper.open_tab("/counter")
    tab.click("Hand out the order from ann@example.com (Ann)")
    expect news(tab) == ["Handed out part of the order from ann@example.com (Ann)"]

    wait(6s)
    tab.click("Hand out the order from ann@example.com (Ann)")
    expect tab.is_visible("None of that order is on the shelf.") and news(tab) == []
    expect tab.count(css(".cover")) == 1
    wait(1500ms)
    expect tab.count(css(".cover")) == 0
  })
}
