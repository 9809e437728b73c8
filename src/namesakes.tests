// Names may repeat, so the counter has to tell people apart by their addresses.
import test_tabs { css, in_row }
import server/scenarios
import ./main { play }
import ./station {
  Station, hand_out_all, joined, on_shelf, open_station, open_week, order_treat, rename,
  stocked_station,
}

with scenarios, test_tabs

test "the storekeeper finds and serves the right one of two people called Ann" {
  play(() => {
    Station { keeper, ann, bo, fudge, .. } = open_station()
    rename(bo, "Ann")
    order_treat(bo, fudge, 3)
    order_treat(ann, fudge, 2)

    tab = keeper.open_tab("/counter")
    expect tab.texts(css(".parcel .person")) == ["Ann ann@example.com", "Ann bo@example.com"]
    expect tab.texts(css(".parcel strong")) == ["2 bars", "3 bars"]
    tab.type(css("[type=search]"), "bo@example")
    expect tab.texts(css(".parcel strong")) == ["3 bars"]
    tab.type(css("[type=search]"), "Ann")
    expect tab.texts(css(".parcel strong")) == ["2 bars", "3 bars"]

    tab.click(in_row("bo@example.com", css("button.primary")))
    expect on_shelf(ann, fudge) == 97
    expect tab.texts(css(".receipts .person")) == ["Ann bo@example.com"]
    tab.click(css(".parcel button", text: "Cancel order"))
    expect tab.is_visible("Cancel the week 1 order from ann@example.com (Ann)?")
  })
}

// Ann and Bo order the same, so only who they are can tell them apart.
test "whatever someone is called, each card, hand-out, button and question has their address" {
  set_time_limit(2m)
  disguise = each(
    "Bo",
    "Ann",
    "Ann\u{200B}",  // a zero-width space
    "\u{410}nn",    // a Cyrillic A
    "Ann\u{202E}",  // This reverses whatever follows it.
    "Ann ann@example.com",
    "ann@example.com (Ann)",
  )

  play(() => {
    Station { keeper, ann, bo, fudge, .. } = open_station()
    rename(bo, disguise)
    for member in [copy ann, copy bo] { order_treat(member, fudge, 1) }
    hand_out_all(keeper)
    for member in [ann, bo] { order_treat(member, fudge, 3) }

    tab = keeper.open_tab("/counter")
    expect tab.count(css(".parcel")) == 2 and tab.count(css(".receipts li")) == 2

    tab.type(css("[type=search]"), "bo@example.com")
    expect tab.count(css(".parcel")) == 1 and tab.count(css(".receipts li")) == 1

    // An element of its own keeps the address apart from the name. Plain text has none, so there
    // the address has to come first.
    for row in [".parcel", ".receipts li"] {
      expect tab.is_visible(css("{row} *", text: "bo@example.com"))
    }

    buttons: List<Text> = [".parcel .ghost", ".parcel .primary", ".receipts button"]
    expect tab.count(css(".parcel button, .receipts button")) == buttons.size
    var lines = buttons.map(button => tab.name_of(css(button)))
    tab.click(css(".parcel .ghost"))
    lines += tab.texts(css("dialog h2"))
    expect lines.map(line => line.cut_text(" bo@example.com ").1?.contains(disguise) == true)
      == [true, true, true, true]
  })
}

// This needs a real layout, so it runs in Chromium. The second address is as long as one can be.
test "a long address wraps on a phone, on a card, on a hand-out and in the question" {
  set_time_limit(2m)
  address = each(
    "a".repeat(60) + "@example.com",
    "w".repeat(64) + "@" + "{"w".repeat(61)}.".repeat(3) + "com",
  )
  play(() => {
    Station { keeper, fudge, .. } = stocked_station()
    member = joined("Cy", address: address)
    open_week(keeper)
    order_treat(member, fudge, 1)

    tab = keeper.open_tab("/counter")
    tab.resize(390, 800)
    card = tab.bounding_box(css(".parcel"))
    for text in [address, "1 bar", "Hand out"] {
      part = tab.bounding_box(css(".parcel :is(small, strong, button)", text: text))
      expect card.x <= part.x and part.x + part.width <= card.x + card.width <= 390.0
      expect card.y <= part.y and part.y + part.height <= card.y + card.height
    }

    boxes = css("html, main, .parcel, .parcel small, .receipts small, dialog, dialog h2")
    expect not tab.overflows_horizontally(boxes)
    tab.click(css(".parcel button", text: "Cancel order"))
    expect tab.has_text(css("dialog"), address) and not tab.overflows_horizontally(boxes)
    tab.click("Keep it")
    tab.click(css(".parcel button", text: "Hand out"))
    expect tab.is_visible(css(".receipts small", text: address))
    expect not tab.overflows_horizontally(boxes)
    toast = tab.bounding_box(css(".toast", showing: address))
    expect 0.0 <= toast.x and toast.x + toast.width <= 390.0
    expect not tab.overflows_horizontally(css(".toast, .toast *"))
  })
}
