import test_tabs { css }
import server/scenarios { becomes_true, wait }
import ./main { play }
import ./station {
  Station, allowances, count_shelf, hand_out_all, latest_receipt, on_shelf, open_next_week,
  open_station, open_week, order_treat, parcels, rename, wait_days,
}

with scenarios

test "an order is handed out once, and its owner can then order only the rest" {
  play(() => {
    Station { keeper, ann, fudge, .. } = open_station()
    order_treat(ann, fudge, 2)
    handing_out = Server.counter.hand_out(Seen.of(parcels(keeper)[0]))
    expect ann.send(handing_out) fails e and e.kind is :forbidden
    keeper.send(handing_out)
    expect keeper.send(handing_out) fails e
      and e.message == "That order has been handed out or canceled."
    expect on_shelf(ann, fudge) == 98

    expect order_treat(ann, fudge, 1) fails e
      and e.message == "You've already been handed 2 bars of Fudge."
    order_treat(ann, fudge, 3)
    expect parcels(keeper)[0].lines.map(line => line.waiting) == [1]
  })
}

test "an order isn't handed out if it has changed since the storekeeper saw it" {
  play(() => {
    Station { keeper, ann, fudge, .. } = open_station()
    order_treat(ann, fudge, 1)
    seen = Seen.of(parcels(keeper)[0])
    order_treat(ann, fudge, 3)
    expect keeper.send(Server.counter.hand_out(seen)) fails e and e.code == "changed_elsewhere"
    expect on_shelf(ann, fudge) == 100
  })
}

test "only its owner or a storekeeper can cancel an order" {
  play(() => {
    Station { keeper, ann, bo, fudge, .. } = open_station()
    order_treat(ann, fudge, 2)
    canceling = Server.counter.cancel(Seen.of(parcels(keeper)[0]))
    expect bo.send(canceling) fails e and e.kind is :not_found
    each(ann, keeper).send(canceling)
    expect parcels(keeper).is_empty() and on_shelf(ann, fudge) == 100
    expect allowances(ann) == ["3 Fudge", "4 Mocha"]
  })
}

test "an undo takes back just the latest hand-out, and only once" {
  play(() => {
    Station { keeper, ann, fudge, mocha, .. } = open_station()
    order_treat(ann, fudge, 1)
    order_treat(ann, mocha, 4)
    hand_out_all(keeper)
    order_treat(ann, fudge, 3)
    hand_out_all(keeper)

    undoing = Server.counter.undo(latest_receipt(keeper))
    keeper.send(undoing)
    expect keeper.send(undoing) fails e and e.message == "That has already been undone."
    expect on_shelf(ann, fudge) == 99 and on_shelf(ann, mocha) == 91
    expect parcels(keeper)[0].lines.map(line => line.waiting) == [2]
  })
}

test "a hand-out can't be undone once the shelf has been counted" {
  play(() => {
    Station { keeper, ann, fudge, .. } = open_station()
    order_treat(ann, fudge, 3)
    hand_out_all(keeper)
    wait(1m)
    count_shelf(keeper, fudge, 100)
    expect keeper.send(Server.counter.undo(latest_receipt(keeper))) fails e
      and e.message.ends_with("Fudge has been counted since.")
  })
}

test "a count stops an undo even if the clock says that it came first" {
  play(() => {
    Station { keeper, ann, fudge, .. } = open_station()
    wait(2h)
    order_treat(ann, fudge, 3)
    hand_out_all(keeper)

    // After a small step back, the store's clock stands still, so the two times are equal.
    scenarios.move_clock(each(-30s, -1h))
    count_shelf(keeper, fudge, 100)
    expect keeper.send(Server.counter.undo(latest_receipt(keeper))) fails e
      and e.message.ends_with("Fudge has been counted since.")
    expect on_shelf(ann, fudge) == 100
  })
}

test "an earlier count doesn't stop an undo, even if the clock says that it came later" {
  play(() => {
    Station { keeper, ann, fudge, .. } = open_station()
    wait(2h)
    count_shelf(keeper, fudge, 90)
    scenarios.move_clock(each(-30s, -1h))
    order_treat(ann, fudge, 3)
    hand_out_all(keeper)
    keeper.send(Server.counter.undo(latest_receipt(keeper)))
    expect on_shelf(ann, fudge) == 90
  })
}

test "a recount stops the undo of a hand-out that the first release saved, whatever the clock said" {
  noon = Moment.epoch() + 12h
  var db = State {}
  db.treats.put("fudge", state.Treat { details: Details { name: "Fudge" }, on_shelf: 9 })
  entered = state.Stocktake { at: noon - 2h, counter_id: "kim", expected: 0, found: 10, note: "" }
  db.stocktakes.put(("fudge", "1"), entered)

  ration = Ration { week: 1, treat_id: "fudge", allowance: 1, ordered: 1, handed_out: 1 }
  mistake = HandOut { at: noon, quantity: 1 }
  check_not_counted_since(db, ration, mistake)

  at = noon + each(-1h, -1ms, 0ms, 1ms)
  db.stocktakes.put(("fudge", "2"), state.Stocktake { ..entered, at, expected: 9 })
  expect check_not_counted_since(db, ration, mistake) fails _
}

test "when a count finds too little, only what's there is handed out" {
  play(() => {
    Station { keeper, ann, fudge, .. } = open_station()
    order_treat(ann, fudge, 3)
    count_shelf(keeper, fudge, 2)
    expect hand_out_all(keeper) fails e and e.message == "None of that order is on the shelf."
    expect on_shelf(ann, fudge) == 0 and parcels(keeper)[0].lines[0].waiting == 1
  })
}

// ## Through the page

test "the storekeeper sees who is waiting for what, hands it out, and undoes that" with test_tabs {
  play(() => {
    Station { keeper, ann, bo, fudge, mocha } = open_station()
    tab = keeper.open_tab("/counter")
    expect tab.is_visible("Nobody is waiting. Orders appear here as they're placed.")
    order_treat(bo, fudge, 3)
    order_treat(ann, fudge, 2)
    order_treat(ann, mocha, 1)
    wait(5s)
    expect tab.texts(css(".parcel strong")) == ["2 bars", "1 bar", "3 bars"]
    tab.click("What to fetch from the store")
    expect tab.texts(css(".pick-list li")) == ["Fudge: 5 bars", "Mocha: 1 bar"]

    tab.click("Hand out the order from ann@example.com (Ann)")
    expect tab.is_visible("1 order to hand out") and tab.is_visible("2 × Fudge, 1 × Mocha")
    tab.click("Undo the hand-out to ann@example.com (Ann)")
    expect tab.is_visible("2 orders to hand out") and on_shelf(ann, fudge) == 100
    tab.type("Find a name or address", "bo")
    expect tab.texts(css(".parcel strong")) == ["3 bars"]

    count_shelf(keeper, fudge, 2)
    expect becomes_true(5s, () => tab.is_visible("Only 2 left"))
  })
}

test "the counter warns of a shortage before one order takes all that's left" with test_tabs {
  play(() => {
    Station { keeper, ann, bo, fudge, .. } = open_station()
    for member in [ann, bo] { order_treat(member, fudge, 3) }
    count_shelf(keeper, fudge, 3)
    expect keeper.open_tab("/counter").texts(css(".alert"))
      == ["Fudge is 6 bars short of what's been promised, so some orders may not be filled."]
  })
}

test "an order is handed out once, whatever the network does" with test_tabs {
  play(() => {
    Station { keeper, ann, fudge, .. } = open_station()
    order_treat(ann, fudge, 2)
    tab = keeper.open_tab("/counter")
    tab.set_network(each(:lost_request(1), :lost_reply(1), :repeat(5s)))
    tab.click("Hand out the order from ann@example.com (Ann)")
    wait(45s)
    expect on_shelf(ann, fudge) == 98 and tab.is_visible("2 × Fudge")
  })
}

test "someone sees their past orders, and gives back one that they never collected" with test_tabs {
  play(() => {
    Station { keeper, ann, bo, fudge, mocha } = open_station()
    order_treat(ann, mocha, 4)
    order_treat(bo, fudge, 1)
    hand_out_all(keeper)
    for quantity in [2, 0] {
      open_next_week(keeper)
      order_treat(ann, fudge, quantity)
    }

    tab = ann.open_tab("/orders")
    expect tab.texts(css("main h2")) == ["Week 2", "Week 1"]
    expect tab.texts(css(".amounts li")) == ["Fudge: 2 bars", "Mocha: 4 bars"]
    expect tab.texts(css(".badge")) == ["2 to collect", "Handed out"]
    expect tab.has_text(css("hgroup"), "You've collected 4 treats this winter.")
    tab.click("Cancel your order for week 2")
    tab.click("Cancel it")
    expect tab.texts(css("main h2")) == ["Week 1"] and parcels(keeper).is_empty()
  })
}

test "the counter lists the oldest week first, and a week of hand-outs with the newest first"
    with test_tabs {
  play(() => {
    Station { keeper, ann, bo, fudge, .. } = open_station()
    order_treat(keeper, fudge, 3)
    hand_out_all(keeper)
    order_treat(bo, fudge, 2)
    wait_days(8)
    open_week(keeper)
    order_treat(ann, fudge, 1)

    tab = keeper.open_tab("/counter")
    expect tab.texts(css(".parcel strong")) == ["2 bars", "1 bar"]
    expect tab.texts(css(".parcel .badge")) == ["Week 1"]
    tab.click("Hand out the order from ann@example.com (Ann)")
    wait(1m)
    tab.click("Hand out the order from bo@example.com (Bo)")
    expect tab.texts(css(".receipts div > small")) == ["2 × Fudge", "1 × Fudge"]
  })
}

test "a long name doesn't push an order's quantities off its card" with test_tabs {
  set_time_limit(2m)
  play(() => {
    Station { keeper, ann, fudge, .. } = open_station()
    order_treat(ann, fudge, 2)
    name = "Annastiina.Aaltonen@neutrino.observatory.example"
    rename(ann, name)
    expect not keeper.open_tab("/counter").overflows_horizontally(css(".parcel"))
  })
}

test "the counter lists only an order's latest hand-out, and none once that's undone"
    with test_tabs {
  set_time_limit(2m)
  play(() => {
    Station { keeper, ann, fudge, mocha, .. } = open_station()
    order_treat(ann, fudge, 2)
    hand_out_all(keeper)
    wait(1m)
    order_treat(ann, mocha, 1)
    hand_out_all(keeper)

    tab = keeper.open_tab("/counter")
    expect tab.texts(css(".receipts div > small")) == ["1 × Mocha"]
    tab.click("Undo the hand-out to ann@example.com (Ann)")
    expect tab.count(css(".receipts li")) == 0
    expect tab.texts(css(".parcel li")) == ["Mocha 1 bar"]
    expect on_shelf(ann, fudge) == 98 and on_shelf(ann, mocha) == 95
  })
}

test "counting one treat stops the undo of the whole hand-out" with test_tabs {
  set_time_limit(2m)
  play(() => {
    Station { keeper, ann, fudge, mocha, .. } = open_station()
    order_treat(ann, fudge, 3)
    order_treat(ann, mocha, 3)
    hand_out_all(keeper)
    count_shelf(keeper, mocha, 95)

    tab = keeper.open_tab("/counter")
    tab.click("Undo the hand-out to ann@example.com (Ann)")
    expect tab.is_visible("That can't be undone, because Mocha has been counted since.")
    expect parcels(keeper).is_empty() and on_shelf(ann, fudge) == 97 and on_shelf(ann, mocha) == 95
  })
}

test "a search that finds nobody hides the cards, and leaves the totals" with test_tabs {
  play(() => {
    Station { keeper, ann, bo, fudge, .. } = open_station()
    order_treat(ann, fudge, 2)
    order_treat(bo, fudge, 3)

    tab = keeper.open_tab("/counter")
    tab.type("Find a name or address", "Cy")
    expect tab.count(css(".parcel")) == 0
    expect tab.is_visible("Nobody with that name or address is waiting.")
    expect tab.is_visible("2 orders to hand out")
    tab.click("What to fetch from the store")
    expect tab.texts(css(".pick-list li")) == ["Fudge: 5 bars"]
  })
}
