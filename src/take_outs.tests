// Taking treats out for a party.
import server/scenarios { anonymous }
import ./counter
import ./main { play }
import ./station {
  Station, allowances, count_shelf, edit_treat, hand_out_all, latest_receipt, move_flight, on_shelf,
  open_next_week, open_station, open_week, order_treat, stocked_station, taking_out, wait_days,
}

with scenarios

test "only a storekeeper takes treats out, and only what's there" {
  play(() => {
    Station { keeper, ann, fudge, .. } = stocked_station()
    expect ann.send(taking_out(fudge, 5)) fails e and e.kind is :forbidden
    expect anonymous().post_call(taking_out(fudge, 5)).status() == 401
    expect keeper.send(taking_out("no-such-treat", 5)) fails e and e.kind is :not_found
    for too_many in [101, 1_000_001] {
      expect keeper.send(taking_out(fudge, too_many)) fails e
        and e.message == "The shelf only has 100 bars."
    }

    expect on_shelf(ann, fudge) == 100
    keeper.send(taking_out(fudge, 100))
    expect on_shelf(ann, fudge) == 0
  })
}

test "the server refuses a bad number or reason that didn't come from the page" {
  play(() => {
    Station { keeper, fudge, .. } = stocked_station()
    good = taking_out(fudge, 5, reason: "Cake")
    for number in ["0", "-1", "1.5", "9223372036854775807"] {
      expect keeper.post(good.path, good.body.replace(":5,", ":{number},")).status() == 400
    }

    for reason in ["", "   ", "x".repeat(201)] {
      expect keeper.post(good.path, good.body.replace("Cake", reason)).status() == 400
    }

    expect on_shelf(keeper, fudge) == 100
    expect keeper.post(good.path, good.body).status() == 200 and on_shelf(keeper, fudge) == 95
  })
}

test "a take-out leaves enough for every order that's waiting or may still be placed" {
  play(() => {
    Station { keeper, ann, bo, fudge, .. } = open_station()
    order_treat(ann, fudge, 2)
    open_next_week(keeper)
    order_treat(bo, fudge, 1)
    expect keeper.send(taking_out(fudge, each(90, 101))) fails e
      and e.message
        == "Only 89 bars can be taken out. The shelf has 100 bars, and the crew has been promised 11."

    keeper.send(taking_out(fudge, 89))
    expect keeper.send(taking_out(fudge, 1)) fails e
      and e.message
        == "None can be taken out. The shelf has 11 bars, and the crew has been promised 11."

    for member in [copy keeper, copy ann, bo] { order_treat(member, fudge, 3) }
    hand_out_all(keeper)
    expect on_shelf(ann, fudge) == 0
  })
}

test "what's promised can't be taken out in the last week, or after the flight" {
  play(() => {
    Station { keeper, fudge, .. } = stocked_station()
    move_flight(keeper, "2027-03-08")
    open_week(keeper)
    wait_days(each(0, 7, 20))
    expect keeper.send(taking_out(fudge, 2)) fails e
      and e.message
        == "Only 1 bar can be taken out. The shelf has 100 bars, and the crew has been promised 99."
    keeper.send(taking_out(fudge, 1))
  })
}

test "nothing is taken out of a treat that a count has found short" {
  play(() => {
    Station { keeper, fudge, .. } = open_station()
    count_shelf(keeper, fudge, 4)
    expect keeper.send(taking_out(fudge, 1)) fails e
      and e.message
        == "None can be taken out. The shelf has 4 bars, and the crew has been promised 9."
  })
}

test "a take-out doesn't stop a hand-out from being undone" {
  play(() => {
    Station { keeper, ann, fudge, .. } = open_station()
    order_treat(ann, fudge, 3)
    hand_out_all(keeper)
    keeper.send(taking_out(fudge, 91))
    keeper.send(Server.counter.undo(latest_receipt(keeper)))
    expect on_shelf(ann, fudge) == 9 and allowances(ann) == ["3 Fudge", "4 Mocha"]
  })
}

test "a take-out of bars isn't saved as one of boxes" {
  play(() => {
    Station { keeper, fudge, .. } = stocked_station()
    edit_treat(keeper, fudge, it => { it.unit = :box })
    expect keeper.send(taking_out(fudge, 20)) fails e and e.code == "changed_elsewhere"
    expect on_shelf(keeper, fudge) == 100
  })
}
