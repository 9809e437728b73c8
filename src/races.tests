// Several people acting at once, and a server that fails partway.
import calls { Seen }
import tasks
import server/scenarios
import ./counter
import ./cupboard
import ./main { play }
import ./season
import ./station {
  Station, allowances, hand_out_all, joined, lines_of, move_flight, on_shelf, open_station,
  open_week, opening, order_treat, ordering, parcels, signed_in, stock_toffee, stocked_station,
  taking_out,
}

with scenarios

test "everyone gets their whole allowance when they all order at once, even in the last week" {
  play(() => {
    Station { keeper, ann, bo, fudge, .. } = stocked_station()
    move_flight(keeper, "2027-03-05")
    open_week(keeper)
    crew = [copy keeper, ann, bo]
    rush = crew.map(member => ordering(member, fudge, 33))
    simulate(only: [], () => {
      expect tasks.map_index(3, i => crew[i].post_call(rush[i])).all(reply => reply.status() == 200)
    })

    hand_out_all(keeper)
    expect on_shelf(keeper, fudge) == 1
  })
}

test "two storekeepers open one week and hand out one order, and each happens once" {
  play(() => {
    Station { keeper, ann, fudge, .. } = stocked_station()
    keepers = [copy keeper, joined("Kim", role: :storekeeper)]
    week_1 = opening(keeper)
    simulate(only: [], () => {
      expect tasks.map_index(2, i => keepers[i].post_call(week_1)).count(it => it.status() == 200)
        == 1
      order_treat(ann, fudge, 2)
      handing_out = Server.counter.hand_out(Seen.of(parcels(keeper)[0]))
      expect tasks
          .map_index(2, i => keepers[i].post_call(handing_out))
          .count(it => it.status() == 200)
        == 1
    })

    expect on_shelf(ann, fudge) == 98 and keeper.send(Server.season.get()).week == 1
  })
}

test "an order that's lowered as it's handed out is either lowered or handed out" {
  play(() => {
    Station { keeper, ann, fudge, .. } = open_station()
    order_treat(ann, fudge, 3)
    (lowering, handing_out) =
      (ordering(ann, fudge, 1), Server.counter.hand_out(Seen.of(parcels(keeper)[0])))
    simulate(only: [], () => {
      _ = tasks.map_index(2, i => if i == 0 {
        ann.post_call(lowering)
      } else {
        keeper.post_call(handing_out)
      })
    })

    expect (lines_of(ann)[0].ordered, on_shelf(ann, fudge)) is (1, 100) | (3, 97)
  })
}

test "a week opens for everyone, and once, even if the server crashes or its disk fails" {
  set_time_limit(5m)
  play(() => {
    Station { keeper, ann, bo, .. } = stocked_station()
    same_call = keeper.with_header("idempotency-key", "week-1")
    week_1 = opening(keeper)
    _ = simulate(() => same_call.post_call(week_1))
    same_call.send(week_1)
    expect allowances(ann) == ["3 Fudge", "4 Mocha"] and allowances(bo) == ["3 Fudge"]
    expect keeper.send(Server.season.get()).week == 1
  })
}

test "two storekeepers open a week of turns at once, and only its holders' orders get through" {
  play(() => {
    toffee = stock_toffee(25)
    keepers = [signed_in("admin"), joined("Kim", role: :storekeeper)]
    everyone = [copy keepers[0], signed_in("Ann"), signed_in("Bo"), copy keepers[1]]
    week_1 = opening(keepers[0])
    simulate(only: [], () => {
      expect tasks.map_index(2, i => keepers[i].post_call(week_1)).count(it => it.status() == 200)
        == 1
      rush = everyone.map(member => ordering(member, toffee, 1))
      replies = tasks.map_index(4, i => everyone[i].post_call(rush[i]))
      expect replies.map(it => it.status() == 200)
        == everyone.map(it => not lines_of(it).is_empty())
    })

    hand_out_all(keepers[0])
    expect on_shelf(keepers[0], toffee) == 23
  })
}

// There are 91 bars to spare, which is enough for either take-out but not for both.
test "two storekeepers take treats out as the crew orders, and every order is still filled" {
  play(() => {
    Station { keeper, ann, bo, fudge, .. } = open_station()
    everyone = [copy keeper, joined("Kim", role: :storekeeper), copy ann, copy bo]
    orders = [ordering(ann, fudge, 3), ordering(bo, fudge, 3)]
    simulate(only: [], () => {
      statuses = tasks.map_index(4, i => if i < 2 {
        everyone[i].post_call(taking_out(fudge, 46)).status()
      } else {
        everyone[i].post_call(orders[i - 2]).status()
      })

      expect statuses[..2].sorted() == [200, 400] and statuses[2..] == [200, 200]
    })

    hand_out_all(keeper)
    expect on_shelf(ann, fudge) == 48
  })
}

test "a take-out is saved once, even if the server crashes or its disk fails" {
  set_time_limit(5m)
  play(() => {
    Station { keeper, ann, fudge, .. } = stocked_station()
    same_call = keeper.with_header("idempotency-key", "party")
    _ = simulate(() => same_call.post_call(taking_out(fudge, 10)))
    same_call.send(taking_out(fudge, 10))
    expect on_shelf(ann, fudge) == 90
    expect ann.send(Server.cupboard.story(fudge)).events.map(it => it.event)
      == [:count(0, 100), :take_out(10)]
  })
}
