// Several people acting at once, and a server that fails partway.
import calls { Seen }
import tasks
import server/scenarios
import ./account { signed_in }
import ./counter { parcels }
import ./main { play }
import ./orders { allowances, lines_of, order_treat, ordering }
import ./people { invited }
import ./season { move_flight }
import ./station { Station, open_station, open_week, stocked_station }
import ./stock { on_shelf }
import ./turns { stock_toffee }
import ./weeks

with scenarios

test "everyone gets their whole allowance when they all order at once, even in the last week" {
  play(() => {
    Station { keeper, ann, bo, fudge, .. } = stocked_station()
    move_flight(keeper, "2027-03-05")
    open_week(keeper)
    crew = [copy keeper, ann, bo]
    rush = crew.map(member => ordering(member, fudge, 33))
    simulate(only: [], () => {
      expect tasks.map_index(3, i => crew[i].post_call(rush[i])).all(reply => reply.status() == 200)
    })

    counter.hand_out_all(keeper)
    expect on_shelf(keeper, fudge) == 1
  })
}

test "two storekeepers open one week and hand out one order, and each happens once" {
  play(() => {
    Station { keeper, ann, fudge, .. } = stocked_station()
    keepers = [copy keeper, invited("Kim", :storekeeper).0]
    opening = Server.weeks.open(Seen.of(keeper.send(Server.weeks.plan()).opening))
    simulate(only: [], () => {
      expect tasks.map_index(2, i => keepers[i].post_call(opening)).count(it => it.status() == 200)
        == 1
      order_treat(ann, fudge, 2)
      handing_out = Server.counter.hand_out(Seen.of(parcels(keeper)[0]))
      expect tasks
          .map_index(2, i => keepers[i].post_call(handing_out))
          .count(it => it.status() == 200)
        == 1
    })

    expect on_shelf(ann, fudge) == 98 and keeper.send(Server.season.get()).week == 1
  })
}

test "an order that's lowered as it's handed out is either lowered or handed out" {
  play(() => {
    Station { keeper, ann, fudge, .. } = open_station()
    order_treat(ann, fudge, 3)
    (lowering, handing_out) =
      (ordering(ann, fudge, 1), Server.counter.hand_out(Seen.of(parcels(keeper)[0])))
    simulate(only: [], () => {
      _ = tasks.map_index(2, i => if i == 0 {
        ann.post_call(lowering)
      } else {
        keeper.post_call(handing_out)
      })
    })

    expect (lines_of(ann)[0].ordered, on_shelf(ann, fudge)) is (1, 100) | (3, 97)
  })
}

test "a week opens for everyone, and once, even if the server crashes or its disk fails" {
  set_time_limit(5m)
  play(() => {
    Station { keeper, ann, bo, .. } = stocked_station()
    same_call = keeper.with_header("idempotency-key", "week-1")
    opening = Server.weeks.open(Seen.of(keeper.send(Server.weeks.plan()).opening))
    _ = simulate(() => same_call.post_call(opening))
    same_call.send(opening)
    expect allowances(ann) == ["3 Fudge", "4 Mocha"] and allowances(bo) == ["3 Fudge"]
    expect keeper.send(Server.season.get()).week == 1
  })
}

test "two storekeepers open a week of turns at once, and only its holders' orders get through" {
  play(() => {
    toffee = stock_toffee(25)
    keepers = [signed_in("admin"), invited("Kim", :storekeeper).0]
    everyone = [copy keepers[0], signed_in("Ann"), signed_in("Bo"), copy keepers[1]]
    opening = station.opening(keepers[0])
    simulate(only: [], () => {
      expect tasks.map_index(2, i => keepers[i].post_call(opening)).count(it => it.status() == 200)
        == 1
      rush = everyone.map(member => ordering(member, toffee, 1))
      replies = tasks.map_index(4, i => everyone[i].post_call(rush[i]))
      expect replies.map(it => it.status() == 200)
        == everyone.map(it => not lines_of(it).is_empty())
    })

    counter.hand_out_all(keepers[0])
    expect on_shelf(keepers[0], toffee) == 23
  })
}
