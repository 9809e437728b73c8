// A storekeeper decides from a screen, and others change things before the decision arrives. It has
// to be accepted exactly when the amounts on that screen would still read the same.
import server/scenarios { TestClient }
import ../share/goods { Kind, Unit }
import ./main { play }
import ./station {
  Station, add_treat, count_shelf, counting, edit_treat, listing, move_flight, opening,
  stocked_station,
}
import ./tastes
import ./weeks

with scenarios

type Change = unit(Unit) | kind(Kind) | count(u8) | opt_out | later_flight | new_treat

fn Change.make(self, station: Station) {
  Station { keeper, ann, fudge, .. } = station
  match self {
    :unit(unit) => edit_treat(keeper, fudge, it => { it.unit = unit })
    :kind(kind) => edit_treat(keeper, fudge, it => { it.kind = kind })
    :count(found) => count_shelf(keeper, fudge, found)
    :opt_out => ann.send(Server.tastes.set_wanted(fudge, false))
    :later_flight => move_flight(keeper, "2027-06-10")
    :new_treat => _ = add_treat(keeper, "Toffee", 200)
  }
}

fn planned_amounts(keeper: TestClient) -> List<Text> {
  keeper.send(Server.weeks.plan()).shares.map(it => it.details.unit.amount(it.share.each))
}

test "a week opens exactly when its allowances are those that were shown" (change: Change) {
  set_time_limit(2m)
  play(() => {
    station = stocked_station()
    (shown, call) = (planned_amounts(station.keeper), opening(station.keeper))
    change.make(station)
    is_stale = planned_amounts(station.keeper) != shown
    is_refused = station.keeper.send(call) fails _
    expect is_refused == is_stale
  })
}

fn expected_amount(station: Station) -> Text {
  treat = listing(station.keeper, station.fudge)
  treat.details.unit.amount(treat.on_shelf)
}

test "a count is saved exactly when the shelf should still have what was shown" (change: Change) {
  set_time_limit(2m)
  play(() => {
    station = stocked_station()
    (shown, call) = (expected_amount(station), counting(station.keeper, station.fudge, 80))
    change.make(station)
    is_stale = expected_amount(station) != shown
    is_refused = station.keeper.send(call) fails _
    expect is_refused == is_stale
  })
}
