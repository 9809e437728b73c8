// A storekeeper decides from a screen, and others change things before the decision arrives. It has
// to be accepted exactly when the amounts on that screen would still read the same.
import calls { Edit }
import server/scenarios { TestClient }
import ../share/goods { Details, Kind, Unit }
import ./cupboard
import ./main { play }
import ./station {
  Station, add_treat, count_shelf, counting, move_flight, opening, set_unit, stocked_station,
}
import ./stock
import ./tastes
import ./weeks

with scenarios

type Change = unit(Unit) | kind(Kind) | count(u8) | opt_out | later_flight | new_treat

fn Change.make(self, station: Station) {
  Station { keeper, ann, fudge, .. } = station
  match self {
    :unit(unit) => set_unit(keeper, fudge, unit)
    :kind(kind) => {
      details = Details { name: "Fudge" }
      _ = keeper.send(Server.stock.describe(fudge, Edit.of(details, Details { ..details, kind })))
    }
    :count(found) => count_shelf(keeper, fudge, found)
    :opt_out => ann.send(Server.tastes.set_wanted(fudge, false))
    :later_flight => move_flight(keeper, "2027-06-10")
    :new_treat => _ = add_treat(keeper, "Toffee", 200)
  }
}

fn planned_amounts(keeper: TestClient) -> List<Text> {
  keeper.send(Server.weeks.plan()).shares.map(it => it.details.unit.amount(it.share.each))
}

test "a week opens exactly when its allowances are those that were shown" (change: Change) {
  set_time_limit(2m)
  play(() => {
    station = stocked_station()
    (shown, call) = (planned_amounts(station.keeper), opening(station.keeper))
    change.make(station)
    is_stale = planned_amounts(station.keeper) != shown
    is_refused = station.keeper.send(call) fails _
    expect is_refused == is_stale
  })
}

fn expected_amount(station: Station) -> Text {
  treat = station.keeper.send(Server.cupboard.story(station.fudge)).treat
  treat.details.unit.amount(treat.on_shelf)
}

test "a count is saved exactly when the shelf should still have what was shown" (change: Change) {
  set_time_limit(2m)
  play(() => {
    station = stocked_station()
    (shown, call) = (expected_amount(station), counting(station.keeper, station.fudge, 80))
    change.make(station)
    is_stale = expected_amount(station) != shown
    is_refused = station.keeper.send(call) fails _
    expect is_refused == is_stale
  })
}
