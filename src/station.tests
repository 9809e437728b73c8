// The small station that most scenes start from.
import calls { Seen }
import server/scenarios { TestClient, wait }
import ./account { joined, signed_in }
import ./season { move_flight }
import ./stock { add_treat }
import ./tastes
import ./weeks

// `fudge` and `mocha` are the treats' ids.
pub data Station { keeper: TestClient, ann: TestClient, bo: TestClient, fudge: Text, mocha: Text }

// There are ten weeks to go. All three people want the 100 bars of fudge, which makes 3 each. Bo
// doesn't want the 95 of mocha, which makes 4 each for the other two.
pub fn stocked_station() -> Station {
  (keeper, ann, bo) = (signed_in("admin"), joined("Ann"), joined("Bo"))
  (fudge, mocha) = (add_treat(keeper, "Fudge", 100), add_treat(keeper, "Mocha", 95))
  move_flight(keeper, "2027-05-10")
  bo.send(Server.tastes.set_wanted(mocha, false))
  Station { keeper, ann, bo, fudge, mocha }
}

// The same, with week 1 open.
pub fn open_station() -> Station {
  station = stocked_station()
  open_week(station.keeper)
  station
}

// The call that opens the next week with its allowances as they now stand.
pub fn opening(keeper: TestClient) -> calls.ExportCall<()> {
  Server.weeks.open(Seen.of(keeper.send(Server.weeks.plan()).opening))
}

pub fn open_week(keeper: TestClient) { keeper.send(opening(keeper)) }

pub fn wait_days(days: Int) { wait(24h * days) }
