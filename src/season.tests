// A scene starts on Monday, March 1, 2027.
import test_tabs
import server/scenarios { TestClient }
import ../share/rationing { day }
import ./account { signed_in }
import ./main { play }

with scenarios

pub fn move_flight(keeper: TestClient, date: Str) {
  saved = keeper.send(Server.season.get()).first_flight
  _ = keeper.send(Server.season.set_flight(Edit.of(saved, day(date))))
}

test "the flight has to be after today, and within two years" with test_tabs {
  play(() => {
    keeper = signed_in("admin")
    tab = keeper.open_tab("/weeks")
    for (date, answer) in [
      ("2027-03-01", "The first flight has to be after today."),
      ("2207-11-01", "That's more than two years away. Check the year."),
      ("2026-11-01", "The first flight has to be after today."),
      ("2027-03-02", "The date is saved."),
    ] {
      tab.type("Expected on", date)
      tab.click("Save date")
      expect tab.is_visible(answer)
    }

    expect keeper.send(Server.season.get()).first_flight == day("2027-03-02")
  })
}

test "a form that's out of date doesn't overwrite a newer flight" {
  play(() => {
    keeper = signed_in("admin")
    move_flight(keeper, "2027-11-01")
    expect keeper.send(Server.season.set_flight(Edit.of(none, day("2027-10-01")))) fails e
      and e.code == "changed_elsewhere"
  })
}
