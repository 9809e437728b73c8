// A scene starts on Monday, March 1, 2027.
import test_tabs { css }
import server/scenarios
import ../share/rationing { day }
import ./main { play }
import ./station { Station, move_flight, open_station, open_week, shown, signed_in, wait_days }

with scenarios

test "the flight has to be after today, and within two years" with test_tabs {
  play(() => {
    keeper = signed_in("admin")
    tab = keeper.open_tab("/weeks")
    for (date, answer) in [
      ("2027-03-01", "The first flight has to be after today."),
      ("2207-11-01", "That's more than two years away. Check the year."),
      ("2026-11-01", "The first flight has to be after today."),
      ("2027-03-02", "The date is saved."),
    ] {
      tab.type("Expected on", date)
      tab.click("Save date")
      expect tab.is_visible(answer)
    }

    expect keeper.send(Server.season.get()).first_flight == day("2027-03-02")
  })
}

test "the flight can be two years away to the day, and no more" {
  play(() => {
    keeper = signed_in("admin")
    move_flight(keeper, "2029-03-01")
    expect move_flight(keeper, "2029-03-02") fails e and e.message.ends_with("Check the year.")
  })
}

test "a form that's out of date doesn't overwrite a newer flight" {
  play(() => {
    keeper = signed_in("admin")
    move_flight(keeper, "2027-11-01")
    expect keeper.send(Server.season.set_flight(Edit.of(none, day("2027-10-01")))) fails e
      and e.code == "changed_elsewhere"
  })
}

test "the banner counts down, and only a storekeeper is asked to open the week" with test_tabs {
  play(() => {
    Station { keeper, ann, .. } = open_station()
    wait_days(7)
    tab = ann.open_tab("/")
    expect tab.texts(css("h1")) == ["63 days until first flight"]
    expect not tab.is_visible("Get week 2 ready")
    open_week(keeper)
    tab.reload()
    expect tab.attribute(css(".route"), "aria-label") == "10% of the winter has gone"
    tab.close()

    move_flight(keeper, "2027-03-09")
    wait_days(7)
    office = keeper.open_tab("/")
    expect office.is_visible("The first flight is overdue")
      and office.is_visible("Get week 3 ready")
  })
}

test "the banner goes from no date to the last day, the day itself and overdue" with test_tabs {
  play(() => {
    keeper = signed_in("admin")
    expect shown(keeper, "/", ".week, h1, h2")
      == ["Before the first week", "The first flight has no date yet", "Get ready for the winter"]

    move_flight(keeper, "2027-03-02")
    for headline in [
      "1 day until first flight",
      "The first flight is due today",
      "The first flight is overdue",
    ] {
      expect shown(keeper, "/", "h1") == [headline]
      wait_days(1)
    }
  })
}
