import calls { Edit }
import test_tabs { css }
import server/scenarios { wait }
import ./main { play, play_in_zone }
import ./people
import ./station {
  Station, add_treat, allowances, edit_treat, id_of, move_flight, open_station, open_week, opening,
  signed_in, stocked_station, wait_days,
}
import ./stock

with scenarios

test "each treat is divided among the weeks left and the people who want it" with test_tabs {
  play(() => {
    tab = stocked_station().keeper.open_tab("/weeks")
    expect tab.texts(css(".plan td"))
      == ["Fudge", "100", "10", "3", "3 bars", "Mocha", "95", "10", "2", "4 bars"]
  })
}

test "a storekeeper is told what's missing, and then opens the first week" with test_tabs {
  play(() => {
    keeper = signed_in("admin")
    expect open_week(keeper) fails e and e.message == "Set the date of the first flight."
    move_flight(keeper, "2027-05-10")
    expect open_week(keeper) fails e and e.message == "Add some treats to the cupboard."
    _ = add_treat(keeper, "Fudge", 100)

    tab = keeper.open_tab("/weeks")
    tab.click("Open week 1")
    tab.click("Open it")
    expect tab.is_visible("Week 1 is already open. The next can open on Monday.")
    expect tab.is_visible("The week of Monday, March 8, 2027") and not tab.is_visible("Open week 2")
  })
}

// The scene starts at 22:00 on Monday there.
test "the next week can open once it's Monday at the station" {
  play_in_zone("NZDT-13", () => {
    keeper = open_station().keeper
    wait(24h * 6 + 1h)
    expect open_week(keeper) fails e and e.message.starts_with("Week 1 is already open.")
    wait(2h)
    open_week(keeper)
  })
}

test "once the flight is due, no week opens until it has a new date" {
  play(() => {
    keeper = open_station().keeper
    move_flight(keeper, each("2027-03-05", "2027-03-08"))
    wait_days(7)
    expect open_week(keeper) fails e and e.message.starts_with("The first flight is due.")
    move_flight(keeper, "2027-03-09")
    open_week(keeper)
  })
}

test "a week doesn't open with allowances that the storekeeper hasn't seen" {
  play(() => {
    Station { keeper, ann, fudge, .. } = stocked_station()
    stale = opening(keeper)
    ann.send(Server.tastes.set_wanted(fudge, false))
    expect keeper.send(stale) fails e and e.code == "changed_elsewhere"
  })
}

test "a week doesn't open in boxes if the storekeeper agreed to bars" with test_tabs {
  play(() => {
    Station { keeper, ann, fudge, .. } = stocked_station()
    tab = keeper.open_tab("/weeks")
    tab.click("Open week 1")
    edit_treat(keeper, fudge, it => { it.unit = :box })
    wait(5s)
    tab.click("Open it")
    expect allowances(ann) == []
  })
}

test "a treat that has been part of a week keeps its place and its unit" {
  play(() => {
    Station { keeper, fudge, .. } = open_station()
    details = Details { name: "Fudge" }
    expect keeper.send(Server.stock.remove(fudge, Seen.of(details))) fails e
      and e.message.contains("count it as 0")
    in_boxes = Edit.of(details, Details { ..details, unit: :box })
    expect keeper.send(Server.stock.describe(fudge, in_boxes)) fails e
      and e.message == "Its allowances are in bars, so that can't change."
  })
}

test "a week opens for a full station of 60 people and 60 treats" {
  set_time_limit(5m)
  play(() => {
    keeper = signed_in("admin")
    for n in 1..60 {
      _ = keeper.send(Server.people.invite("Person {n}", "p{n}@example.com", :crew))
    }

    for n in 1..=60 { _ = add_treat(keeper, "Treat {n}", 60 * 35 * n + 2099) }
    move_flight(keeper, "2027-11-01")
    open_week(keeper)
    expect allowances(keeper) == List.filled_by(60, i => Text("{i + 1} Treat {i + 1}"))
  })
}

test "no week opens while nobody gets a share" {
  play(() => {
    keeper = stocked_station().keeper
    for person in keeper.send(Server.people.list()) {
      keeper.send(Server.people.set_share(person.id, false))
    }

    expect open_week(keeper) fails e and e.message == "Nobody on the crew list gets a share."

    keeper.send(Server.people.set_share(id_of(keeper, "ann"), true))
    open_week(keeper)
    expect allowances(signed_in("ann")) == ["10 Fudge", "9 Mocha"] and allowances(keeper).is_empty()
  })
}
