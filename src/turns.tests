// Who gets the turns at a scarce treat.
import calls { Seen }
import test_tabs { css }
import server/scenarios
import ./counter
import ./cupboard
import ./main { play }
import ./people
import ./station {
  add_treat, count_shelf, crew, edit_treat, hand_out_all, holders, id_of, joined, keeper, lines_of,
  move_flight, on_shelf, open_next_week, opening, order_treat, parcels, restart, set_wanted,
  signed_in, stock_toffee, take_next_week,
}

with scenarios

fn totals(weeks: [List<Text>]) -> List<Int> {
  crew.map(name => weeks.flat_map(names => names).count(it => it == name)).sorted()
}

test "25 bars go by turns until there's one each, and none is left" {
  set_time_limit(2m)
  play(() => {
    toffee = stock_toffee(25)
    weeks = List.filled_by(10, _ => take_next_week(toffee))
    expect weeks[..5].all(names => names.size == 2 and names[0] != names[1])
    expect totals(weeks[..3]) == [2, 2, 2]
    expect weeks[5..].all(names => names == crew)
    expect totals(weeks) == [8, 8, 9] and on_shelf(keeper(), toffee) == 0
  })
}

test "with the setting off, 25 bars wait for two weeks, and one is left" {
  set_time_limit(2m)
  play(() => {
    toffee = stock_toffee(25, by_turns: false)
    weeks = List.filled_by(10, _ => take_next_week(toffee))
    expect weeks[..2].all(names => names.is_empty()) and weeks[2..].all(names => names == crew)
    expect on_shelf(keeper(), toffee) == 1
  })
}

test "a turn is for one unit, and is spent even if it isn't ordered or is canceled" {
  set_time_limit(2m)
  play(() => {
    toffee = stock_toffee(10)
    open_next_week(keeper())
    [first] = holders(toffee) else panic("there's one turn")
    expect order_treat(signed_in(first), toffee, 2) fails e
      and e.message == "Your allowance of Toffee is 1 bar."
    order_treat(signed_in(first), toffee, 1)
    for other in crew.filter(name => name != first) {
      expect order_treat(signed_in(other), toffee, 1) fails e
        and e.message == "Your allowance of Toffee is 0 bars."
    }

    open_next_week(keeper())
    hand_out_all(keeper())
    [second] = holders(toffee) else panic("there's one turn")
    expect second != first
    if each(false, true) {
      order_treat(signed_in(second), toffee, 1)
      signed_in(second).send(Server.counter.cancel(Seen.of(parcels(keeper())[0])))
    }

    expect take_next_week(toffee) == crew.filter(name => name != first and name != second)
    restart()
    expect take_next_week(toffee) == [first]
    expect take_next_week(toffee) == [second]
  })
}

test "opting out and back in, or losing and regaining a share, erases no history" {
  set_time_limit(2m)
  way = each(0..3)
  play(() => {
    toffee = stock_toffee(10)
    set_bo_in(way, toffee, false)
    early = List.filled_by(3, _ => take_next_week(toffee))
    expect [early[0][0], early[1][0]].sorted() == ["Ann", "admin"] and early[2] == early[0]
    set_bo_in(way, toffee, true)
    expect take_next_week(toffee) == ["Bo"]
    set_bo_in(way, toffee, false)
    set_bo_in(way, toffee, true)
    expect take_next_week(toffee) == early[1]
    expect take_next_week(toffee) == early[2]
    expect take_next_week(toffee) == ["Bo"]
  })
}

fn set_bo_in(way: Int, treat_id: Str, is_in: Bool) {
  match way {
    0 => set_wanted("Bo", treat_id, is_in)
    1 => keeper().send(Server.people.set_share(id_of(keeper(), "Bo"), is_in))
    else => keeper().send(Server.people.set_disabled(id_of(keeper(), "Bo"), not is_in))
  }
}

test "an equal allowance counts as having had the treat, but not as a turn" {
  set_time_limit(2m)
  play(() => {
    toffee = stock_toffee(10)
    set_wanted("admin", toffee, false)
    set_wanted("Ann", toffee, false)
    expect take_next_week(toffee) == ["Bo"]

    // Bo was the only taker, so that was an equal allowance. This is Ann's turn.
    set_wanted("Ann", toffee, true)
    expect take_next_week(toffee) == ["Ann"]

    // Both then have one each, which leaves only her turn to tell them apart.
    count_shelf(keeper(), toffee, 16)
    expect take_next_week(toffee) == ["Ann", "Bo"]
    count_shelf(keeper(), toffee, 7)
    expect take_next_week(toffee) == ["Bo"]
  })
}

test "turns are fixed when the week opens, and a stale plan opens none" with test_tabs {
  play(() => {
    toffee = stock_toffee(25)
    stale = opening(keeper())
    count_shelf(keeper(), toffee, 19)
    expect keeper().send(stale) fails e and e.code == "changed_elsewhere"
    count_shelf(keeper(), toffee, 25)
    keeper().send(stale)

    lucky = holders(toffee)
    edit_treat(keeper(), toffee, it => { it.by_turns = false })
    move_flight(keeper(), "2027-06-07")
    set_wanted(lucky[0], toffee, false)
    expect lucky.size == 2 and holders(toffee) == lucky
    for name in crew {
      is_refused = order_treat(signed_in(name), toffee, 1) fails _
      expect is_refused != lucky.has(name)
    }

    count_shelf(keeper(), toffee, 1)
    expect keeper().open_tab("/").has_text(css(".alert"), "Toffee is 1 bar short")
  })
}

test "45 people share 500 bars over 37 weeks" {
  set_time_limit(5m)
  play(() => {
    for n in 1..45 { _ = joined("p{n}") }
    move_flight(keeper(), "2027-11-15")
    toffee = add_treat(keeper(), "Toffee", 500, by_turns: true)
    var bars = Map<Text, Int>()
    for week in 1..=37 {
      open_next_week(keeper())
      turns = keeper().send(Server.turns.list(toffee)).filter(turn => turn.week == week)
      expect turns.size == if week <= 18 { 13 } else { 14 }
      for turn in turns {
        order_treat(signed_in(turn.name.lower_ascii()), toffee, 1)
        bars.get_or_insert(turn.name, 0) += 1
      }

      hand_out_all(keeper())
      expect (bars.size == 45) == (week >= 4)
    }

    expect bars.count((_, count) => count == 12) == 5
      and bars.count((_, count) => count == 11) == 40
    expect on_shelf(keeper(), toffee) == 0
  })
}

test "over 30 fresh starts, everyone has the first turn at least once" {
  set_time_limit(5m)
  var winners = Set<Text>()
  for _ in 0..30 {
    play(() => {
      toffee = stock_toffee(10)
      open_next_week(keeper())
      for name in holders(toffee) { _ = winners.add(name) }
    })
  }

  expect winners.size == 3
}

// If the lot is fair, each has 30 give or take 4.5, and fewer than 5 once in billions of runs.
test "each treat has its own lot" {
  set_time_limit(2m)
  play(() => {
    _ = stock_toffee(10)
    office = keeper()
    for n in 1..90 { _ = add_treat(office, "Treat {n}", 10, by_turns: true) }

    open_next_week(keeper())
    won = crew.map(name => lines_of(signed_in(name)).size)
    expect won.sum() == 90 and won.all(count => count >= 5)
  })
}

test "the setting starts off, and a storekeeper sets it when adding or editing" with test_tabs {
  play(() => {
    setting = "Share by turns when there's too little for one each"
    tab = keeper().open_tab("/cupboard")
    tab.click("Add treats")
    for name in ["Syrup", "Toffee"] {
      expect not tab.is_checked(setting)
      tab.type("Name", name)
      tab.type("How many there are", "2")
      if name == "Syrup" { tab.click(setting) }
      tab.click("Add")
    }

    treats = keeper().send(Server.cupboard.list())
    expect treats.map(it => it.details.by_turns) == [true, false]
    expect edit_treat(joined("Ann"), treats[1].id, it => { it.by_turns = true }) fails e
      and e.kind is :forbidden

    for treat in treats {
      tab.visit("/cupboard/{treat.id}")
      tab.click("Edit")
      expect tab.is_checked(setting) == treat.details.by_turns
      tab.click(setting)
      tab.click("Save")
    }

    expect keeper().send(Server.cupboard.list()).map(it => it.details.by_turns) == [false, true]
  })
}
