// What the screens say about turns.
import test_tabs { css, in_row }
import server/scenarios { wait }
import ../share/forecast { Pace }
import ../share/goods { Details }
import ./main { play }
import ./people
import ./station {
  add_treat, count_shelf, crew, edit_treat, holders, id_of, keeper, listing, open_next_week, rename,
  set_wanted, shown, signed_in, stock_toffee, take_next_week,
}
import ./stock
import ./turns

with scenarios, test_tabs

fn remarks(name: Str) -> List<Text> { shown(signed_in(name), "/", ".tastes small") }

test "the plan shows the number of turns, and a week doesn't open with another number" {
  play(() => {
    toffee = stock_toffee(25)
    tab = keeper().open_tab("/weeks")
    expect tab.texts(css(".plan td")) == ["Toffee", "25", "10", "3", "2 turns"]
    tab.click("Open week 1")
    count_shelf(keeper(), toffee, 19)
    wait(5s)
    tab.click("Open it")
    expect holders(toffee) == [] and tab.texts(css(".plan strong")) == ["1 turn"]

    count_shelf(keeper(), toffee, 9)
    tab.reload()
    expect tab.texts(css(".plan strong")) == ["0 bars"]
  })
}

test "the first screen says whether it's your turn, whatever the setting has since become" {
  play(() => {
    toffee = stock_toffee(10)
    _ = add_treat(keeper(), "Fudge", 30)
    open_next_week(keeper())
    edit_treat(keeper(), toffee, it => { it.by_turns = each(true, false) })
    lucky = holders(toffee)[0]
    tab = signed_in(lucky).open_tab("/")
    expect tab.texts(css(".treat a")) == ["Toffee", "Fudge"]
    expect tab.texts(css(".allowance strong")) == ["1 bar", "1 bar"]
    expect tab.texts(css(".treat:first-child .badge")) == ["Your turn"]
    expect tab.count(css(".treat .badge")) == 1
    expect remarks(lucky) == []
    tab.click("More Toffee")
    tab.click("Save order")
    expect tab.is_visible("Your order is in, with 1 treat to collect.")

    for other in crew.filter(name => name != lucky) {
      expect signed_in(other).open_tab("/").texts(css(".allowance")) == ["Up to 1 bar"]
      expect remarks(other) == ["Not your turn this week"]
      set_wanted(other, toffee, false)
      expect remarks(other) == ["Opted out"]
    }
  })
}

test "too few for one each has a 'yet' exactly when waiting can help" {
  play(() => {
    toffee = stock_toffee(2, by_turns: false)
    _ = add_treat(keeper(), "Halva", 3)
    open_next_week(keeper())
    expect remarks("Ann") == ["Too few for one each", "Too few for one each yet"]
    set_wanted("Bo", toffee, false)
    expect remarks("Ann") == ["Too few for one each yet", "Too few for one each yet"]
  })
}

test "the cupboard and a treat's page show turns in place of an allowance, for past weeks too" {
  play(() => {
    toffee = stock_toffee(19)
    _ = take_next_week(toffee)
    open_next_week(keeper())
    tab = signed_in("Bo").open_tab("/cupboard")
    expect tab.texts(css("td"))[..3] == ["Toffee", "18 bars", "2 turns"]

    edit_treat(keeper(), toffee, it => { it.by_turns = false })
    tab.visit("/cupboard/{toffee}")
    expect tab.texts(css(".stats dd")) == ["18 bars", "0 bars", "2 turns", "3 people"]
    expect tab.texts(css("td"))[..6] == ["Week 2, Mar 8", "18", "9", "3", "2 turns", "0 of 2"]
    expect tab.texts(css("td"))[6..12] == ["Week 1, Mar 1", "19", "10", "3", "1 turn", "1 of 1"]
  })
}

test "two bottles are saved for the last two weeks, once a storekeeper sets them to go by turns" {
  set_time_limit(2m)
  play(() => {
    _ = stock_toffee(7, by_turns: false)
    syrup = keeper().send(Server.stock.add(Details { name: "Syrup", unit: :bottle }, 2))
    open_next_week(keeper())
    without_turns: List<Text> = ["Too few for one each yet", "Too few for one each"]
    expect remarks("Ann") == without_turns
    expect edit_treat(signed_in("Ann"), syrup, it => { it.by_turns = true }) fails e
      and e.kind is :forbidden

    edit_treat(keeper(), syrup, it => { it.by_turns = true })
    tab = signed_in("Ann").open_tab("/cupboard")
    expect tab.texts(in_row("Syrup", css(".runway")))
      == ["Saved until Apr 26, 2027, then one turn a week"]
    tab.close()
    expect remarks("Ann") == without_turns

    expect take_next_week(syrup) == []
    expect remarks("Ann") == ["Too few for one each yet", "No turns yet"]
    for _ in 3..=8 { expect take_next_week(syrup) == [] }
    (ninth, tenth) = (take_next_week(syrup), take_next_week(syrup))
    expect ninth.size == 1 and tenth.size == 1 and ninth != tenth
  })
}

// From March 8 there are 23 bars of toffee for nine weeks. The bars' scale is 22 weeks.
test "the forecast, the slider and the chart follow the setting" {
  play(() => {
    toffee = stock_toffee(25)
    _ = add_treat(keeper(), "Fudge", 100, by_turns: true)
    open_next_week(keeper())
    tab = signed_in("Ann").open_tab("/cupboard")
    expect tab.texts(css("td"))[..5]
      == ["Fudge", "100 bars", "3 each", "3 each", "Lasts just until the flight"]
    expect tab.texts(css("td"))[5..]
      == ["Toffee", "25 bars", "2 turns", "2 turns", "By turns, 2 a week"]
    expect tab.attribute(css("tr:last-child .bar"), "style") == "width: 40%;"
    tab.type("Weeks late", "3")
    expect tab.texts(css("td"))[7..] == ["2 turns", "1 turn", "By turns, 1 a week"]

    tab.visit("/cupboard/{toffee}")
    expect tab.is_visible("By turns, 2 a week")
    expect tab.is_visible("If every allowance is taken: 0 bars left over")
    tab.click("The forecast in figures")
    expect tab.texts(css("details td:last-child"))
      == ["23", "21", "19", "17", "15", "12", "9", "6", "3", "0"]

    edit_treat(keeper(), toffee, it => { it.by_turns = false })
    tab.reload()
    expect tab.is_visible("Saved until Mar 22, 2027, then one a week")
    expect tab.is_visible("If every allowance is taken: 2 bars left over")
  })
}

test "a week that had turns counts toward the pace, and one that had none doesn't" {
  play(() => {
    toffee = stock_toffee(9)
    expect take_next_week(toffee) == [] and take_next_week(toffee).size == 1
    open_next_week(keeper())
    open_next_week(keeper())
    expect listing(keeper(), toffee).outlook.recent == Pace { ordered: 1, allowed: 2, weeks: 2 }
  })
}

// Bo calls himself Ann. Only she wants the toffee in week 1, so that's an allowance and not a turn.
test "a storekeeper sees who had each week's turns, and a crew member only their own" {
  play(() => {
    toffee = stock_toffee(10)
    rename(signed_in("Bo"), "Ann")
    set_wanted("admin", toffee, false)
    set_wanted("Bo", toffee, false)
    expect take_next_week(toffee) == ["Ann"]
    set_wanted("Bo", toffee, true)
    expect take_next_week(toffee) == ["Bo"]
    set_wanted("admin", toffee, true)
    count_shelf(keeper(), toffee, 16)
    expect take_next_week(toffee) == ["admin", "Ann"]

    tab = keeper().open_tab("/cupboard/{toffee}")
    expect tab.texts(css(".turns td:first-child"))
      == ["Week 3, Mar 15", "Week 3, Mar 15", "Week 2, Mar 8"]
    expect tab.texts(css(".turns .person > span")) == ["Admin", "Ann", "Ann"]
    expect tab.texts(css(".turns small"))
      == ["admin@example.com", "ann@example.com", "bo@example.com"]

    for (name, week) in [("Ann", "Week 3, Mar 15"), ("Bo", "Week 2, Mar 8")] {
      own = signed_in(name).open_tab("/cupboard/{toffee}")
      expect own.texts(css(".turns li")) == [week] and not own.screen().contains("@example.com")
      expect signed_in(name).send(Server.turns.list(toffee)) fails e and e.kind is :forbidden
    }
  })
}

test "someone who never accepts has a turn, which shows once their invitation is withdrawn" {
  play(() => {
    toffee = stock_toffee(10)
    _ = keeper().send(Server.people.invite("Cy", "cy@example.com", :crew))
    weeks = List.filled_by(4, _ => take_next_week(toffee))
    expect weeks.count(names => names.is_empty()) == 1
    row = 3 - (weeks.find_where(names => names.is_empty()) else panic("one is Cy's"))

    tab = keeper().open_tab("/cupboard/{toffee}")
    var cells = tab.texts(css(".turns td:last-child"))
    expect cells.size == 4 and cells[row].ends_with("cy@example.com")
    keeper().send(Server.people.withdraw(id_of(keeper(), "cy")))
    tab.reload()
    cells[row] = "Invitation withdrawn"
    expect tab.texts(css(".turns td:last-child")) == cells
  })
}
