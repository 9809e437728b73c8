// What the screens say about turns.
import test_tabs { css, in_row }
import server/scenarios { wait }
import ./account { signed_in }
import ./main { play }
import ./stock { add_treat, count_shelf, set_by_turns }
import ./turns { crew, holders, keeper, open_next_week, set_wanted, stock_toffee, take_next_week }

with scenarios, test_tabs

fn remarks(name: Str) -> List<Text> { signed_in(name).open_tab("/").texts(css(".tastes small")) }

test "the plan shows the number of turns, and a week doesn't open with another number" {
  play(() => {
    toffee = stock_toffee(25)
    tab = keeper().open_tab("/weeks")
    expect tab.texts(css(".plan td")) == ["Toffee", "25", "10", "3", "2 turns"]
    tab.click("Open week 1")
    count_shelf(keeper(), toffee, 19)
    wait(5s)
    tab.click("Open it")
    expect holders(toffee) == [] and tab.texts(css(".plan strong")) == ["1 turn"]

    count_shelf(keeper(), toffee, 9)
    tab.reload()
    expect tab.texts(css(".plan strong")) == ["0 bars"]
  })
}

test "the first screen says whether it's your turn, whatever the setting has since become" {
  play(() => {
    toffee = stock_toffee(10)
    _ = add_treat(keeper(), "Fudge", 30)
    open_next_week()
    set_by_turns(keeper(), toffee, each(true, false))
    lucky = holders(toffee)[0]
    tab = signed_in(lucky).open_tab("/")
    expect tab.texts(css(".allowance")) == ["Your turn Up to 1 bar", "Up to 1 bar"]
    expect remarks(lucky) == []
    tab.click("More Toffee")
    tab.click("Save order")
    expect tab.is_visible("Your order is in, with 1 treat to collect.")

    for other in crew.filter(name => name != lucky) {
      expect signed_in(other).open_tab("/").texts(css(".allowance")) == ["Up to 1 bar"]
      expect remarks(other) == ["Not your turn this week"]
      set_wanted(other, toffee, false)
      expect remarks(other) == ["Opted out"]
    }
  })
}

test "too few for one each has a 'yet' exactly when waiting can help" {
  play(() => {
    toffee = stock_toffee(2, by_turns: false)
    _ = add_treat(keeper(), "Halva", 3)
    open_next_week()
    expect remarks("Ann") == ["Too few for one each", "Too few for one each yet"]
    set_wanted("Bo", toffee, false)
    expect remarks("Ann") == ["Too few for one each yet", "Too few for one each yet"]
  })
}

test "the cupboard and a treat's page show turns in place of an allowance, for past weeks too" {
  play(() => {
    toffee = stock_toffee(19)
    _ = take_next_week(toffee)
    open_next_week()
    tab = signed_in("Bo").open_tab("/cupboard")
    expect tab.texts(css("td"))[..3] == ["Toffee", "18 bars", "2 turns"]

    set_by_turns(keeper(), toffee, false)
    tab.visit("/cupboard/{toffee}")
    expect tab.texts(css(".stats dd")) == ["18 bars", "0 bars", "2 turns", "3 people"]
    expect tab.texts(css("td"))[..6] == ["Week 2, Mar 8", "18", "9", "3", "2 turns", "0 of 2"]
    expect tab.texts(css("td"))[6..12] == ["Week 1, Mar 1", "19", "10", "3", "1 turn", "1 of 1"]
  })
}
