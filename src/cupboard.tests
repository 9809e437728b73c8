// Scenes about the cupboard as it stands this week. Those about the weeks ahead are in
// forecasts.tests.
import test_tabs { css, in_row }
import server/scenarios
import ./main { play }
import ./station {
  Station, add_treat, count_shelf, listing, open_station, open_week, order_treat, stocked_station,
}

with scenarios

test "a treat is short by what's been promised and isn't on the shelf" with test_tabs {
  play(() => {
    Station { keeper, ann, fudge, .. } = open_station()
    order_treat(ann, fudge, 2)
    count_shelf(keeper, fudge, 9)
    expect listing(ann, fudge).short_by == 0
    count_shelf(keeper, fudge, 1)
    expect ann.open_tab("/cupboard").has_text(css(".alert"), "Fudge is 8 bars short")
  })
}

// Nine bars are promised, however many have been ordered so far.
test "each screen that offers, lists or hands out a treat warns exactly when it's short"
    with test_tabs {
  set_time_limit(2m)
  play(() => {
    Station { keeper, ann, fudge, .. } = open_station()
    order_treat(ann, fudge, each(0, 3))
    found = each(0, 3, 8, 9, 10)
    count_shelf(keeper, fudge, found)

    tab = keeper.open_tab("/")
    screens: List<Text> = ["/", "/cupboard", "/cupboard/{fudge}", "/counter"]
    wrong = screens.filter(screen => {
      tab.visit(screen)
      tab.is_visible(css(".alert.warning")) != (found < 9)
    })

    expect wrong == []
  })
}

test "this week's figure says whether it's for each person, a number of turns or nothing"
    with test_tabs {
  set_time_limit(2m)
  play(() => {
    Station { keeper, ann, .. } = stocked_station()
    (stock, listed, on_its_page) = each(
      (100, "3 each", "3 bars each"),
      (30, "1 each", "1 bar each"),
      (20, "2 turns", "2 turns"),
      (5, "0", "0 bars"),
    )
    candy = add_treat(keeper, "Candy", stock, by_turns: true)
    open_week(keeper)

    tab = ann.open_tab("/cupboard")
    expect tab.texts(css("th"))[2..4] == ["This week", "Likely next week"]
    expect tab.texts(css("td"))[2..4] == [listed, listed]
    tab.visit("/cupboard/{candy}")
    expect tab.texts(css(".stats dt"))[2] == "This week"
    expect tab.texts(css(".stats dd"))[2] == on_its_page
  })
}

test "the cupboard says why a treat has no allowance, this week or next" with test_tabs {
  play(() => {
    Station { keeper, ann, mocha, .. } = stocked_station()
    for member in [copy keeper, copy ann] { member.send(Server.tastes.set_wanted(mocha, false)) }
    _ = (add_treat(keeper, "Nougat", 0), add_treat(keeper, "Toffee", 2))
    open_week(keeper)

    tab = ann.open_tab("/cupboard")
    expect tab.texts(in_row("Mocha", css("td")))[2..] == ["0", "0", "Nobody wants it"]
    expect tab.texts(in_row("Nougat", css("td")))[2..] == ["0", "0", "None left to divide"]
    expect tab.texts(in_row("Toffee", css("td")))[2..] == ["0", "0", "Too few for one each"]
    tab.visit("/cupboard/{mocha}")
    expect tab.texts(css(".stats dt"))[2..] == ["This week", "Wanted by"]
    expect tab.texts(css(".stats dd"))[2..] == ["0 bars", "0 people"]
  })
}
