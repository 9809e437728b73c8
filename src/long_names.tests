// This needs a real layout, so it runs in Chromium.
import calls { Seen }
import test_tabs { css }
import server/scenarios
import ../share/goods { Amount }
import ./main { play }
import ./station {
  Station, add_treat, hand_out_all, open_week, order_treat, rename, stocked_station, taking_out,
}
import ./stock

test "the longest names and notes fit on every screen" with scenarios, test_tabs {
  set_time_limit(5m)
  play(() => {
    Station { keeper, ann, .. } = stocked_station()
    rename(keeper, "W".repeat(100))
    treat = add_treat(keeper, "W".repeat(60), 1_000_000)
    scarce = add_treat(keeper, "M".repeat(60), 29, by_turns: true)
    rename(ann, "W".repeat(100))
    open_week(keeper)
    order_treat(keeper, treat, 10_000)
    hand_out_all(keeper)
    order_treat(keeper, treat, 30_000)
    expected = Seen.of(Amount { count: 990_000, unit: :bar })
    keeper.send(Server.stock.recount(treat, expected, 10_000, "W".repeat(200)))
    unshared = add_treat(keeper, "N".repeat(60), 1_000_000)
    keeper.send(taking_out(unshared, 1_000_000, reason: "W".repeat(200)))

    tab = keeper.open_tab("/")
    tab.resize(each(1280, 390), 800)
    screens: List<Text> = [
      "/",
      "/cupboard",
      "/cupboard/{treat}",
      "/cupboard/{scarce}",
      "/cupboard/{unshared}",
      "/orders",
      "/counter",
      "/weeks",
      "/crew",
      "/account",
    ]
    spilling = screens.filter(screen => {
      tab.visit(screen)
      for summary in tab.texts(css("summary")) { tab.click(summary) }
      tab.overflows_horizontally(css("html, main, .card, .alert, .list small"))
    })

    expect spilling == []
  })
}
