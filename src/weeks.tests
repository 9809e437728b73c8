import test_tabs { css }
import server/scenarios
import ./main { play }
import ./station { stocked_station }

with scenarios

test "each treat is divided among the weeks left and the people who want it" with test_tabs {
  play(() => {
    tab = stocked_station().keeper.open_tab("/weeks")
    expect tab.texts(css(".plan td"))
      == ["Fudge", "100", "10", "3", "3 bars", "Mocha", "95", "10", "2", "4 bars"]
  })
}
