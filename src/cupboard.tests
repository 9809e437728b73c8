import test_tabs { css }
import server/scenarios
import ./account { joined, signed_in }
import ./main { play }

with scenarios

test "the crew sees the treats that a storekeeper has added" with test_tabs {
  play(() => {
    keeper = signed_in("admin")
    _ = keeper.send(Server.cupboard.add(Details { name: "Fudge" }, 90))
    expect keeper.send(Server.cupboard.add(Details { name: " FUDGE" }, 5)) fails e
      and e.message == "The cupboard already has a treat with that name."
    expect joined("ann").open_tab("/").texts(css("td")) == ["Fudge", "90"]
  })
}
