// Names may repeat, so the counter has to tell people apart by their addresses.
import calls { Edit }
import test_tabs { css, in_row }
import server/scenarios { TestClient }
import ./account
import ./main { play }
import ./orders { order_treat }
import ./station { Station, open_station }
import ./stock { on_shelf }

with scenarios, test_tabs

fn rename(member: TestClient, name: Str) {
  _ = member.send(Server.account.rename(Edit.of(member.send(Server.account.me()).name, name)))
}

test "the storekeeper finds and serves the right one of two people called Ann" {
  play(() => {
    Station { keeper, ann, bo, fudge, .. } = open_station()
    rename(bo, "Ann")
    order_treat(bo, fudge, 3)
    order_treat(ann, fudge, 2)

    tab = keeper.open_tab("/counter")
    expect tab.texts(css(".parcel .person")) == ["Ann ann@example.com", "Ann bo@example.com"]
    expect tab.texts(css(".parcel strong")) == ["2 bars", "3 bars"]
    tab.type(css("[type=search]"), "bo@example")
    expect tab.texts(css(".parcel strong")) == ["3 bars"]
    tab.type(css("[type=search]"), "Ann")
    expect tab.texts(css(".parcel strong")) == ["2 bars", "3 bars"]

    tab.click(in_row("bo@example.com", css("button.primary")))
    expect on_shelf(ann, fudge) == 97
    expect tab.texts(css(".receipts .person")) == ["Ann bo@example.com"]
    tab.click(css(".parcel button", text: "Cancel order"))
    expect tab.is_visible("Cancel the week 1 order from ann@example.com (Ann)?")
  })
}
