import server/scenarios { TestClient, wait }
import ./main { play }
import ./orders { allowances, order_treat }
import ./station { Station, open_station }
import ./stock { count_shelf, on_shelf }

with scenarios

pub fn parcels(keeper: TestClient) -> List<Parcel> {
  keeper.send(Server.counter.waiting()).map(named => named.parcel)
}

pub fn hand_out_all(keeper: TestClient) {
  while parcels(keeper).first() is some(parcel) {
    keeper.send(Server.counter.hand_out(Seen.of(parcel)))
  }
}

pub fn latest_receipt(keeper: TestClient) -> Seen<Receipt> {
  Seen.of(keeper.send(Server.counter.handed_out())[0].receipt)
}

test "an order is handed out once, and its owner can then order only the rest" {
  play(() => {
    Station { keeper, ann, fudge, .. } = open_station()
    order_treat(ann, fudge, 2)
    handing_out = Server.counter.hand_out(Seen.of(parcels(keeper)[0]))
    expect ann.send(handing_out) fails e and e.kind is :forbidden
    keeper.send(handing_out)
    expect keeper.send(handing_out) fails e
      and e.message == "That order has been handed out or canceled."
    expect on_shelf(ann, fudge) == 98

    expect order_treat(ann, fudge, 1) fails e
      and e.message == "You've already been handed 2 bars of Fudge."
    order_treat(ann, fudge, 3)
    expect parcels(keeper)[0].lines.map(line => line.waiting) == [1]
  })
}

test "an order isn't handed out if it has changed since the storekeeper saw it" {
  play(() => {
    Station { keeper, ann, fudge, .. } = open_station()
    order_treat(ann, fudge, 1)
    seen = Seen.of(parcels(keeper)[0])
    order_treat(ann, fudge, 3)
    expect keeper.send(Server.counter.hand_out(seen)) fails e and e.code == "changed_elsewhere"
    expect on_shelf(ann, fudge) == 100
  })
}

test "only its owner or a storekeeper can cancel an order" {
  play(() => {
    Station { keeper, ann, bo, fudge, .. } = open_station()
    order_treat(ann, fudge, 2)
    canceling = Server.counter.cancel(Seen.of(parcels(keeper)[0]))
    expect bo.send(canceling) fails e and e.kind is :not_found
    each(ann, keeper).send(canceling)
    expect parcels(keeper).is_empty() and on_shelf(ann, fudge) == 100
    expect allowances(ann) == ["3 Fudge", "4 Mocha"]
  })
}

test "an undo takes back just the latest hand-out, and only once" {
  play(() => {
    Station { keeper, ann, fudge, mocha, .. } = open_station()
    order_treat(ann, fudge, 1)
    order_treat(ann, mocha, 4)
    hand_out_all(keeper)
    order_treat(ann, fudge, 3)
    hand_out_all(keeper)

    undoing = Server.counter.undo(latest_receipt(keeper))
    keeper.send(undoing)
    expect keeper.send(undoing) fails e and e.message == "That has already been undone."
    expect on_shelf(ann, fudge) == 99 and on_shelf(ann, mocha) == 91
    expect parcels(keeper)[0].lines.map(line => line.waiting) == [2]
  })
}

test "a hand-out can't be undone once the shelf has been counted" {
  play(() => {
    Station { keeper, ann, fudge, .. } = open_station()
    order_treat(ann, fudge, 3)
    hand_out_all(keeper)
    wait(1m)
    count_shelf(keeper, fudge, 100)
    expect keeper.send(Server.counter.undo(latest_receipt(keeper))) fails e
      and e.message.ends_with("Fudge has been counted since.")
  })
}

test "when a count finds too little, only what's there is handed out" {
  play(() => {
    Station { keeper, ann, fudge, .. } = open_station()
    order_treat(ann, fudge, 3)
    count_shelf(keeper, fudge, 2)
    expect hand_out_all(keeper) fails e and e.message == "None of that order is on the shelf."
    expect on_shelf(ann, fudge) == 0 and parcels(keeper)[0].lines[0].waiting == 1
  })
}
