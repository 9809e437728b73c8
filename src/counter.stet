// Handing out orders, undoing that, and canceling them.
import calls { Seen }
import server/backend { Now, Staff, Tx }
import ../share/goods { Count, Details }
import ./access { Viewer }
import ./account
import ./loop_proofs
import ./rations
import ./state { database, HandOut, Ration, RationKey, State }
import ./totals

pub data OrderId { week: Int, person_id: Text }

// `available` is less than `waiting` if a count has found too little.
pub data ParcelLine { key treat_id: Text, details: Details, waiting: Int, available: Int }

// The part of an order that hasn't been handed out.
pub data Parcel { order: OrderId, lines: List<ParcelLine> }

pub data ReceiptLine { key treat_id: Text, details: Details, quantity: Int }

// An order's latest hand-out.
pub data Receipt { order: OrderId, at: Moment, lines: List<ReceiptLine> }

// Names may repeat, but addresses don't. These are only for storekeepers.
pub data NamedParcel { name: Text, email: Text, parcel: Parcel }
pub data NamedReceipt { name: Text, email: Text, receipt: Receipt }

const recent_period = 168h

// Gives the oldest week's first, and then goes by name.
export query waiting(staff: Staff) -> List<NamedParcel> {
  db = database.state()
  orders = orders_with(db.rations.all_by(it => it.waiting).keys())
  named = orders.map(order => NamedParcel {
    name: account.name_of(db, order.person_id),
    email: email_of(order),
    parcel: parcel_of(db, Viewer.storekeeper(staff), order),
  })

  named.sorted_by(it => (it.parcel.order.week, it.name[..]))
}

// Gives the last seven days' hand-outs, with the newest first.
export query handed_out(staff: Staff, now: Now) -> List<NamedReceipt> {
  db = database.state()
  recent = db.rations.all_by(it => it.handed_out_at).from(now - recent_period).reversed()
  orders_with(recent.keys()).filter_map(order => NamedReceipt {
    name: account.name_of(db, order.person_id),
    email: email_of(order),
    receipt: try receipt_of(db, Viewer.storekeeper(staff), order),
  })
}

// A query can only read the accounts if it doesn't take `db`.
fn email_of(order: OrderId) -> Text {
  database.members().get(order.person_id)?.name
    else panic("an account that has been used is never removed")
}

// Hands out as much of the order as the shelf has. Any more goes on waiting.
export mutation hand_out(_: Staff, edit db: State, edit tx: Tx, seen: Seen<Parcel>) {
  viewer = Viewer.making(tx)
  Parcel { order, lines } = unchanged_parcel(db, viewer, seen)
  if lines.all(line => line.available == 0) {
    fail calls.invalid("None of that order is on the shelf.")
  }

  for key in keys_of(db, order) {
    invariant loop_proofs.only_changes_hand_outs(old db, db)
    invariant loop_proofs.unsettles_nothing(old db, db)
    invariant loop_proofs.adds_no_shortfall(old db, db)
    invariant if totals.add_up(old db) { totals.add_up(db) }

    ration = access.ration(db, viewer, key) else continue
    quantity = available(db, ration)
    counts = db.stocktakes.count_under(ration.treat_id)
    last_hand_out: HandOut? = if quantity > 0 {
      HandOut { at: tx.now, quantity, counts }
    } else {
      none
    }

    rations.save(edit db, key, ration, Ration {
      ..ration,
      handed_out: ration.handed_out + quantity,
      last_hand_out,
    })
  }
}

// For a hand-out that was marked by mistake. The order goes back to waiting.
export mutation undo(_: Staff, edit db: State, edit tx: Tx, seen: Seen<Receipt>) {
  viewer = Viewer.making(tx)
  receipt = receipt_of(db, viewer, seen.value.order)
    else fail calls.invalid("That has already been undone.")
  seen.check_unchanged(receipt)

  for key in keys_of(db, receipt.order) {
    invariant loop_proofs.only_changes_hand_outs(old db, db)
    invariant loop_proofs.unsettles_nothing(old db, db)
    invariant loop_proofs.adds_no_shortfall(old db, db)
    invariant if totals.add_up(old db) { totals.add_up(db) }

    ration = access.ration(db, viewer, key) else continue
    mistake = ration.last_hand_out else continue
    check_not_counted_since(db, ration, mistake)
    rations.save(edit db, key, ration, Ration {
      ..ration,
      handed_out: ration.handed_out - mistake.quantity,
      last_hand_out: none,
    })
  }
}

// Gives what's waiting back to the store. The order's owner may do this, and so may a storekeeper.
export mutation cancel(edit db: State, edit tx: Tx, seen: Seen<Parcel>) {
  order = unchanged_parcel(db, Viewer.making(tx), seen).order
  give_back(edit db, tx, keys_of(db, order))
}

fn give_back(edit db: State, tx: Tx, keys: [RationKey]) {
  viewer = Viewer.making(tx)
  for key in keys {
    invariant loop_proofs.only_changes_orders(old db, db, tx)
    invariant loop_proofs.adds_no_shortfall(old db, db)
    invariant if totals.add_up(old db) { totals.add_up(db) }

    ration = access.ration(db, viewer, key) else continue
    rations.save(edit db, key, ration, Ration { ..ration, ordered: ration.handed_out })
  }
}

// A count has already found whatever wasn't really handed out, so an undo would add that twice.
fn check_not_counted_since(db: State, ration: Ration, mistake: HandOut) {
  claim succeeds == (db.stocktakes.count_in(:under(ration.treat_id)) <= (mistake.counts else 1))

  if db.stocktakes.count_under(ration.treat_id) > (mistake.counts else 1) {
    name = db.details_of(ration).name
    fail calls.invalid("That can't be undone, because {name} has been counted since.")
  }
}

fn unchanged_parcel(db: State, viewer: Viewer, seen: Seen<Parcel>) -> Parcel {
  parcel = parcel_of(db, viewer, seen.value.order)
  if parcel.lines.is_empty() {
    fail calls.not_found("That order has been handed out or canceled.")
  }

  seen.check_unchanged(parcel)
  parcel
}

pub fn parcel_of(db: State, viewer: Viewer, order: OrderId) -> Parcel {
  all_rations = access.rations_of(db, viewer, order.week, order.person_id)
  lines = all_rations.filter(ration => ration.waiting() > 0).map(ration => ParcelLine {
    treat_id: ration.treat_id,
    details: db.details_of(ration),
    waiting: ration.waiting(),
    available: available(db, ration),
  })

  Parcel { order, lines }
}

fn receipt_of(db: State, viewer: Viewer, order: OrderId) -> Receipt? {
  all_rations = access.rations_of(db, viewer, order.week, order.person_id)
  at = try all_rations.filter_map(ration => ration.last_hand_out?.at).max()
  lines = all_rations.filter_map(ration => ReceiptLine {
    treat_id: ration.treat_id,
    details: db.details_of(ration),
    quantity: try ration.last_hand_out?.quantity,
  })

  Receipt { order, at, lines }
}

fn available(db: State, ration: Ration) -> Count {
  min(ration.waiting(), access.treat(db, ration.treat_id).on_shelf)
}

fn keys_of(db: State, order: OrderId) -> List<RationKey> {
  db.rations.all().under((order.week, order.person_id)).keys()
}

// Lists each order once, where its first ration comes.
fn orders_with(keys: [RationKey]) -> List<OrderId> {
  var found = Set<OrderId>(), orders = List<OrderId>()
  for (week, person_id, _) in keys {
    order = OrderId { week, person_id }
    if found.add(order) { orders.push(order) }
  }

  orders
}
