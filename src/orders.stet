// A crew member's own orders.
import calls { Edit }
import time { Date }
import server/backend { Tx, User }
import ../share/goods { Count, Details }
import ./access { Viewer }
import ./counter { OrderId, Parcel }
import ./loop_proofs
import ./rations
import ./state { Ration, State }
import ./totals

pub data Line {
  key treat_id: Text,
  details: Details,
  allowance: Int,
  is_turn: Bool,
  ordered: Count,
  handed_out: Int,
}

pub data Order { key week: Int, monday: Date, lines: List<Line> }
pub data Portion { key treat_id: Text, quantity: Count }

// `parcel` is the part of it that's still waiting.
pub data PastOrder { order: Order, parcel: Parcel }

// The open week's order, with a line for each treat that the user may have. It's none before
// week 1.
export query current(user: User, db: State) -> Order? { order_of(db, Viewer.of(user), db.week) }

// Gives the newest first, and leaves out the weeks in which the user ordered nothing.
export query history(user: User, db: State) -> List<PastOrder> {
  viewer = Viewer.of(user)
  db.weeks.all().reversed().keys().filter_map(week => {
    order = try order_of(db, viewer, week)
    if order.lines.all(line => line.ordered == 0) { return none }
    PastOrder { order, parcel: counter.parcel_of(db, viewer, OrderId { week, person_id: user.id }) }
  })
}

// `week` is the one that the person was shown, so that a late order isn't taken for the next
// week's.
export mutation place(
  edit db: State,
  edit tx: Tx,
  week: Int,
  change: Edit<List<Portion>>,
) -> List<Portion> {
  if week != db.week { fail calls.invalid("Week {week} isn't open for orders.") }

  viewer = Viewer.making(tx)
  for portion in change.over(portions(db, viewer)) {
    invariant loop_proofs.only_changes_orders(old db, db, tx)
    invariant loop_proofs.adds_no_shortfall(old db, db)
    invariant if totals.add_up(old db) { totals.add_up(db) }

    order_portion(edit db, viewer, portion)
  }

  portions(db, viewer)
}

fn order_portion(edit db: State, viewer: Viewer, portion: Portion) {
  // An allowance is good whatever the shelf, the flight, the opt-outs and others' orders now are.
  spec own_key = (old db.week, viewer.id, portion.treat_id)
  claim if (old db).treats.row(portion.treat_id) is not none
      and (old db).rations.row(own_key)?.owner == viewer.id
      and loop_proofs.ration_at(old db, own_key) is some(was) {
    succeeds == (was.handed_out <= portion.quantity <= was.allowance)
      and (fails or loop_proofs.ration_at(db, own_key)?.ordered == portion.quantity)
  }

  details = access.treat(db, portion.treat_id).details
  key = (db.week, viewer.id, portion.treat_id)
  ration = access.ration(db, viewer, key) else {
    if portion.quantity == 0 { return }
    fail calls.invalid("You have no allowance of {details.name} this week.")
  }

  rations.save(edit db, key, ration, with_order(ration, portion.quantity, details))
}

fn with_order(ration: Ration, quantity: Count, details: Details) -> Ration {
  // Nothing else can stop an order, so an allowance is good whatever the others have done.
  claim succeeds == (ration.handed_out <= quantity <= ration.allowance)
  claim if succeeds { result == Ration { ..ration, ordered: quantity } }

  Details { name, unit, .. } = details
  if quantity > ration.allowance {
    fail calls.invalid("Your allowance of {name} is {unit.amount(ration.allowance)}.")
  }

  if quantity < ration.handed_out {
    fail calls.invalid("You've already been handed {unit.amount(ration.handed_out)} of {name}.")
  }

  Ration { ..ration, ordered: quantity }
}

fn portions(db: State, viewer: Viewer) -> List<Portion> {
  lines = order_of(db, viewer, db.week)?.lines else return []
  lines.map(line => Portion { treat_id: line.treat_id, quantity: line.ordered })
}

fn order_of(db: State, viewer: Viewer, week: Int) -> Order? {
  monday = (try db.weeks.get(week)).opened_on.monday()
  own = access.rations_of(db, viewer, week, viewer.id).filter(ration => ration.allowance > 0)
  lines = own.map(ration => Line {
    treat_id: ration.treat_id,
    details: db.details_of(ration),
    allowance: ration.allowance,
    is_turn: db.turns_in(ration.treat_id, week) > 0,
    ordered: ration.ordered,
    handed_out: ration.handed_out,
  })

  Order { week, monday, lines }
}
