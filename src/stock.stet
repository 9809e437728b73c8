// How a storekeeper enters treats, counts them and takes some out.
import calls { Edit, Seen }
import server/backend { Staff, Tx }
import ../share/goods { Amount, Count, Details, Note, Quantity, Reason, Unit }
import ./access
import ./rules
import ./state { State, Stocktake, TakeOut, Treat }
import ./treat_names { name_key }

export mutation add(_: Staff, edit db: State, edit tx: Tx, details: Details, count: Count) -> Text {
  id = tx.new_id()
  check_name_is_free(db, id, details.name)
  db.treats.insert(id, Treat { details, on_shelf: count })
  record_count(edit db, edit tx, id, 0, count, "")
  id
}

export mutation describe(_: Staff, edit db: State, id: Text, change: Edit<Details>) -> Details {
  treat = access.treat(db, id)
  details = change.over(treat.details)

  // An earlier build may have saved two treats under one name, and both can still be edited.
  if details.name != treat.details.name { check_name_is_free(db, id, details.name) }
  if details.unit != treat.details.unit and db.has_been_shared(id) {
    fail calls.invalid("Its allowances are in {treat.details.unit.plural}, so that can't change.")
  }

  db.treats.put(id, Treat { ..treat, details })
  details
}

// If something is handed out during a count, then the count may be wrong. So it comes with what the
// shelf was `expected` to have.
export mutation recount(
  _: Staff,
  edit db: State,
  edit tx: Tx,
  id: Text,
  expected: Seen<Amount>,
  count: Count,
  note: Note,
) {
  treat = access.treat(db, id)
  expected.check_unchanged(Amount { count: treat.on_shelf, unit: treat.details.unit })
  db.treats.put(id, Treat { ..treat, on_shelf: count })
  record_count(edit db, edit tx, id, treat.on_shelf, count, note)
}

// For a party, or anything else that's nobody's order. What has been promised stays on the shelf.
export mutation take_out(
  _: Staff,
  edit db: State,
  edit tx: Tx,
  id: Text,
  unit: Seen<Unit>,
  quantity: Quantity,
  reason: Reason,
) {
  claim succeeds
    == ((old db).treats.row(id) is some(was)
      and was.details.unit == unit.value
      and quantity <= was.on_shelf
      and rules.shortfall(old db, id) + quantity <= 0)

  // The rules see that the shelf follows the record, and this that the record is what was asked.
  claim if succeeds {
    any record_id: Text {
      (old db).take_outs.row((id, record_id)) is none
        and db.take_outs.row((id, record_id))
          == TakeOut { at: tx.now, keeper_id: tx.user_id, quantity, reason }
    }
  }

  treat = access.treat(db, id)
  unit.check_unchanged(treat.details.unit)
  check_can_spare(treat, db.promised(id), quantity)
  db.treats.put(id, Treat { ..treat, on_shelf: treat.on_shelf - quantity })
  db.take_outs.insert((id, tx.new_id()), TakeOut {
    at: tx.now,
    keeper_id: tx.user_id,
    quantity,
    reason,
  })
}

fn check_can_spare(treat: Treat, promised: Int, quantity: Quantity) {
  unit = treat.details.unit
  spare = treat.on_shelf - promised
  if promised > 0 and quantity > spare {
    most = if spare > 0 { "Only {unit.amount(spare)}" } else { "None" }
    fail calls.invalid(
      "{most} can be taken out. The shelf has {unit.amount(treat.on_shelf)}, and the crew has been promised {promised.with_commas()}.",
      field: "quantity",
    )
  }

  if quantity > treat.on_shelf {
    fail calls.invalid("The shelf only has {unit.amount(treat.on_shelf)}.", field: "quantity")
  }
}

// For a treat that was entered by mistake. Its counts and take-outs stay on record.
export mutation remove(_: Staff, edit db: State, id: Text, seen: Seen<Details>) {
  treat = access.treat(db, id)
  seen.check_unchanged(treat.details)
  if db.has_been_shared(id) {
    fail calls.invalid("It has been part of a week, so it stays. If it's all gone, count it as 0.")
  }

  // This can't happen, since a treat has no rations until it's shared. The prover doesn't know
  // that, and needs this line to show that the totals still add up once the treat has gone.
  if treat.set_aside > 0 or treat.handed_out > 0 { panic("only a shared treat can be ordered") }
  db.treats.remove(id)
}

fn record_count(edit db: State, edit tx: Tx, id: Str, expected: Size, found: Count, note: Note) {
  db.stocktakes.insert((id, tx.new_id()), Stocktake {
    at: tx.now,
    counter_id: tx.user_id,
    expected,
    found,
    note,
  })
}

fn check_name_is_free(db: State, id: Str, name: Str) {
  wanted = name_key(name)
  for row in db.treats.all() {
    if row.key() != id and name_key(row.value().details.name) == wanted {
      fail calls.invalid("The cupboard already has a treat with that name.")
    }
  }
}
