// What the saved totals stand for. `State.invariants` tests that on the rows, and this says it in a
// form that can be proved. None of this runs.
import ./loop_proofs { contents }
import ./state { Ration, State }

pub spec fn add_up(db: State) -> Bool { orders_add_up(db) and shares_add_up(db) }

pub proof fn a_new_state_adds_up() { claim add_up(State {}) }

pub spec fn orders_add_up(db: State) -> Bool {
  set_aside_is_right = every id: Text { (db.treats.row(id)?.set_aside else 0) == waiting(db, id) }
  handed_out_is_right = every id: Text {
    (db.treats.row(id)?.handed_out else 0) == handed_out(db, id)
  }

  ordered_is_right = every key: (Text, Int) {
    (db.order_totals.row(key) else 0) == ordered(db, key)
  }

  set_aside_is_right and handed_out_is_right and ordered_is_right
}

pub spec fn shares_add_up(db: State) -> Bool {
  every key: (Text, Int) { undealt(db, key) == 0 }
}

// How much of a treat's share for a week is in nobody's allowance.
pub spec fn undealt(db: State, key: (Text, Int)) -> Int {
  total = if db.shares.row(key) is some(share) {
    share.each * share.takers + share.turns()
  } else {
    0
  }

  total - allowed(db, key)
}

spec fn waiting(db: State, treat_id: Text) -> Int {
  db.rations.sum(stored => if contents(stored) is some(ration) and ration.treat_id == treat_id {
    ration.ordered - ration.handed_out
  } else {
    0
  })
}

spec fn handed_out(db: State, treat_id: Text) -> Int {
  db.rations.sum(stored => if contents(stored) is some(ration) and ration.treat_id == treat_id {
    ration.handed_out
  } else {
    0
  })
}

spec fn ordered(db: State, key: (Text, Int)) -> Int {
  db.rations.sum(
    stored => if contents(stored) is some(ration) and (ration.treat_id, ration.week) == key {
      ration.ordered
    } else {
      0
    }
  )
}

pub spec fn allowed(db: State, key: (Text, Int)) -> Int {
  db.rations.sum(
    stored => if contents(stored) is some(ration) and (ration.treat_id, ration.week) == key {
      ration.allowance
    } else {
      0
    }
  )
}
