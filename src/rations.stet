// Changing a ration, together with the totals that it's part of.
import server/private_rows { Private }
import ./access
import ./loop_proofs
import ./state { Ration, RationKey, State }
import ./totals

pub fn save(edit db: State, key: RationKey, was: Ration, now: Ration) {
  require key.0 == was.week and key.2 == was.treat_id
  proved require identical(loop_proofs.ration_at(db, key), some(was))
  proved require loop_proofs.have_same_terms(was, now)
  claim succeeds == ((old db).treats.row(was.treat_id) is not none)
  claim if succeeds and totals.orders_add_up(old db) { totals.orders_add_up(db) }
  claim if succeeds and totals.shares_add_up(old db) { totals.shares_add_up(db) }
  claim if succeeds { loop_proofs.saves_ration(old db, db, key, was, now) }

  // Only adding to an earlier week's order would promise more.
  claim if succeeds and (was.week == db.week or now.ordered <= was.ordered) {
    loop_proofs.adds_no_shortfall(old db, db)
  }

  var treat = access.treat(db, was.treat_id)
  treat.set_aside = treat.set_aside + now.waiting() - was.waiting()
  treat.on_shelf = treat.on_shelf + was.handed_out - now.handed_out
  treat.handed_out = treat.handed_out + now.handed_out - was.handed_out
  db.treats.put(was.treat_id, treat)

  total = db.total_ordered(was.treat_id, was.week) + now.ordered - was.ordered
  db.order_totals.put((was.treat_id, was.week), total)
  db.rations.put(key, Private(key.1, now))
}
