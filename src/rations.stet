// Changing a ration, together with the totals that it's part of.
import server/private_rows { Private }
import ./access
import ./state { Ration, RationKey, State }

// `was` has to be the ration that's saved now.
pub fn save(edit db: State, key: RationKey, was: Ration, now: Ration) {
  var treat = access.treat(db, was.treat_id)
  treat.set_aside = treat.set_aside + now.waiting() - was.waiting()
  treat.on_shelf = treat.on_shelf + was.handed_out - now.handed_out
  treat.handed_out = treat.handed_out + now.handed_out - was.handed_out
  db.treats.put(was.treat_id, treat)

  total = db.total_ordered(was.treat_id, was.week) + now.ordered - was.ordered
  db.order_totals.put((was.treat_id, was.week), total)
  db.rations.put(key, Private(key.1, now))
}
