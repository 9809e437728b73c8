// The tests behind `State.rules`. Each compares the State before a change with the one after it.
import server/saved_state { Tx }
import ./roles { Role }
import ./state { State }

fn is_storekeeper(tx: Tx) -> Bool { tx.role >= Role.storekeeper.rank() }

// ## Who may change what

pub fn storekeeper_keeps_crew_list(before: State, after: State, tx: Tx) -> Bool {
  is_storekeeper(tx) or after.people.all_changes(before.people, (id, was, now) => {
    id == tx.user_id and was?.has_share == now?.has_share
  })
}

pub fn storekeeper_keeps_store(before: State, after: State, tx: Tx) -> Bool {
  is_storekeeper(tx)
    or (after.first_flight == before.first_flight
      and after.treats.all_changes(before.treats, (_, _, _) => false)
      and after.stocktakes.all_changes(before.stocktakes, (_, _, _) => false))
}

pub fn opt_outs_are_own(before: State, after: State, tx: Tx) -> Bool {
  after.opt_outs.all_changes(before.opt_outs, (key, _, _) => key.0 == tx.user_id)
}

// ## Stock

pub fn shelf_is_accounted_for(before: State, after: State) -> Bool {
  is_recorded = after.treats.all_changes(before.treats, (id, was, now) => {
    treat = now else return true
    was?.on_shelf == treat.on_shelf
      or after.stocktakes.count_under(id) > before.stocktakes.count_under(id)
  })

  is_recorded and after.stocktakes.all_old_rows(before.stocktakes, _ => false)
}
