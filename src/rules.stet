// The tests behind `State.rules`. Each compares the State before a change with the one after it.
import server/saved_state { Tx }
import ./roles { Role }
import ./state { State }

fn is_storekeeper(tx: Tx) -> Bool { tx.role >= Role.storekeeper.rank() }

// ## Who may change what

pub fn storekeeper_keeps_crew_list(before: State, after: State, tx: Tx) -> Bool {
  is_storekeeper(tx) or after.people.all_changes(before.people, (id, was, now) => {
    id == tx.user_id and was?.has_share == now?.has_share
  })
}

pub fn storekeeper_keeps_store(before: State, after: State, tx: Tx) -> Bool {
  is_storekeeper(tx) or after.treats.all_changes(before.treats, (_, _, _) => false)
}
