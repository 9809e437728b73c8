// Who may see and do what. An export that takes `Staff` is only for storekeepers, and any other
// gets its rows from these functions.
import calls
import ./state { State, Treat }

// The whole crew may see every treat.
pub fn treat(db: State, id: Str) -> Treat {
  db.treats.get(id) else fail calls.not_found("That treat isn't in the cupboard.")
}
