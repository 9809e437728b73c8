// Who may see and do what. An export that takes `Staff` is only for storekeepers, and any other
// gets its rows from these functions.
import calls
import server/backend { User }
import ./roles { Role }
import ./state { Person, State, Treat }

pub fn keeps_store(user: User) -> Bool { user.role >= Role.storekeeper.rank() }

pub fn person(db: State, id: Str) -> Person {
  db.people.get(id) else fail calls.not_found("That person isn't on the crew list.")
}

// The whole crew may see every treat.
pub fn treat(db: State, id: Str) -> Treat {
  db.treats.get(id) else fail calls.not_found("That treat isn't in the cupboard.")
}

pub fn own_opt_outs(db: State, user: User) -> List<Text> {
  db.opt_outs.all().under(user.id).keys().map(((_, treat_id)) => treat_id)
}
