// Who may see and do what. An export that takes `Staff` is only for storekeepers, and any other
// gets its rows from these functions.
import calls
import server/backend { Staff, Tx, User }
import server/private_rows
import ./roles { Role }
import ./state { Person, Ration, RationKey, State, Treat }

pub fn keeps_store(user: User) -> Bool { user.role >= Role.storekeeper.rank() }

pub fn person(db: State, id: Str) -> Person {
  db.people.get(id) else fail calls.not_found("That person isn't on the crew list.")
}

// The whole crew may see every treat.
pub fn treat(db: State, id: Str) -> Treat {
  db.treats.get(id) else fail calls.not_found("That treat isn't in the cupboard.")
}

pub fn own_opt_outs(db: State, user: User) -> List<Text> {
  db.opt_outs.all().under(user.id).keys().map(((_, treat_id)) => treat_id)
}

// Who is asking. Only this module can make one, so an export can't ask as someone else.
pub check Viewer { pub readonly id: Text, keeps_store: Bool }

pub fn Viewer.of(user: User) -> Viewer { Viewer { id: user.id, keeps_store: keeps_store(user) } }

pub fn Viewer.storekeeper(staff: Staff) -> Viewer { Viewer { id: staff.id, keeps_store: true } }

pub fn Viewer.making(tx: Tx) -> Viewer {
  Viewer { id: tx.user_id, keeps_store: tx.role >= Role.storekeeper.rank() }
}

// Returns none if there's no such ration, or if the viewer may not see it.
pub fn ration(db: State, viewer: Viewer, key: RationKey) -> Ration? {
  claim if result is not none {
    viewer.keeps_store or db.rations.row(key)?.owner == viewer.id
  }

  (_, person_id, _) = key
  if person_id != viewer.id and not viewer.keeps_store { return none }
  stored = try db.rations.get(key)
  try stored.read(private_rows.read_as(person_id))
}

pub fn rations_of(db: State, viewer: Viewer, week: Int, person_id: Str) -> List<Ration> {
  claim if person_id != viewer.id and not viewer.keeps_store { result.is_empty() }

  db.rations.all().under((week, person_id)).keys().filter_map(key => ration(db, viewer, key))
}
