// Opting out of treats.
import server/backend { Tx, User }
import ./access
import ./rules
import ./state { State }

// The ids of the treats that the user never wants.
export query opted_out(user: User, db: State) -> List<Text> { access.own_opt_outs(db, user) }

export mutation set_wanted(edit db: State, edit tx: Tx, id: Text, is_wanted: Bool) {
  _ = access.treat(db, id)
  if is_wanted {
    db.opt_outs.remove((tx.user_id, id))
  } else {
    db.opt_outs.put((tx.user_id, id), tx.now)
  }
}

// The ids of the people among whom a treat would be divided now.
pub fn takers(db: State, treat_id: Str) -> List<Text> {
  claim every id: Text { result.has(id) == rules.is_taker(db, id, treat_id) }
  claim result.size == db.people.all().keys().count(id => rules.is_taker(db, id, treat_id))

  db.people.all().keys().filter(id => wants(db, id, treat_id))
}

pub fn wants(db: State, person_id: Str, treat_id: Str) -> Bool {
  db.people.get(person_id)?.has_share == true and not db.opt_outs.has((person_id, treat_id))
}
