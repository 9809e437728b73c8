// Whose turn it is at a treat that has too little for one each.
import random { Rng }
import server/backend { Staff, Tx }
import ./access { Viewer }
import ./state { RationKey, State }
import ./tastes

// The lots for one week's turns. The end of a new id can't be guessed, and this one is never shown.
pub fn draw_lots(edit tx: Tx) -> Rng {
  id = tx.new_id()
  random.new(id.bytes[id.size - 15..].parse_digits(16) else panic("an id is in hex"))
}

// Everyone who wants the treat, in the order in which they get turns.
pub fn queue(db: State, staff: Staff, treat_id: Str, edit lots: Rng) -> List<Text> {
  var takers = tastes.takers(db, treat_id)
  lots.shuffle(edit takers)

  // The sort is stable, so it leaves ties as the lot had them.
  standings = takers.map(id => (standing(db, staff, id, treat_id), id))
  standings.sorted_by(it => it.0).map(it => it.1)
}

// The last week in which they had an allowance of the treat, or 0, and how many turns they've had.
// It's read from the rations, which are never erased, and not from what was ordered.
fn standing(db: State, staff: Staff, person_id: Str, treat_id: Str) -> (Int, Int) {
  viewer = Viewer.storekeeper(staff)
  weeks =
    db.weeks.all().keys().filter(week => has_allowance(db, viewer, (week, person_id, treat_id)))
  (weeks.max() else 0, weeks.count(week => db.turns_in(treat_id, week) > 0))
}

fn has_allowance(db: State, viewer: Viewer, key: RationKey) -> Bool {
  access.ration(db, viewer, key) is some(ration) and ration.allowance > 0
}
