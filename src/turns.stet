// Whose turn it is at a treat that has too little for one each.
import fields
import random { Rng }
import time { Date }
import server/backend { Staff, Tx, User }
import ./access { Viewer }
import ./rules
import ./state { database, RationKey, State }
import ./tastes
import ./turn_order

pub data OwnTurn { key week: Int, monday: Date }

// `place` only tells a week's turns apart. There's no `email` if the invitation has been withdrawn.
// These are only for storekeepers.
pub data NamedTurn { week: Int, monday: Date, place: Int, name: Text, email: Text? }

pub NamedTurn is fields.Fields

// The user's turns at a treat, with the oldest first.
export query own(user: User, db: State, id: Text) -> List<OwnTurn> {
  weeks_with_turns(db, id)
    .filter(((week, _)) => has_allowance(db, Viewer.of(user), (week, user.id, id)))
    .map(((week, monday)) => OwnTurn { week, monday })
}

// Gives the oldest week's first, and then goes by name.
export query list(staff: Staff, id: Text) -> List<NamedTurn> {
  db = database.state()
  crew = db.people.all().to_list().sorted_by(((_, person)) => person.name[..])
  var named = List<NamedTurn>()
  for (week, monday) in weeks_with_turns(db, id) {
    served = crew.filter(
      ((person_id, _)) => has_allowance(db, Viewer.storekeeper(staff), (week, person_id, id))
    )

    for place, (person_id, person) in served {
      email = database.members().get(person_id)?.name
      named.push(NamedTurn { week, monday, place, name: person.name, email })
    }

    // Withdrawing an invitation is the only way off the crew list, so that accounts for the rest.
    for place in served.size..db.turns_in(id, week) {
      named.push(NamedTurn { week, monday, place, name: "", email: none })
    }
  }

  named
}

// Each week's number and Monday.
fn weeks_with_turns(db: State, treat_id: Str) -> List<(Int, Date)> {
  weeks = db.weeks.all().to_list().filter(((number, _)) => db.turns_in(treat_id, number) > 0)
  weeks.map(((number, week)) => (number, week.opened_on.monday()))
}

// The lots for one week's turns. The end of a new id can't be guessed, and this one is never shown.
pub fn draw_lots(edit tx: Tx) -> Rng {
  claim tx.now == old tx.now and tx.role == old tx.role and tx.user_id == old tx.user_id

  id = tx.new_id()
  random.new(id.bytes[id.size - 15..].parse_digits(16) else panic("an id is in hex"))
}

// Everyone who wants the treat, in the order in which they get turns.
pub fn queue(db: State, staff: Staff, treat_id: Str, edit lots: Rng) -> List<Text> {
  claim every id: Text { result.has(id) == rules.is_taker(db, id, treat_id) }
  claim result.size == db.people.all().keys().count(id => rules.is_taker(db, id, treat_id))
  claim turn_order.is_in_order(db, treat_id, result)

  var takers = tastes.takers(db, treat_id)
  lots.shuffle(edit takers)

  // The sort is stable, so it leaves ties as the lot had them.
  standings = takers.map(id => (standing(db, staff, id, treat_id), id))
  standings.sorted_by(it => it.0).map(it => it.1)
}

// The last week in which they had an allowance of the treat, or 0, and how many turns they've had.
// It's read from the rations, which are never erased, and not from what was ordered. This and
// `has_allowance` stay apart from their twins in rules.stet and turn_order.stet, which check them.
fn standing(db: State, staff: Staff, person_id: Str, treat_id: Str) -> (Int, Int) {
  claim result == turn_order.standing(db, person_id, treat_id)

  viewer = Viewer.storekeeper(staff)
  weeks = db.weeks.all()
    .to_list()
    .filter(((week, _)) => has_allowance(db, viewer, (week, person_id, treat_id)))
  (weeks.last()?.0 else 0, weeks.count(((week, _)) => db.turns_in(treat_id, week) > 0))
}

fn has_allowance(db: State, viewer: Viewer, key: RationKey) -> Bool {
  access.ration(db, viewer, key) is some(ration) and ration.allowance > 0
}
