// What's in the cupboard, which the whole crew may see.
import fields
import server/backend { User }
import ../share/goods { Details }
import ../share/rationing { Share }
import ./access
import ./account
import ./state { State, Treat }

// `share` is how the treat was divided for the open week.
pub data ListedTreat { key id: Text, details: Details, on_shelf: Int, share: Share? }

pub ListedTreat is fields.Fields

pub data ListedCount { at: Moment, counter: Text, expected: Int, found: Int, note: Text }

// `counts` has the oldest first.
pub data TreatStory { treat: ListedTreat, counts: List<ListedCount> }

export query list(_: User, db: State) -> List<ListedTreat> {
  db.treats.all().to_list().map(((id, treat)) => listed(db, id, treat))
}

export query story(_: User, db: State, id: Text) -> TreatStory {
  TreatStory { treat: listed(db, id, access.treat(db, id)), counts: counts_of(db, id) }
}

fn listed(db: State, id: Str, treat: Treat) -> ListedTreat {
  ListedTreat {
    id,
    details: treat.details,
    on_shelf: treat.on_shelf,
    share: db.shares.get((id, db.week)),
  }
}

fn counts_of(db: State, id: Str) -> List<ListedCount> {
  db.stocktakes.all().under(id).values().map(count => ListedCount {
    at: count.at,
    counter: account.name_of(db, count.counter_id),
    expected: count.expected,
    found: count.found,
    note: count.note,
  })
}
