// What's in the cupboard, which the whole crew may see.
import fields
import time { Date }
import server/backend { Now, ServerZone, User }
import ../share/forecast { Outlook, Pace }
import ../share/goods { Details }
import ../share/rationing { Share }
import ./access
import ./account
import ./state { State }
import ./tastes

// `share` is how the treat was divided for the open week. `short_by` is how much more has been
// promised than there is on the shelf.
pub data ListedTreat {
  key id: Text,
  details: Details,
  on_shelf: Int,
  set_aside: Int,
  short_by: Int,
  share: Share?,
  outlook: Outlook,
}

pub ListedTreat is fields.Fields

pub data TreatWeek { key number: Int, monday: Date, share: Share, ordered: Int }

pub TreatWeek is fields.Fields

pub type ShelfEvent = count(expected: Int, found: Int) | take_out(quantity: Int)

// A take-out's `note` is what it was for.
pub data ListedEvent { at: Moment, keeper: Text, event: ShelfEvent, note: Text }

// Both lists have the oldest first.
pub data TreatStory { treat: ListedTreat, weeks: List<TreatWeek>, events: List<ListedEvent> }

const weeks_of_pace = 4

export query list(_: User, db: State, now: Now, zone: ServerZone) -> List<ListedTreat> {
  db.treats.all().keys().map(id => listed(db, id, zone.to_local(now).date))
}

export query story(_: User, db: State, now: Now, zone: ServerZone, id: Text) -> TreatStory {
  TreatStory {
    treat: listed(db, id, zone.to_local(now).date),
    weeks: weeks_of(db, id),
    events: events_of(db, id),
  }
}

fn listed(db: State, id: Str, today: Date) -> ListedTreat {
  treat = access.treat(db, id)
  spare = treat.on_shelf - db.promised(id)
  opens_on = db.next_opening(today)
  outlook = Outlook {
    monday: opens_on.monday(),
    // Until the next week is due, suppose that all that's promised will be taken.
    stock: if opens_on > today { max(0, spare) } else { treat.free() },
    weeks_left: db.weeks_left(opens_on),
    takers: tastes.takers(db, id).size,
    recent: recent_pace(db, id, today),
    by_turns: treat.details.by_turns,
  }

  ListedTreat {
    id,
    details: treat.details,
    on_shelf: treat.on_shelf,
    set_aside: treat.set_aside,
    short_by: max(0, -spare),
    share: db.shares.get((id, db.week)),
    outlook,
  }
}

// The open week is finished once its Sunday has passed, though it still takes orders. A week with
// no allowance and no turns says nothing about the crew's appetite.
fn recent_pace(db: State, id: Str, today: Date) -> Pace? {
  latest = if db.has_opened_week_of(today) { db.week - 1 } else { db.week }
  finished = weeks_of(db, id).filter(week => week.number <= latest and week.share.total() > 0)
  if finished.is_empty() { return none }
  recent = finished[max(0, finished.size - weeks_of_pace)..]
  Pace {
    ordered: recent.sum(week => week.ordered),
    allowed: recent.sum(week => week.share.total()),
    weeks: recent.size,
  }
}

fn weeks_of(db: State, id: Str) -> List<TreatWeek> {
  db.weeks.all().to_list().filter_map(((number, week)) => TreatWeek {
    number,
    monday: week.opened_on.monday(),
    share: try db.shares.get((id, number)),
    ordered: db.total_ordered(id, number),
  })
}

// Their ids show which was saved first, even if the clock was set back.
fn events_of(db: State, id: Str) -> List<ListedEvent> {
  counts = db.stocktakes.all().under(id).to_list().map(((key, count)) => {
    keeper = account.name_of(db, count.counter_id)
    event = ShelfEvent.count(count.expected, count.found)
    (key.1, ListedEvent { at: count.at, keeper, event, note: count.note })
  })

  take_outs = db.take_outs.all().under(id).to_list().map(((key, taken)) => {
    keeper = account.name_of(db, taken.keeper_id)
    event = ShelfEvent.take_out(taken.quantity)
    (key.1, ListedEvent { at: taken.at, keeper, event, note: taken.reason })
  })

  (counts + take_outs).sorted_by(it => it.0[..]).map(it => it.1)
}
