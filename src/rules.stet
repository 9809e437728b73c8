// The tests behind `State.rules`. Each compares the State before a change with the one after it.
import time
import server/private_rows { Private }
import server/saved_state { Tx }
import ../share/rationing { Share }
import ./roles { Role }
import ./state { Person, Ration, RationKey, State, Treat, Week }
import ./turn_order

fn is_storekeeper(tx: Tx) -> Bool { tx.role >= Role.storekeeper.rank() }

fn inside(stored: Private<Ration>) -> Ration {
  claim never panics

  stored.read(private_rows.read_as(stored.owner)) else panic("its owner can read it")
}

// ## Who may change what

pub fn storekeeper_keeps_crew_list(before: State, after: State, tx: Tx) -> Bool {
  is_storekeeper(tx) or after.people.all_changes(before.people, (id, was, now) => {
    (some(earlier), some(person)) = (was, now) else return false
    id == tx.user_id and person == Person { ..earlier, name: person.name }
  })
}

pub fn storekeeper_keeps_store(before: State, after: State, tx: Tx) -> Bool {
  if is_storekeeper(tx) { return true }

  after.week == before.week
    and after.first_flight == before.first_flight
    and after.stocktakes.all_changes(before.stocktakes, (_, _, _) => false)
    and after.take_outs.all_changes(before.take_outs, (_, _, _) => false)
    and after.treats.all_changes(before.treats, (_, was, now) => {
      was?.details == now?.details and was?.on_shelf == now?.on_shelf
    })
}

// A storekeeper may cancel an order, but never add to one.
pub fn orders_are_own(before: State, after: State, tx: Tx) -> Bool {
  after.rations.all_changes(before.rations, (key, was, now) => {
    stored = now else return true
    is_own = stored.owner == tx.user_id
    old_order = if was is some(earlier) { inside(earlier).ordered } else { 0 }
    if inside(stored).ordered > old_order {
      is_own and key.0 == before.week
    } else {
      is_own or is_storekeeper(tx)
    }
  })
}

pub fn storekeeper_hands_out(before: State, after: State, tx: Tx) -> Bool {
  is_storekeeper(tx)
    or after.rations.all_new_values(before.rations, stored => inside(stored).handed_out, _ => false)
}

pub fn opt_outs_are_own(before: State, after: State, tx: Tx) -> Bool {
  after.opt_outs.all_changes(before.opt_outs, (key, _, _) => key.0 == tx.user_id)
}

// ## Allowances

pub fn weeks_open_once(before: State, after: State) -> Bool {
  is_in_turn = after.week == before.week
    or (after.week - 1 == before.week
      and after.weeks.has(after.week)
      and not before.weeks.has(after.week))

  is_in_turn and after.weeks.all_changes(before.weeks, (number, was, now) => {
    was is none
      and is_opening(before, after, number)
      and now is some(week)
      and not before.has_opened_week_of(week.opened_on)
  })
}

pub fn weeks_open_before_flight(before: State, after: State) -> Bool {
  after.weeks.all_changes(before.weeks, (_, _, now) => {
    (some(week), some(flight)) = (now, before.first_flight) else return false
    week.first_flight == flight
      and after.first_flight == flight
      and week.opened_on.day_number() < flight.day_number()
  })
}

// A rule doesn't know the station's zone, so this allows for any on Earth.
pub fn weeks_open_today(before: State, after: State, tx: Tx) -> Bool {
  after.weeks.all_new_values(
    before.weeks,
    week => week.opened_on,
    day => (day.day_number() - time.date(tx.now).day_number()).abs() <= 1,
  )
}

pub fn allowances_are_fixed(before: State, after: State) -> Bool {
  shares_are_fixed = after.shares.all_changes(
    before.shares,
    (key, was, _) => was is none and is_opening(before, after, key.1),
  )

  // Three bars mustn't become three pieces either.
  units_are_fixed = after.treats.all_changes(before.treats, (id, was, now) => {
    (some(earlier), some(treat)) = (was, now) else return true
    treat.details.unit == earlier.details.unit or not before.has_been_shared(id)
  })

  shares_are_fixed
    and units_are_fixed
    and after.rations.all_changes(before.rations, (key, was, now) => {
      stored = now else return false
      earlier = was else return is_opening(before, after, key.0)
      terms(stored) == terms(earlier)
    })
}

fn terms(stored: Private<Ration>) -> (Text, Int, Text, Size) {
  ration = inside(stored)
  (stored.owner, ration.week, ration.treat_id, ration.allowance)
}

fn is_opening(before: State, after: State, week: Int) -> Bool { before.week < week <= after.week }

// A Share's type sees to the division, and this sees that the right numbers go into it. It works
// them out for itself, since a mistake in one of the plan's helpers would otherwise be in both.
pub fn shares_are_fair(before: State, after: State) -> Bool {
  if after.week == before.week { return true }
  week = after.weeks.get(after.week) else return false
  crew = before.people.all().keys()

  shares_are_right = after.shares.all_changes(before.shares, (key, _, now) => {
    now is some(share) and is_fair_share(before, week, key.0, share)
  })

  rations_are_right = after.rations.all_changes(before.rations, (key, was, now) => {
    if was is not none { return true }
    (number, person_id, treat_id) = key
    (some(stored), some(share)) = (now, after.shares.get((treat_id, number))) else return false
    allowance = inside(stored).allowance
    is_taker(before, person_id, treat_id)
      and terms(stored) == (person_id, number, treat_id, allowance)
      and is_fair_allowance(share, allowance)
  })

  shares_are_right and rations_are_right and before.treats.all().keys().all(treat_id => {
    after.shares.has((treat_id, after.week)) and crew.all(person_id => {
      after.rations.has((after.week, person_id, treat_id))
        or not is_taker(before, person_id, treat_id)
    })
  })
}

pub fn is_fair_share(db: State, week: Week, treat_id: Str, share: Share) -> Bool {
  db.treats.get(treat_id) is some(treat)
    and share.by_turns == treat.details.by_turns
    and share.stock == max(0, treat.on_shelf - treat.set_aside)
    and share.weeks_left == rationing.weeks_left(week.opened_on, week.first_flight)
    and share.takers == db.people.all().keys().count(id => is_taker(db, id, treat_id))
}

// `allowances_add_up` sees that just as many people get a turn as the share has.
pub fn is_fair_allowance(share: Share, allowance: Size) -> Bool {
  allowance == share.each or (share.turns() > 0 and allowance == 1)
}

pub fn is_taker(db: State, person_id: Str, treat_id: Str) -> Bool {
  db.people.get(person_id) is some(person)
    and person.has_share
    and not db.opt_outs.has((person_id, treat_id))
}

// ## Turns

// Nobody gets a turn ahead of someone who has a share, wants the treat and has a better standing.
pub fn turns_go_in_order(before: State, after: State) -> Bool {
  after.week == before.week or before.treats.all().keys().all(treat_id => {
    after.shares.get((treat_id, after.week))?.turns() == 0
      or passes_over_nobody(before, after, treat_id)
  })
}

fn passes_over_nobody(before: State, after: State, treat_id: Str) -> Bool {
  claim result == turn_order.passes_over_nobody(before, after, treat_id)

  takers = before.people.all().keys().filter(id => is_taker(before, id, treat_id))
  served = takers.map(id => has_allowance(after, (after.week, id, treat_id)))
  standings = takers.map(id => standing(before, id, treat_id))
  prove every id: Text { takers.has(id) == is_taker(before, id, treat_id) }
  for i in 0..takers.size {
    invariant every k in 0..i {
      every j in 0..takers.size { served[j] or not served[k] or standings[k] <= standings[j] }
    }

    for j in 0..takers.size {
      invariant every k in 0..j { served[k] or not served[i] or standings[i] <= standings[k] }

      if served[i] and not served[j] and standings[i] > standings[j] { return false }
    }
  }

  true
}

// Lower comes first. It's the last week in which they had an allowance of the treat, or 0 for
// never, and then how many of their allowances were turns. This and `has_allowance` don't use the
// ones in turns.stet, since those are what they check.
fn standing(db: State, person_id: Str, treat_id: Str) -> (Int, Int) {
  claim result == turn_order.standing(db, person_id, treat_id)

  had = db.weeks.all()
    .to_list()
    .filter(((week, _)) => has_allowance(db, (week, person_id, treat_id)))
  turns =
    had.count(((week, _)) => db.shares.get((treat_id, week)) is some(share) and share.turns() > 0)
  (had.last()?.0 else 0, turns)
}

fn has_allowance(db: State, key: RationKey) -> Bool {
  db.rations.get(key) is some(stored) and stored.owner == key.1 and inside(stored).allowance > 0
}

// ## Stock

pub fn shelf_is_accounted_for(before: State, after: State) -> Bool {
  is_recorded = after.treats.all_changes(before.treats, (id, was, now) => {
    treat = now else return not before.has_been_shared(id)
    (was is some(earlier)
        and earlier.on_shelf + earlier.handed_out == treat.on_shelf + treat.handed_out)
      or is_counted(before, after, id)
      or new_take_outs(before, after, id) > 0
  })

  is_recorded and after.stocktakes.all_old_rows(before.stocktakes, _ => false)
}

fn is_counted(before: State, after: State, treat_id: Str) -> Bool {
  after.stocktakes.count_under(treat_id) > before.stocktakes.count_under(treat_id)
}

pub fn counts_are_true(before: State, after: State, tx: Tx) -> Bool {
  after.stocktakes.all_changes(before.stocktakes, (key, _, now) => {
    count = now else return false
    after.treats.get(key.0)?.on_shelf == count.found
      and count.expected == on_shelf(before, key.0)
      and count.counter_id == tx.user_id
      and count.at == tx.now
  })
}

// Each is its treat's only change, so two records can't account for the same units.
pub fn take_outs_are_true(before: State, after: State, tx: Tx) -> Bool {
  after.take_outs.all_changes(before.take_outs, (key, was, now) => {
    (none, some(take_out)) = (was, now) else return false
    (some(earlier), some(treat)) =
      (before.treats.get(key.0), after.treats.get(key.0)) else return false
    treat.on_shelf == earlier.on_shelf - take_out.quantity
      and treat == Treat { ..earlier, on_shelf: treat.on_shelf }
      and new_take_outs(before, after, key.0) == 1
      and not is_counted(before, after, key.0)
      and take_out.keeper_id == tx.user_id
      and take_out.at == tx.now
  })
}

fn new_take_outs(before: State, after: State, treat_id: Str) -> Int {
  after.take_outs.count_under(treat_id) - before.take_outs.count_under(treat_id)
}

// What a count has already found can't be put back on the shelf a second time.
pub fn hand_outs_stay_settled(before: State, after: State) -> Bool {
  after.rations.all_changes(before.rations, (key, was, now) => {
    (some(earlier), some(stored)) = (was, now) else return true
    stays_settled(inside(earlier), inside(stored), before.stocktakes.count_under(key.2))
  })
}

pub fn stays_settled(was: Ration, now: Ration, counts: Int) -> Bool {
  is_recorded = now.last_hand_out is none
    or now.last_hand_out == was.last_hand_out
    or now.last_hand_out?.counts == counts

  is_recorded and settled(now, counts) >= settled(was, counts)
}

// How much has been handed out for good, once its treat has been counted this many times.
fn settled(ration: Ration, counts: Int) -> Int {
  latest = ration.last_hand_out else return ration.handed_out

  // If it doesn't say, then only the count that entered the treat is known to have come first.
  if (latest.counts else 1) < counts { return ration.handed_out }
  ration.handed_out - latest.quantity
}

// This is about the harm, and doesn't depend on how an allowance is worked out. A treat starts with
// no shortfall, so it has none until a count finds too little.
pub fn shelf_covers_promises(before: State, after: State) -> Bool {
  if after.week != before.week {
    return after.treats.all().keys().all(id => opens_covered(before, after, id))
  }

  after.treats.all_changes(before.treats, (id, _, _) => stays_covered(before, after, id))
    and after.order_totals.all_changes(
      before.order_totals,
      (key, _, _) => stays_covered(before, after, key.0),
    )
}

// A new week is only short of what earlier orders are still waiting for.
pub fn opens_covered(before: State, after: State, treat_id: Str) -> Bool {
  owed = if before.treats.get(treat_id) is some(treat) {
    treat.set_aside - treat.on_shelf
  } else {
    0
  }

  shortfall(after, treat_id) <= max(0, owed)
}

fn stays_covered(before: State, after: State, treat_id: Str) -> Bool {
  lost = if is_counted(before, after, treat_id) {
    on_shelf(before, treat_id) - on_shelf(after, treat_id)
  } else {
    0
  }

  shortfall(after, treat_id) <= max(0, shortfall(before, treat_id) + lost)
}

// What's waiting, plus what may still be ordered, less what's on the shelf. It's negative if
// there's some to spare.
pub fn shortfall(db: State, treat_id: Str) -> Int {
  waiting = db.treats.get(treat_id)?.set_aside else 0
  allowed = db.shares.get((treat_id, db.week))?.total() else 0
  waiting + allowed - db.total_ordered(treat_id, db.week) - on_shelf(db, treat_id)
}

fn on_shelf(db: State, treat_id: Str) -> Size { db.treats.get(treat_id)?.on_shelf else 0 }

// ## Totals

pub fn set_aside_adds_up(before: State, after: State) -> Bool {
  after.rations.totals_match(
    before.rations,
    key: stored => inside(stored).treat_id,
    amount: stored => inside(stored).waiting(),
    totals: after.treats,
    totals_before: before.treats,
    total: treat => treat.set_aside,
  )
}

pub fn hand_outs_add_up(before: State, after: State) -> Bool {
  after.rations.totals_match(
    before.rations,
    key: stored => inside(stored).treat_id,
    amount: stored => inside(stored).handed_out,
    totals: after.treats,
    totals_before: before.treats,
    total: treat => treat.handed_out,
  )
}

pub fn orders_add_up(before: State, after: State) -> Bool {
  after.rations.totals_match(
    before.rations,
    key: stored => (inside(stored).treat_id, inside(stored).week),
    amount: stored => inside(stored).ordered,
    totals: after.order_totals,
    totals_before: before.order_totals,
    total: total => total,
  )
}

pub fn allowances_add_up(before: State, after: State) -> Bool {
  after.rations.totals_match(
    before.rations,
    key: stored => (inside(stored).treat_id, inside(stored).week),
    amount: stored => inside(stored).allowance,
    totals: after.shares,
    totals_before: before.shares,
    total: share => share.total(),
  )
}
