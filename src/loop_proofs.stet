// What the functions and loops that edit rations keep true, from which the prover gets
// `State.rules`. None of this runs.
import server/backend { Tx }
import server/private_rows { Private }
import ./roles { Role }
import ./rules
import ./state { Ration, RationKey, State }
import ./turn_order
import ./weeks { Deal }

pub spec fn contents(stored: Private<Ration>) -> Ration? {
  stored.read(private_rows.read_as(stored.owner))
}

pub spec fn ration_at(db: State, key: RationKey) -> Ration? { contents(try db.rations.row(key)) }

pub spec fn have_same_terms(a: Ration, b: Ration) -> Bool {
  a.week == b.week and a.treat_id == b.treat_id and a.allowance == b.allowance
}

// ## Saving one ration

pub spec fn saves_ration(
  before: State,
  after: State,
  key: RationKey,
  was: Ration,
  now: Ration,
) -> Bool {
  (id, total_key) = (was.treat_id, (was.treat_id, was.week))
  after.rations.differs_only_at(before.rations, key)
    and after.rations.row(key) is some(saved)
    and saved.owner == key.1
    and identical(contents(saved), some(now))
    and after.treats.differs_only_at(before.treats, id)
    and before.treats.row(id) is some(earlier)
    and after.treats.row(id) is some(treat)
    and treat.details == earlier.details
    and treat.on_shelf == earlier.on_shelf + was.handed_out - now.handed_out
    and treat.set_aside == earlier.set_aside + now.waiting() - was.waiting()
    and treat.handed_out == earlier.handed_out + now.handed_out - was.handed_out
    and after.order_totals.differs_only_at(before.order_totals, total_key)
    and after.total_ordered(id, was.week)
      == before.total_ordered(id, was.week) + now.ordered - was.ordered
}

pub spec fn adds_no_shortfall(before: State, after: State) -> Bool {
  every id: Text { rules.shortfall(after, id) <= rules.shortfall(before, id) }
}

// ## Opening a week

pub spec fn is_divided(before: State, after: State) -> Bool {
  week = after.weeks.row(after.week) else return false
  shares_are_fair = every key: (Text, Int) {
    identical(after.shares.row(key), before.shares.row(key))
      or (after.shares.row(key) is some(share) and rules.is_fair_share(before, week, key.0, share))
  }

  shares_are_fair and only_adds_rations(before, after) and every id: Text {
    if before.treats.row(id) is not none { is_dealt(before, after, id) }
  }
}

pub spec fn only_adds_shares(before: State, after: State, plan: [Deal]) -> Bool {
  every key: (Text, Int) {
    identical(after.shares.row(key), before.shares.row(key))
      or (before.shares.row(key) is none and key.1 == after.week and any planned in plan {
        planned.id == key.0 and after.shares.row(key) == planned.share
      })
  }
}

pub spec fn only_adds_rations(before: State, after: State) -> Bool {
  every key: RationKey {
    identical(after.rations.row(key), before.rations.row(key))
      or (before.rations.row(key) is none
        and key.0 == after.week
        and rules.is_taker(before, key.1, key.2)
        and after.rations.row(key) is some(added)
        and after.shares.row((key.2, key.0)) is some(share)
        and added.owner == key.1
        and contents(added)?.allowance is some(allowance)
        and contents(added) == Ration { week: key.0, treat_id: key.2, allowance }
        and rules.is_fair_allowance(share, allowance))
  }
}

// The treat has a new share, and everyone who wants it has a ration.
pub spec fn is_dealt(before: State, after: State, treat_id: Text) -> Bool {
  before.shares.row((treat_id, after.week)) is none
    and after.shares.row((treat_id, after.week)) is not none
    and every person_id: Text {
      if rules.is_taker(before, person_id, treat_id) {
        after.rations.row((after.week, person_id, treat_id)) is not none
      }
    }
}

// ## Dealing a treat to its queue

// The queue has everyone who wants the treat, and if there are turns, they're in order.
pub spec fn is_lined_up(db: State, deal: Deal) -> Bool {
  has_the_takers = every id: Text { deal.queue.has(id) == rules.is_taker(db, id, deal.id) }
  has_the_takers
    and deal.queue.size == deal.share.takers
    and (deal.share.turns() == 0 or turn_order.is_in_order(db, deal.id, deal.queue))
}

// The first `count` in the queue have their rations, and just those at the front have a turn.
pub spec fn is_served(db: State, deal: Deal, count: Int) -> Bool {
  db.shares.row((deal.id, db.week)) == deal.share and every i in 0..count {
    key = (db.week, deal.queue[i], deal.id)
    db.rations.row(key)?.owner == deal.queue[i]
      and ration_at(db, key)?.allowance == deal.share.allowance_at(i)
  }
}

pub proof fn serving_keeps_order(before: State, after: State, deal: Deal) {
  require is_lined_up(before, deal) and is_served(after, deal, deal.queue.size)
  claim turn_order.gives_turns_in_order(before, after, deal.id)
}

// ## Placing and canceling an order

pub spec fn only_changes_orders(before: State, after: State, tx: Tx) -> Bool {
  shelves_stay = every id: Text {
    identical(after.treats.row(id), before.treats.row(id))
      or (before.treats.row(id) is some(was)
        and after.treats.row(id) is some(now)
        and now.details == was.details
        and now.on_shelf == was.on_shelf
        and now.handed_out == was.handed_out)
  }

  orders_are_allowed = every key: RationKey {
    identical(after.rations.row(key), before.rations.row(key))
      or (before.rations.row(key) is some(was)
        and after.rations.row(key) is some(now)
        and is_allowed_order(was, now, key.0 == before.week, tx))
  }

  shelves_stay and orders_are_allowed
}

spec fn is_allowed_order(
  before: Private<Ration>,
  after: Private<Ration>,
  is_open: Bool,
  tx: Tx,
) -> Bool {
  (some(was), some(now)) = (contents(before), contents(after)) else return false
  is_own = after.owner == tx.user_id
  is_allowed = if now.ordered > was.ordered {
    is_own and is_open
  } else {
    is_own or tx.role >= Role.storekeeper.rank()
  }

  is_allowed
    and after.owner == before.owner
    and have_same_terms(was, now)
    and now.handed_out == was.handed_out
    and now.last_hand_out == was.last_hand_out
}

// ## Handing out, and undoing that

pub spec fn only_changes_hand_outs(before: State, after: State) -> Bool {
  stock_is_kept = every id: Text {
    identical(after.treats.row(id), before.treats.row(id))
      or (before.treats.row(id) is some(was)
        and after.treats.row(id) is some(now)
        and now.details == was.details
        and now.on_shelf + now.handed_out == was.on_shelf + was.handed_out)
  }

  orders_stay = every key: RationKey {
    identical(after.rations.row(key), before.rations.row(key))
      or (before.rations.row(key) is some(was)
        and after.rations.row(key) is some(now)
        and is_same_order(was, now))
  }

  stock_is_kept and orders_stay
}

spec fn is_same_order(before: Private<Ration>, after: Private<Ration>) -> Bool {
  (some(was), some(now)) = (contents(before), contents(after)) else return false
  after.owner == before.owner and have_same_terms(was, now) and now.ordered == was.ordered
}

pub spec fn unsettles_nothing(before: State, after: State) -> Bool {
  every key: RationKey {
    if ration_at(before, key) is some(was) and ration_at(after, key) is some(now) {
      counts = before.stocktakes.count_in(:under(key.2))
      if counts <= Int.max_value() { rules.stays_settled(was, now, counts) }
    }
  }
}
