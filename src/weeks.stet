// Dividing the cupboard, and opening a week with those allowances.
import calls { Seen }
import fields
import random { Rng }
import time { Date }
import server/backend { Now, ServerZone, Staff, Tx }
import server/private_rows { Private }
import ../share/goods { Amount, Details }
import ../share/rationing { Share }
import ./loop_proofs
import ./rules
import ./state { Ration, RationKey, State, Treat, Week }
import ./tastes
import ./totals
import ./turn_order
import ./turns

pub data PlannedShare { key id: Text, details: Details, share: Share }

pub PlannedShare is fields.Fields

// What a week gives of one treat: so much for `each` person who wants it, or else so many `turns`.
pub data Offer { treat_id: Text, each: Amount, turns: Size }

// What the storekeeper agrees to by opening a week.
pub data Opening { week: Int, offers: List<Offer> }

// What the next week would give everyone, as things stand. `obstacle` says why it can't open today.
pub data Plan { opening: Opening, opens_on: Date, shares: List<PlannedShare>, obstacle: Text? }

// A treat's share, and the people who want it. Any turns go to the front of the `queue`.
pub data Deal { id: Text, share: Share, queue: List<Text> }

export query plan(_: Staff, db: State, now: Now, zone: ServerZone) -> Plan {
  plan_for(db, zone.to_local(now).date)
}

export mutation open(
  staff: Staff,
  edit db: State,
  edit tx: Tx,
  zone: ServerZone,
  seen: Seen<Opening>,
) {
  claim if succeeds {
    db.week == old db.week + 1 and db.weeks.row(db.week)?.opened_on == zone.to_local(tx.now).date
  }

  claim if succeeds { loop_proofs.is_divided(old db, db) }
  claim if succeeds { rules.turns_go_in_order(old db, db) }
  claim if succeeds and totals.add_up(old db) { totals.add_up(db) }
  claim if succeeds {
    every id: Text {
      if db.treats.row(id) is not none { rules.opens_covered(old db, db, id) }
    }
  }

  today = zone.to_local(tx.now).date
  week = new_week(db, today)
  Plan { opening, shares, .. } = plan_for(db, today)
  seen.check_unchanged(opening)

  var lots = turns.draw_lots(edit tx)
  deals = line_up(db, staff, shares, edit lots)
  prove every dealt in deals { rules.is_fair_share(db, week, dealt.id, dealt.share) }
  prove every id: Text {
    if db.treats.row(id) is not none {
      any dealt in deals { dealt.id == id }
    }
  }

  number = db.week + 1
  db.week = number
  db.weeks.insert(number, week)
  deal(edit db, deals)
  prove every dealt in deals { turn_order.gives_turns_in_order(old db, db, dealt.id) } by {
    loop_proofs.serving_keeps_order(old db, db, dealt)
  }

  prove every id: Text {
    if (old db).treats.row(id) is not none { turn_order.gives_turns_in_order(old db, db, id) }
  }
}

fn line_up(db: State, staff: Staff, shares: [PlannedShare], edit lots: Rng) -> List<Deal> {
  proved require every planned in shares {
    planned.share.takers == db.people.all().keys().count(id => rules.is_taker(db, id, planned.id))
  }

  claim result.size == shares.size
  claim every i in 0..shares.size {
    result[i].id == shares[i].id
      and result[i].share == shares[i].share
      and loop_proofs.is_lined_up(db, result[i])
  }

  var deals = List<Deal>()
  for done, planned in shares {
    invariant deals.size == done
    invariant every i in 0..done {
      deals[i].id == shares[i].id
        and deals[i].share == shares[i].share
        and loop_proofs.is_lined_up(db, deals[i])
    }

    PlannedShare { id, share, .. } = planned
    queue = if share.turns() > 0 {
      turns.queue(db, staff, id, edit lots)
    } else {
      tastes.takers(db, id)
    }

    deals.push(Deal { id, share, queue })
  }

  deals
}

fn deal(edit db: State, deals: [Deal]) {
  proved require every dealt in deals {
    dealt.queue.size == dealt.share.takers
      and every id: Text { dealt.queue.has(id) == rules.is_taker(db, id, dealt.id) }
  }

  claim if totals.add_up(old db) { totals.add_up(db) }
  claim loop_proofs.only_adds_shares(old db, db, deals)
  claim loop_proofs.only_adds_rations(old db, db)
  claim every dealt in deals { loop_proofs.is_dealt(old db, db, dealt.id) }
  claim every dealt in deals { loop_proofs.is_served(db, dealt, dealt.queue.size) }

  for done, dealt in deals {
    invariant if totals.add_up(old db) { totals.add_up(db) }
    invariant loop_proofs.only_adds_shares(old db, db, deals)
    invariant loop_proofs.only_adds_rations(old db, db)
    invariant every i in 0..done { loop_proofs.is_dealt(old db, db, deals[i].id) }
    invariant every i in 0..done { loop_proofs.is_served(db, deals[i], deals[i].queue.size) }

    db.shares.insert((dealt.id, db.week), dealt.share)
    takers = dealt.queue
    for served, person_id in takers {
      invariant if totals.add_up(old db) { totals.orders_add_up(db) }
      invariant if totals.add_up(old db) {
        every key: (Text, Int) {
          totals.undealt(db, key)
            == if key == (dealt.id, db.week) {
              dealt.share.each * (takers.size - served) + max(0, dealt.share.turns() - served)
            } else {
              0
            }
        }
      }

      invariant loop_proofs.only_adds_rations(old db, db)
      invariant every i in 0..done { loop_proofs.is_dealt(old db, db, deals[i].id) }
      invariant every i in 0..done { loop_proofs.is_served(db, deals[i], deals[i].queue.size) }
      invariant loop_proofs.is_served(db, dealt, served)

      allowance = dealt.share.allowance_at(served)
      ration = Ration { week: db.week, treat_id: dealt.id, allowance }
      db.rations.insert((db.week, person_id, dealt.id), Private(person_id, ration))
    }
  }
}

// Returns the week that would open today, or fails with the reason that none can.
fn new_week(db: State, today: Date) -> Week {
  claim succeeds
    == (not db.has_opened_week_of(today)
      and db.weeks_left(today) > 0
      and db.treats.size() > 0
      and any (_, person) in db.people.entries() { person.has_share })

  if db.has_opened_week_of(today) {
    fail calls.invalid("Week {db.week} is already open. The next can open on Monday.")
  }

  first_flight = db.first_flight else fail calls.invalid("Set the date of the first flight.")
  if first_flight.day_number() <= today.day_number() {
    fail calls.invalid("The first flight is due. If it's delayed, set a new date.")
  }

  if db.treats.size() == 0 { fail calls.invalid("Add some treats to the cupboard.") }
  if not db.people.all().values().any(person => person.has_share) {
    fail calls.invalid("Nobody on the crew list gets a share.")
  }

  Week { opened_on: today, first_flight }
}

fn plan_for(db: State, today: Date) -> Plan {
  claim every id: Text {
    if db.treats.row(id) is not none {
      any planned in result.shares { planned.id == id }
    }
  }

  claim every planned in result.shares {
    db.treats.row(planned.id) is some(treat)
      and planned.share.by_turns == treat.details.by_turns
      and planned.share.stock == max(0, treat.on_shelf - treat.set_aside)
      and planned.share.weeks_left == db.weeks_left(result.opens_on)
      and planned.share.takers
        == db.people.all().keys().count(id => rules.is_taker(db, id, planned.id))
  }

  opens_on = db.next_opening(today)
  shares = db.treats.all().to_list().map(((id, treat)) => PlannedShare {
    id,
    details: treat.details,
    share: Share(
      treat.free(),
      db.weeks_left(opens_on),
      tastes.takers(db, id).size,
      by_turns: treat.details.by_turns,
    ),
  })

  offers = shares.map(planned => Offer {
    treat_id: planned.id,
    each: Amount { count: planned.share.each, unit: planned.details.unit },
    turns: planned.share.turns(),
  })

  Plan {
    opening: Opening { week: db.week + 1, offers },
    opens_on,
    shares,
    obstacle: obstacle(db, today),
  }
}

fn obstacle(db: State, today: Date) -> Text? {
  _ = new_week(db, today) catch refusal { return refusal.message }
  none
}
