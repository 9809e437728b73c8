// These tests break each rule in `State.rules` on purpose. The mutations never do, so nothing else
// would notice if a rule were weakened or removed.

import ../share/rationing { day }
import ./rations

// Kim is the storekeeper. Week 1 is open, and Ann and Bo may each have 3 of the 60 bars of fudge.
fn sample_state() -> State {
  var sample = State { first_flight: day("2027-05-10") }
  for id in ["ann", "bo"] { sample.people.insert(id, Person { name: "Someone" }) }
  sample.treats.insert("fudge", Treat { details: Details { name: "Fudge" }, on_shelf: 60 })
  sample.stocktakes.insert(("fudge", "1"), stocktake(60))
  force_week(edit sample, 1, "2027-03-01", Share(60, 10, 2))
  sample
}

// Opens a week without any of the mutation's checks.
fn force_week(edit db: State, week: Int, date: Str, share: Share) {
  db.week = week
  db.weeks.put(week, Week { opened_on: day(date), first_flight: day("2027-05-10") })
  db.shares.put(("fudge", week), share)
  for id in ["ann", "bo"] {
    put_ration(edit db, id, Ration { week, treat_id: "fudge", allowance: share.each })
  }
}

fn put_ration(edit db: State, owner: Str, ration: Ration) {
  db.rations.put((ration.week, owner, ration.treat_id), Private(owner, ration))
}

// Returns the name of the first rule that `user_id` breaks by making this edit on March 8, if any.
fn broken_by(user_id: Str, before: State = sample_state(), make_edit: fn(edit State)) -> Text? {
  role: Role = if user_id == "kim" { :storekeeper } else { :crew }
  var after = copy before, tx = saved_state.fake_tx(user_id, march_8(), role.rank())
  make_edit(edit after)
  saved_state.run_rules(before, after, edit tx)
  tx.broken_rule.map(rule => Text("{rule.text()}"))
}

fn march_8() -> Moment {
  time.parse("2027-03-08T12:00:00Z") else panic("that's a time")
}

test "only a storekeeper says who gets a share" {
  rule = "only a storekeeper says who gets a share"
  (renamed, left) = (Person { name: "Annie" }, Person { name: "Someone", has_share: false })
  expect broken_by("ann", db => db.people.put("ann", renamed)) is none
  expect broken_by("kim", db => db.people.put("ann", left)) is none
  expect broken_by(each("ann", "bo"), db => db.people.put("ann", left)) == rule
  expect broken_by("bo", db => db.people.put("ann", renamed)) == rule
  expect broken_by("cy", db => db.people.put("cy", renamed)) == rule
  expect broken_by("ann", db => db.people.remove(each("ann", "bo"))) == rule
  leaving = Person { name: "Someone", regains_share: false }
  expect broken_by("ann", db => db.people.put("ann", leaving)) == rule
}

test "only a storekeeper runs the store" {
  rule = "only a storekeeper runs the store"
  expect broken_by("kim", db => { db.first_flight = Date.of(2027, 3, 2) }) is none
  expect broken_by("ann", db => db.treats.remove("fudge")) == rule
  expect broken_by("ann", db => { db.first_flight = Date.of(2027, 3, 2) }) == rule
  expect broken_by("ann", db => force_week(edit db, 2, "2027-03-08", Share(60, 9, 2))) == rule
  expect broken_by("ann", db => db.stocktakes.insert(("fudge", "2"), stocktake(60))) == rule
  expect broken_by("ann", db => set_shelf(edit db, 59)) == rule
  expect broken_by("ann", db => describe(edit db, Details { name: "Toffee" })) == rule
  expect broken_by("kim", db => describe(edit db, Details { name: "Toffee" })) is none
}

fn describe(edit db: State, details: Details) {
  _ = db.treats.update("fudge", treat => { treat.details = details })
}

fn set_shelf(edit db: State, on_shelf: Size) {
  _ = db.treats.update("fudge", treat => { treat.on_shelf = on_shelf })
}

fn stocktake(found: Count) -> Stocktake {
  Stocktake { at: march_8(), counter_id: "kim", expected: 60, found, note: "" }
}

test "the shelf changes only by a hand-out, or a count or take-out that's on record" {
  rule = "the shelf changes only by a hand-out, or a count or take-out that's on record"
  expect broken_by("kim", db => set_shelf(edit db, each(59, 61))) == rule
  expect broken_by("kim", db => db.treats.remove("fudge")) == rule
  expect broken_by("kim", db => db.stocktakes.remove(("fudge", "1"))) == rule
  expect broken_by("kim", db => {
    set_shelf(edit db, 59)
    db.stocktakes.insert(("fudge", "2"), stocktake(59))
  }) is none
}

fn force_count(edit db: State, on_shelf: Size, count: Stocktake) {
  set_shelf(edit db, on_shelf)
  db.stocktakes.insert(("fudge", "2"), count)
}

test "a count records what the shelf had and has, and who counted it when" {
  rule = "a count records what the shelf had and has, and who counted it when"
  count = stocktake(59)
  expect broken_by("kim", db => force_count(edit db, each(0, 60, 500), count)) == rule
  expect broken_by("kim", db => db.stocktakes.insert(("mocha", "2"), count)) == rule
  for wrong in [
    Stocktake { ..count, expected: 59 },
    Stocktake { ..count, counter_id: "ann" },
    Stocktake { ..count, at: march_8() - 1ms },
  ] {
    expect broken_by("kim", db => force_count(edit db, 59, wrong)) == rule
  }
}

test "a new treat starts with what its first count found" {
  on_shelf: Size = each(20, 21)
  broken = broken_by("kim", db => {
    db.treats.insert("mocha", Treat { details: Details { name: "Mocha" }, on_shelf })
    db.stocktakes.insert(("mocha", "2"), Stocktake { ..stocktake(20), expected: 0 })
  })

  expect (broken is none) == (on_shelf == 20)
}

const take_out_rule =
  "a take-out lowers the shelf by its number, and stays on record with who took it when"

fn party(quantity: Quantity) -> TakeOut {
  TakeOut { at: march_8(), keeper_id: "kim", quantity, reason: "A party" }
}

fn force_take_out(edit db: State, on_shelf: Size, take_out: TakeOut, id: Str = "2") {
  set_shelf(edit db, on_shelf)
  db.take_outs.put(("fudge", id), take_out)
}

test "only a storekeeper takes treats out" {
  hers = TakeOut { ..party(10), keeper_id: "ann" }
  expect broken_by("kim", db => force_take_out(edit db, 50, party(10))) is none
  expect broken_by("ann", db => force_take_out(edit db, each(50, 60), hers))
    == "only a storekeeper runs the store"
}

test "a take-out lowers the shelf by exactly its number, and says who took it when" {
  expect broken_by("kim", db => force_take_out(edit db, each(40, 49, 51, 60, 70), party(10)))
    == take_out_rule
  expect broken_by("kim", db => db.take_outs.insert(("mocha", "2"), party(10))) == take_out_rule
  for wrong in [
    TakeOut { ..party(10), keeper_id: "ann" },
    TakeOut { ..party(10), at: march_8() - 1ms },
  ] {
    expect broken_by("kim", db => force_take_out(edit db, 50, wrong)) == take_out_rule
  }
}

test "what a take-out took isn't on record a second time" {
  second_record = each(0..3)
  expect broken_by("kim", before: state_with_order(3), db => {
    match second_record {
      0 => force_take_out(edit db, 57, party(3), id: "3")
      1 => force_count(edit db, 57, stocktake(57))
      else => force_order(edit db, 3, handed_out: 3)
    }

    force_take_out(edit db, 57, party(3))
  }) == take_out_rule
}

test "a take-out is never altered or erased" {
  var before = sample_state()
  force_take_out(edit before, 50, party(10))
  reworded = TakeOut { ..party(10), reason: "Something else" }
  expect broken_by("kim", before: before, db => force_take_out(edit db, 50, reworded))
    == take_out_rule
  expect broken_by("kim", before: before, db => db.take_outs.remove(("fudge", "2")))
    == take_out_rule
}

// Six of the 60 bars are promised, however many have been ordered so far.
test "a take-out leaves what's promised on the shelf" {
  before = state_with_order(each(0, 2))
  expect broken_by("kim", before: before, db => force_take_out(edit db, 6, party(54))) is none
  expect broken_by("kim", before: before, db => force_take_out(edit db, 5, party(55)))
    == "the shelf covers what's promised, unless a count finds too little"
}

test "only you can opt yourself out" {
  rule = "only you can opt yourself out"
  expect broken_by("ann", db => db.opt_outs.put(("ann", "fudge"), Moment.epoch())) is none
  expect broken_by(each("bo", "kim"), db => db.opt_outs.put(("ann", "fudge"), Moment.epoch()))
    == rule

  var before = sample_state()
  before.opt_outs.put(("ann", "fudge"), Moment.epoch())
  expect broken_by("ann", before: before, db => db.opt_outs.remove(("ann", "fudge"))) is none
  expect broken_by(each("bo", "kim"), before: before, db => db.opt_outs.remove(("ann", "fudge")))
    == rule
}

test "a week opens only once" {
  rule = "a week opens only once"
  expect broken_by("kim", db => force_week(edit db, 2, "2027-03-08", Share(60, 9, 2))) is none
  expect broken_by("kim", db => force_week(edit db, 2, "2027-03-07", Share(60, 10, 2))) == rule
  expect broken_by("kim", db => force_week(edit db, each(1, 3), "2027-03-08", Share(60, 9, 2)))
    == rule
  expect broken_by("kim", db => { db.week = each(0, 2) }) == rule
  expect broken_by("kim", db => db.weeks.remove(1)) == rule

  next = Week { opened_on: day("2027-03-08"), first_flight: day("2027-05-10") }
  expect broken_by("kim", db => db.weeks.put(2, next)) == rule

  var before = sample_state()
  before.weeks.put(2, next)
  expect broken_by("kim", before: before, db => { db.week = 2 }) == rule
}

test "a week opens only before the first flight" {
  rule = "a week opens only before the first flight"

  // The week records a flight of May 10, which isn't the one that's expected.
  var before = sample_state()
  before.first_flight = each(none, Date.of(2027, 3, 5), Date.of(2027, 3, 8), Date.of(2027, 5, 9))
  share = Share(60, before.weeks_left(day("2027-03-08")), 2)
  expect broken_by("kim", before: before, db => force_week(edit db, 2, "2027-03-08", share)) == rule

  // Nor can the flight be moved in the same change, in either direction.
  expect broken_by("kim", before: before, db => {
    db.first_flight = day("2027-05-10")
    force_week(edit db, 2, "2027-03-08", Share(60, 9, 2))
  }) == rule

  expect broken_by("kim", db => {
    force_week(edit db, 2, "2027-03-08", Share(60, 9, 2))
    db.first_flight = before.first_flight
  }) == rule
}

test "a week can't get round the flight by giving another day as today" {
  before = State { first_flight: day("2027-05-10") }
  (date, is_today_somewhere) =
    each(("2027-03-06", false), ("2027-03-07", true), ("2027-03-09", true), ("2027-03-10", false))
  broken = broken_by("kim", before: before, db => {
    db.week = 1
    db.weeks.put(1, Week { opened_on: day(date), first_flight: day("2027-05-10") })
  })

  expect if is_today_somewhere {
    broken is none
  } else {
    broken == "a week records the day that it opens"
  }
}

test "allowances are fixed when a week opens" {
  rule = "allowances are fixed when a week opens"
  changed = Ration { week: 1, treat_id: "fudge", allowance: each(2, 4) }
  expect broken_by("kim", db => put_ration(edit db, each("ann", "cy"), changed)) == rule
  expect broken_by("kim", db => db.rations.remove((1, "ann", "fudge"))) == rule
  expect broken_by("kim", db => db.shares.put(("fudge", 1), Share(60, 15, 2))) == rule
  expect broken_by("kim", db => db.shares.remove(("fudge", 1))) == rule
  expect broken_by("kim", db => db.shares.put(("mocha", each(1, 2)), Share(60, 10, 2))) == rule
  expect broken_by("kim", db => describe(edit db, Details { name: "Fudge", unit: :piece })) == rule

  anns = Ration { week: 1, treat_id: "fudge", allowance: 3 }
  for moved in [
    Private("bo", anns),
    Private("ann", Ration { ..anns, week: 2 }),
    Private("ann", Ration { ..anns, treat_id: "mocha" }),
  ] {
    expect broken_by("kim", db => db.rations.put((1, "ann", "fudge"), moved)) == rule
  }
}

test "everyone who wants a treat gets an equal share of it" {
  rule = "everyone who wants a treat gets an equal share of it"
  for wrong in [Share(61, 9, 2), Share(60, 8, 2), Share(60, 9, 1)] {
    expect broken_by("kim", db => force_week(edit db, 2, "2027-03-08", wrong)) == rule
  }

  expect broken_by("kim", db => {
    force_week(edit db, 2, "2027-03-08", Share(60, 9, 2))
    put_ration(edit db, each("ann", "kim"), Ration { week: 2, treat_id: "fudge", allowance: 4 })
  }) == rule
}

test "a division leaves out what's set aside, and those who have opted out or have no share" {
  rule = "everyone who wants a treat gets an equal share of it"
  var before = state_with_order(3)
  if each(true, false) {
    before.opt_outs.put(("bo", "fudge"), Moment.epoch())
  } else {
    before.people.put("bo", Person { name: "Someone", has_share: false })
  }

  for share in [Share(57, 9, 1), Share(60, 9, 1), Share(57, 9, 2)] {
    broken = broken_by("kim", before: before, db => {
      force_week(edit db, 2, "2027-03-08", share)
      db.rations.remove((2, "bo", "fudge"))
    })

    expect if share == Share(57, 9, 1) { broken is none } else { broken == rule }
  }

  // Bo isn't counted, but gets a ration anyway.
  expect broken_by(
    "kim",
    before: before,
    db => force_week(edit db, 2, "2027-03-08", Share(57, 9, 1)),
  ) == rule

  // The right number of people get a ration, but not the right ones.
  expect broken_by("kim", before: before, db => {
    force_week(edit db, 2, "2027-03-08", Share(57, 9, 1))
    db.rations.remove((2, "ann", "fudge"))
  }) == rule
}

test "a week leaves out no treat or person, and makes up none" {
  mistake = each(0..4)
  expect broken_by("kim", db => {
    force_week(edit db, 2, "2027-03-08", Share(60, 9, 2))
    match mistake {
      0 => db.rations.remove((2, "bo", "fudge"))
      1 => {
        db.shares.remove(("fudge", 2))
        for id in ["ann", "bo"] { db.rations.remove((2, id, "fudge")) }
      }
      2 => db.shares.put(("mocha", 2), Share(0, 9, 2))
      else => {
        ration = Ration { week: 2, treat_id: "fudge", allowance: 3 }
        db.rations.put((2, "bo", "fudge"), Private("ann", ration))
      }
    }
  }) == "everyone who wants a treat gets an equal share of it"
}

test "a treat that nobody wants still gets its share of nothing" {
  var before = sample_state()
  for id in ["ann", "bo"] { before.opt_outs.put((id, "fudge"), Moment.epoch()) }
  is_left_out = each(false, true)
  broken = broken_by("kim", before: before, db => {
    force_week(edit db, 2, "2027-03-08", Share(60, 9, 0))
    for id in ["ann", "bo"] { db.rations.remove((2, id, "fudge")) }
    if is_left_out { db.shares.remove(("fudge", 2)) }
  })

  expect (broken is not none) == is_left_out
}

const turn_rule = "turns go to whoever has gone longest without, and then has had the fewest"

// There are 10 bars, which go by turns, and Ann and Bo had these allowances in the weeks up to
// March 1. A week in which only one of them had any was that one's turn.
fn scarce_state(history: [(Size, Size)]) -> State {
  var sample = State { first_flight: day("2027-05-10") }
  for id in ["ann", "bo"] { sample.people.insert(id, Person { name: "Someone" }) }
  details = Details { name: "Fudge", by_turns: true }
  sample.treats.insert("fudge", Treat { details, on_shelf: 10 })
  for allowances in history {
    share = Share(10 * (allowances.0 + allowances.1), 10, 2, by_turns: true)
    force_turns(edit sample, "2027-03-01", share, allowances)
  }

  sample
}

fn force_turns(edit db: State, date: Str, share: Share, allowances: (Size, Size)) {
  week = db.week + 1
  force_week(edit db, week, date, share)
  put_ration(edit db, "ann", Ration { week, treat_id: "fudge", allowance: allowances.0 })
  put_ration(edit db, "bo", Ration { week, treat_id: "fudge", allowance: allowances.1 })
}

// The rule that's broken by opening a week of one turn with these allowances for Ann and Bo.
fn broken_by_turn(before: State, allowances: (Size, Size)) -> Text? {
  broken_by("kim", before: before, db => {
    force_turns(edit db, "2027-03-08", Share(10, 9, 2, by_turns: true), allowances)
  })
}

test "turns go to whoever has gone longest without, and then has had the fewest" {
  histories: List<List<(Size, Size)>> = [
    [(1, 0)],                  // Bo has never had any.
    [(0, 1), (1, 0), (0, 0)],  // He has gone longer without.
    [(0, 1), (0, 1), (1, 0)],  // That comes before his having had more turns.
    [(1, 0), (1, 1)],          // They last had it together, and he has had fewer turns.
  ]

  for history in histories {
    expect broken_by_turn(scarce_state(history), (0, 1)) is none
    expect broken_by_turn(scarce_state(history), (1, 0)) == turn_rule
  }

  // A tie may go either way.
  for tied in [scarce_state([]), scarce_state([(1, 0), (0, 1), (1, 1)])] {
    expect broken_by_turn(tied, (0, 1)) is none and broken_by_turn(tied, (1, 0)) is none
  }
}

test "a week has just its number of turns, each of one unit" {
  before = scarce_state([])
  expect broken_by_turn(before, (2, 0)) == "everyone who wants a treat gets an equal share of it"
  for wrong in [(0, 0), (1, 1)] {
    expect broken_by_turn(before, (wrong.0, wrong.1)) == "a share is the sum of its allowances"
  }
}

test "a treat goes by turns exactly when a storekeeper has set it to" {
  rule = "everyone who wants a treat gets an equal share of it"
  var before = scarce_state([])
  expect broken_by(
    "kim",
    before: before,
    db => force_week(edit db, 1, "2027-03-08", Share(10, 9, 2)),
  ) == rule
  expect broken_by("ann", before: before, db => describe(edit db, Details { name: "Fudge" }))
    == "only a storekeeper runs the store"
  describe(edit before, Details { name: "Fudge" })
  expect broken_by_turn(before, (1, 0)) == rule
}

test "a turn isn't moved to someone else once its week has opened" {
  expect broken_by("kim", before: scarce_state([(1, 0)]), db => {
    put_ration(edit db, "ann", Ration { week: 1, treat_id: "fudge", allowance: 0 })
    put_ration(edit db, "bo", Ration { week: 1, treat_id: "fudge", allowance: 1 })
  }) == "allowances are fixed when a week opens"
}

// Sets what Ann has ordered and been handed in week 1, and keeps the totals.
fn force_order(edit db: State, ordered: Count, handed_out: Count = 0, counts: Int? = 1) {
  stored = db.rations.get((1, "ann", "fudge")) else panic("she has a ration")
  was = stored.read(private_rows.read_as("ann")) else panic("it's hers")
  var now = Ration { ..was, ordered, handed_out, last_hand_out: none }
  if handed_out > was.handed_out {
    now.last_hand_out = HandOut { at: march_8(), quantity: handed_out - was.handed_out, counts }
  }

  rations.save(edit db, (1, "ann", "fudge"), was, now)
}

fn state_with_order(ordered: Count, handed_out: Count = 0) -> State {
  var sample = sample_state()
  force_order(edit sample, ordered, handed_out: handed_out)
  sample
}

test "only you can add to your order, and only in its week" {
  rule = "only you can add to your order, and only in its week"
  expect broken_by("ann", db => force_order(edit db, 3)) is none
  expect broken_by(each("bo", "kim"), db => force_order(edit db, 3)) == rule

  var in_week_2 = sample_state()
  force_week(edit in_week_2, 2, "2027-03-08", Share(60, 9, 2))
  expect broken_by("ann", before: in_week_2, db => force_order(edit db, 3)) == rule
}

test "only its owner or a storekeeper can lower an order, in its week or later" {
  var before = state_with_order(3)
  if each(false, true) { force_week(edit before, 2, "2027-03-08", Share(57, 9, 2)) }
  lower: Count = each(0, 2)
  expect broken_by(each("ann", "kim"), before: before, db => force_order(edit db, lower)) is none
  expect broken_by("bo", before: before, db => force_order(edit db, lower))
    == "only you can add to your order, and only in its week"
}

test "a week can't promise more than the shelf has" {
  rule = "the shelf covers what's promised, unless a count finds too little"
  expect broken_by("kim", db => force_week(edit db, 2, "2027-03-08", Share(62, 1, 2))) == rule

  // Ann is waiting for 2 of the 60 bars. So 29 each would just fit, though it wouldn't be fair.
  before = state_with_order(2)
  expect broken_by(
    "kim",
    before: before,
    db => force_week(edit db, 2, "2027-03-08", Share(60, 1, 2)),
  ) == rule
  expect broken_by(
    "kim",
    before: before,
    db => force_week(edit db, 2, "2027-03-08", Share(58, 1, 2)),
  ) == "everyone who wants a treat gets an equal share of it"
}

fn set_aside(edit db: State, quantity: Size) {
  _ = db.treats.update("fudge", treat => { treat.set_aside = quantity })
}

test "only a count can leave the shelf short, and only by what it found missing" {
  rule = "the shelf covers what's promised, unless a count finds too little"
  expect broken_by("kim", db => set_aside(edit db, 55)) == rule
  expect broken_by("kim", db => force_count(edit db, 4, stocktake(4))) is none
  expect broken_by("kim", db => {
    force_count(edit db, 4, stocktake(4))
    set_aside(edit db, 1)
  }) == rule

  // Once it's short, allowances are still good, but nothing more may be promised.
  var short = state_with_order(1)
  force_count(edit short, 4, stocktake(4))
  expect broken_by("ann", before: short, db => force_order(edit db, 3)) is none
  expect broken_by("kim", before: short, db => db.order_totals.put(("fudge", 1), 0)) == rule
}

test "a share is the sum of its allowances" {
  // The rules stop such a change first, so it's only a start on bad rows that would come to this.
  before = sample_state()
  var after = copy before
  force_week(edit after, 2, "2027-03-08", Share(60, 9, 2))
  expect rules.allowances_add_up(before, after)
  after.rations.remove((2, "bo", "fudge"))
  expect not rules.allowances_add_up(before, after)
}

test "the totals follow the orders" {
  expect broken_by("ann", db => db.order_totals.put(("fudge", 1), 1))
    == "a week's total is the sum of its orders"
  expect broken_by("ann", db => set_aside(edit db, 1)) == "what's set aside is what's waiting"
}

test "only a storekeeper hands out orders, and they come off the shelf" {
  helped_herself = Ration { week: 1, treat_id: "fudge", allowance: 3, ordered: 3, handed_out: 3 }
  expect broken_by("ann", db => put_ration(edit db, "ann", helped_herself))
    == "only a storekeeper hands out orders"
  expect broken_by("kim", db => {
    db.treats.put("fudge", Treat {
      details: Details { name: "Fudge" },
      on_shelf: 57,
      handed_out: 3,
    })
  }) == "what has left the shelf was handed out"
}

test "only a storekeeper hands out more of an order, or undoes a hand-out" {
  before = state_with_order(3, handed_out: 2)
  handed: Count = each(0, 3)
  expect broken_by("kim", before: before, db => force_order(edit db, 3, handed_out: handed)) is none

  // She leaves the shelf alone, since an earlier rule would stop her there.
  changed = Ration { week: 1, treat_id: "fudge", allowance: 3, ordered: 3, handed_out: handed }
  expect broken_by("ann", before: before, db => put_ration(edit db, "ann", changed))
    == "only a storekeeper hands out orders"
}

test "only the latest hand-out is undone, and not after a count" {
  rule = "only the latest hand-out is undone, and not after a count"
  var before = state_with_order(3, handed_out: 1)
  force_order(edit before, 3, handed_out: 2)
  expect broken_by("kim", before: before, db => force_order(edit db, 3, handed_out: 1)) is none
  expect broken_by("kim", before: before, db => force_order(edit db, 3, handed_out: 0)) == rule

  // A new hand-out has to say how many counts there have been.
  for counts in [none, some(2)] {
    expect broken_by(
      "kim",
      before: before,
      db => force_order(edit db, 3, handed_out: 3, counts: counts),
    ) == rule
  }

  force_count(edit before, 59, stocktake(59))
  expect broken_by("kim", before: before, db => force_order(edit db, 3, handed_out: 1)) == rule
}

test "a hand-out that doesn't say how many counts came first isn't undone after a second one" {
  var before = sample_state()
  force_order(edit before, 3, handed_out: 3, counts: none)
  expect broken_by("kim", before: before, db => force_order(edit db, 3)) is none
  force_count(edit before, 60, stocktake(60))
  expect broken_by("kim", before: before, db => force_order(edit db, 3))
    == "only the latest hand-out is undone, and not after a count"
}
