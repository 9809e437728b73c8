// These tests break each rule in `State.rules` on purpose. The mutations never do, so nothing else
// would notice if a rule were weakened or removed.

// Kim is the storekeeper, and Ann and Bo are the crew.
fn sample_state() -> State {
  var sample = State {}
  for id in ["ann", "bo"] { sample.people.insert(id, Person { name: "Someone" }) }
  sample.treats.insert("fudge", Treat { details: Details { name: "Fudge" }, on_shelf: 60 })
  sample.stocktakes.insert(("fudge", "1"), stocktake(60))
  sample
}

// Returns the name of the first rule that `user_id` breaks by making this edit, if any.
fn broken_by(user_id: Str, make_edit: fn(edit State)) -> Text? {
  before = sample_state()
  role: Role = if user_id == "kim" { :storekeeper } else { :crew }
  var after = copy before, tx = saved_state.fake_tx(user_id, Moment.epoch(), role.rank())
  make_edit(edit after)
  saved_state.run_rules(before, after, edit tx)
  tx.broken_rule.map(rule => Text("{rule.text()}"))
}

test "only a storekeeper says who gets a share" {
  rule = "only a storekeeper says who gets a share"
  (renamed, left) = (Person { name: "Annie" }, Person { name: "Someone", has_share: false })
  expect broken_by("ann", db => db.people.put("ann", renamed)) is none
  expect broken_by("kim", db => db.people.put("ann", left)) is none
  expect broken_by(each("ann", "bo"), db => db.people.put("ann", left)) == rule
  expect broken_by("bo", db => db.people.put("ann", renamed)) == rule
  expect broken_by("cy", db => db.people.put("cy", renamed)) == rule
}

test "only a storekeeper runs the store" {
  rule = "only a storekeeper runs the store"
  expect broken_by("kim", db => db.treats.remove("fudge")) is none
  expect broken_by("ann", db => db.treats.remove("fudge")) == rule
  expect broken_by("ann", db => { db.first_flight = Date.of(2027, 3, 2) }) == rule
}

fn set_shelf(edit db: State, on_shelf: Size) {
  _ = db.treats.update("fudge", treat => { treat.on_shelf = on_shelf })
}

fn stocktake(found: Count) -> Stocktake {
  Stocktake { at: Moment.epoch(), counter_id: "kim", expected: 0, found, note: "" }
}

test "the shelf changes only by a hand-out or a count that's on record" {
  rule = "the shelf changes only by a hand-out or a count that's on record"
  expect broken_by("kim", db => set_shelf(edit db, each(59, 61))) == rule
  expect broken_by("kim", db => db.stocktakes.remove(("fudge", "1"))) == rule
  expect broken_by("kim", db => {
    set_shelf(edit db, 59)
    db.stocktakes.insert(("fudge", "2"), stocktake(59))
  }) is none
}

test "only you can opt yourself out" {
  rule = "only you can opt yourself out"
  expect broken_by("ann", db => db.opt_outs.put(("ann", "fudge"), Moment.epoch())) is none
  expect broken_by(each("bo", "kim"), db => db.opt_outs.put(("ann", "fudge"), Moment.epoch()))
    == rule
}
