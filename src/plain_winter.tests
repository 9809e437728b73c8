// A slow and obvious winter, written from SPEC.md and NOTES.md, which shares no code with the
// server. People and treats are numbered in the order that they came, and days from the first
// Monday. A method that returns a Bool says whether the change is accepted.

pub data Member { is_wintering: Bool = true, is_disabled: Bool = false, dislikes: List<Size> = [] }

pub fn Member.has_share(self) -> Bool { @is_wintering and not @is_disabled }

// `take_outs` has the number of each, with the oldest first.
pub data Shelf {
  stock: Int,
  was_found_short: Bool = false,
  by_turns: Bool = false,
  take_outs: List<Int> = [],
}

// One person's allowance of one treat in one week. `latest` is its part in the order's last
// hand-out, unless that was undone.
pub data Entry {
  week: Int,
  who: Size,
  treat: Size,
  allowance: Int,
  is_turn: Bool = false,
  ordered: Int = 0,
  collected: Int = 0,
  latest: Int = 0,
  latest_on: Int = 0,
  is_counted_since: Bool = false,
}

// A week and a person.
pub type OrderKey = (Int, Size)

pub fn Entry.order(self) -> OrderKey { (@week, @who) }

pub fn Entry.waiting(self) -> Int { @ordered - @collected }

pub data Model {
  today: Int = 0,
  flight: Int,
  week: Int = 0,
  opened_on: Int? = none,
  sundays: List<Int> = [],  // The last day of each week that has opened.
  crew: List<Member>,
  shelves: List<Shelf>,
  entries: List<Entry> = [],
}

pub fn Model.waiting(self, treat: Size) -> Int {
  @entries.filter(entry => entry.treat == treat).sum(entry => entry.waiting())
}

// What's waiting, plus what may still be ordered.
pub fn Model.promised(self, treat: Size) -> Int {
  open = @entries.filter(entry => entry.treat == treat and entry.week == @week)
  @waiting(treat) + open.sum(entry => entry.allowance - entry.ordered)
}

// What was ordered, what was allowed and in how many weeks, over the last four that had any of the
// treat and whose Sunday has passed.
pub fn Model.pace(self, treat: Size) -> (Int, Int, Int)? {
  var ordered = 0, allowed = 0, weeks = 0
  for index, sunday in reverse @sundays {
    entries = @entries.filter(it => it.week == index + 1 and it.treat == treat and it.allowance > 0)
    if @today <= sunday or entries.is_empty() or weeks == 4 { continue }
    ordered += entries.sum(entry => entry.ordered)
    allowed += entries.sum(entry => entry.allowance)
    weeks += 1
  }

  if weeks == 0 { none } else { (ordered, allowed, weeks) }
}

pub fn Model.open_entry(self, who: Size, treat: Size) -> Entry {
  @entries.first_where(entry => entry.order() == (@week, who) and entry.treat == treat)
    else Entry { week: @week, who, treat, allowance: 0 }
}

// A lot can't be foreseen, so `lucky` says who wins ties. Each item is a treat and a person.
pub fn Model.open_week(edit self, lucky: [(Size, Size)] = []) -> Bool {
  if @opened_on is some(day) and day / 7 == @today / 7 { return false }
  if @today >= @flight or not @crew.any(member => member.has_share()) { return false }

  (@week, @opened_on) = (@week + 1, @today)
  @sundays.push(@today / 7 * 7 + 6)
  weeks_left = (@flight - 1) / 7 - @today / 7 + 1
  for treat in 0..@shelves.size {
    var takers = List<Size>()
    for who, member in @crew {
      if member.has_share() and not member.dislikes.has(treat) { takers.push(who) }
    }

    // Deal one to each person for each week, for as long as there's enough to go round.
    (round, free) = (weeks_left * takers.size, @shelves[treat].stock - @waiting(treat))
    var allowance = 0
    while round > 0 and (allowance + 1) * round <= free { allowance += 1 }
    for who in takers { @entries.push(Entry { week: @week, who, treat, allowance }) }

    // Failing that, give one turn at a time, for as long as there's one for each week.
    if allowance > 0 or takers.is_empty() or not @shelves[treat].by_turns { continue }
    var left = free
    while left >= weeks_left {
      @give_turn(treat, takers.sorted_by(who => not lucky.has((treat, who))))
      left -= weeks_left
    }
  }

  true
}

// Of those who tie, the first in `takers` gets it.
fn Model.give_turn(edit self, treat: Size, takers: [Size]) {
  var next = takers[0]
  for who in takers {
    (wait, best_wait) = (@weeks_without(who, treat), @weeks_without(next, treat))
    if wait > best_wait
        or (wait == best_wait and @turns_had(who, treat) < @turns_had(next, treat)) {
      next = who
    }
  }

  order = (@week, next)
  for edit entry in @entries {
    if entry.order() == order and entry.treat == treat {
      (entry.allowance, entry.is_turn) = (entry.allowance + 1, true)
    }
  }
}

fn Model.weeks_without(self, who: Size, treat: Size) -> Int {
  latest = @entries.last_where(it => it.who == who and it.treat == treat and it.allowance > 0)
    else return Int.max_value()
  @week - latest.week
}

fn Model.turns_had(self, who: Size, treat: Size) -> Int {
  @entries.count(it => it.who == who and it.treat == treat and it.is_turn)
}

// Each portion is a treat and a quantity. If one is refused, they all are.
pub fn Model.order(edit self, who: Size, portions: [(Size, Int)]) -> Bool {
  for (treat, quantity) in portions {
    entry = @open_entry(who, treat)
    if quantity > entry.allowance or quantity < entry.collected { return false }
  }

  order = (@week, who)
  for (treat, quantity) in portions {
    for edit entry in @entries {
      if entry.order() == order and entry.treat == treat { entry.ordered = quantity }
    }
  }

  true
}

pub fn Model.hand_out(edit self, order: OrderKey) -> Bool {
  lines = @entries.filter(entry => entry.order() == order and entry.waiting() > 0)
  if lines.all(entry => @shelves[entry.treat].stock == 0) { return false }
  for edit entry in @entries {
    if entry.order() != order { continue }
    entry.latest = min(entry.waiting(), @shelves[entry.treat].stock)
    (entry.latest_on, entry.is_counted_since) = (@today, false)
    entry.collected += entry.latest
    @shelves[entry.treat].stock -= entry.latest
  }

  true
}

pub fn Model.undo(edit self, order: OrderKey) -> Bool {
  lines = @entries.filter(entry => entry.order() == order and entry.latest > 0)
  if lines.any(entry => entry.is_counted_since) { return false }
  for edit entry in @entries {
    if entry.order() != order { continue }
    entry.collected -= entry.latest
    @shelves[entry.treat].stock += entry.latest
    entry.latest = 0
  }

  true
}

// Person 0 is the storekeeper.
pub fn Model.cancel(edit self, order: OrderKey, who: Size) -> Bool {
  if who != 0 and who != order.1 { return false }
  for edit entry in @entries {
    if entry.order() == order { entry.ordered = entry.collected }
  }

  true
}

pub fn Model.count(edit self, treat: Size, found: Int) {
  @shelves[treat] = Shelf {
    ..@shelves[treat],
    stock: found,
    was_found_short: found < @promised(treat),
  }

  for edit entry in @entries {
    if entry.treat == treat { entry.is_counted_since = true }
  }
}

pub fn Model.take_out(edit self, treat: Size, quantity: Int) -> Bool {
  left = @shelves[treat].stock - quantity
  if left < 0 or left < @promised(treat) { return false }
  @shelves[treat].stock = left
  @shelves[treat].take_outs.push(quantity)
  true
}

pub fn Model.set_wanted(edit self, who: Size, treat: Size, is_wanted: Bool) {
  @crew[who].dislikes.retain(other => other != treat)
  if not is_wanted { @crew[who].dislikes.push(treat) }
}

pub fn Model.set_share(edit self, who: Size, has_share: Bool) -> Bool {
  if has_share and @crew[who].is_disabled { return false }
  @crew[who].is_wintering = has_share
  true
}

pub fn Model.set_disabled(edit self, who: Size, is_disabled: Bool) {
  @crew[who].is_disabled = is_disabled
}
