// What the server saves, and the rules that it follows. Rows are held in memory, and each change is
// synced to a log on disk before the reply is sent.
import time { Date }
import server/members
import server/private_rows { Private }
import server/saved_state
import server/store
import ../share/goods { Count, Details, Note, Quantity, Reason }
import ../share/rationing { Share }
import ./roles { Role }
import ./rules
import ./totals

// A form shows the message that follows each `where`.
pub type UserName = Text
  where not it.is_blank() and it.char_count() <= 100, "Enter a name of up to 100 characters."

// `set_aside` is what has been ordered and not yet handed out. It's part of what's `on_shelf`,
// unless a count has found too little.
pub data Treat { details: Details, on_shelf: Size, set_aside: Size = 0, handed_out: Size = 0 }

// What nobody is waiting for.
pub fn Treat.free(self) -> Size { max(0, @on_shelf - @set_aside) }

// One count of a treat's shelf. The first is made when the treat is entered.
pub data Stocktake { at: Moment, counter_id: Text, expected: Size, found: Count, note: Note }

// Treats that a storekeeper took from the shelf for the whole crew.
pub data TakeOut { at: Moment, keeper_id: Text, quantity: Quantity, reason: Reason }

// Treats are only divided among those who have a share. Someone who isn't wintering has none.
// While their account is disabled, `regains_share` says whether there's one to give back.
pub data Person { name: UserName, has_share: Bool = true, regains_share: Bool = true }

// `first_flight` is the one that was expected when the week opened.
pub data Week { opened_on: Date, first_flight: Date }
  where opened_on.day_number() < first_flight.day_number()

// `counts` is how often the treat had been counted by then. Unlike `at`, that still shows which
// came first if the clock is set back. It's none in a hand-out that the first release saved, which
// is only known to have followed the count that entered the treat.
pub data HandOut { at: Moment, quantity: Count, counts: Int? = none }

// One person's allowance of one treat in one week, and what has become of it.
pub data Ration {
  week: Int,
  treat_id: Text,
  allowance: Size,
  ordered: Count = 0,
  handed_out: Count = 0,
  last_hand_out: HandOut? = none,  // This is the part that can be undone.
} where handed_out <= ordered <= allowance

pub fn Ration.waiting(self) -> Count { @ordered - @handed_out }

// A week, a person and a treat.
pub type RationKey = (Int, Text, Text)

pub data RationIndexes { waiting: store.Index<Int>, handed_out_at: store.Index<Moment> }

pub RationIndexes is store.Indexes<RationKey, Private<Ration>> {
  fn add_keys(edit self, _key: RationKey, stored: Private<Ration>) {
    ration = stored.read_for_index(@waiting)
    if ration.waiting() > 0 { @waiting.add(ration.week) }
    if ration.last_hand_out is some(hand_out) { @handed_out_at.add(hand_out.at) }
  }
}

pub type State {
  pub week: Int = 0,  // The week that's open. The first is 1.
  pub first_flight: Date? = none,
  pub people: store.Table<Text, Person> = store.Table(),                 // by account id
  pub treats: store.Table<Text, Treat> = store.Table(),                  // by id
  pub stocktakes: store.Table<(Text, Text), Stocktake> = store.Table(),  // by treat and id
  pub take_outs: store.Table<(Text, Text), TakeOut> = store.Table(),     // by treat and id
  pub weeks: store.Table<Int, Week> = store.Table(),                     // by number
  pub shares: store.Table<(Text, Int), Share> = store.Table(),           // by treat and week
  pub rations: store.Table<RationKey, Private<Ration>, store.InMemory, RationIndexes> =
    store.Table(),
  pub order_totals: store.Table<(Text, Int), Size> = store.Table(),  // by treat and week

  // When each person said that they never want a treat, by person and treat.
  pub opt_outs: store.Table<(Text, Text), Moment> = store.Table(),
}

pub State is store.Tables

pub fn State.weeks_left(self, today: Date) -> Size {
  rationing.weeks_left(today, @first_flight else return 0)
}

// This is also true of an earlier day, in case the clock has been set back.
pub fn State.has_opened_week_of(self, day: Date) -> Bool {
  // A rule calls this too, so it wouldn't notice a mistake here.
  claim result
    == (@weeks.row(@week) is some(week)
      and day.day_number() < rationing.week_start(week.opened_on) + 7)

  @weeks.get(@week) is some(open)
    and rationing.week_start(day) <= rationing.week_start(open.opened_on)
}

// The first day on which the next week could open.
pub fn State.next_opening(self, today: Date) -> Date {
  claim every day: Date {
    (day.day_number() >= result.day_number())
      == (day.day_number() >= today.day_number() and not @has_opened_week_of(day))
  }

  open = @weeks.get(@week) else return today
  if @has_opened_week_of(today) { rationing.monday_after(open.opened_on, 1) } else { today }
}

pub fn State.has_been_shared(self, treat_id: Str) -> Bool {
  claim every week: Int { result or @shares.row((treat_id, week)) is none }

  @shares.count_under(treat_id) > 0
}

pub fn State.total_ordered(self, treat_id: Str, week: Int) -> Size {
  @order_totals.get((treat_id, week)) else 0
}

// The orders that are waiting, plus what may still be ordered in the open week. `rules.shortfall`
// works this out for itself, so that it would notice a mistake here.
pub fn State.promised(self, treat_id: Str) -> Int {
  waiting = @treats.get(treat_id)?.set_aside else 0
  allowed = @shares.get((treat_id, @week))?.total() else 0
  waiting + (allowed - @total_ordered(treat_id, @week))
}

pub fn State.turns_in(self, treat_id: Str, week: Int) -> Size {
  @shares.get((treat_id, week))?.turns() else 0
}

pub fn State.details_of(self, ration: Ration) -> Details {
  @treats.get(ration.treat_id)?.details else panic("a treat that has been shared is never removed")
}

pub const database = saved_state.Database<State>.new()

// Users sign in with an email address that they've shown is theirs. Their session is in a cookie.
pub const store_options: saved_state.Options = saved_state.Options {
  members: members.Options {
    token_transport: :cookie,
    names: :confirmed_emails,
    // So that an admin who leaves can be removed by another.
    top_role: Role.admin.rank(),
  },
}

pub State is saved_state.Stored {
  keeps_members = true
  keeps_jobs = true
  staff_role = Role.storekeeper.rank()  // The lowest rank for an export that takes `Staff`.

  // This runs after every change. If a rule is broken, nothing is saved, and each `proved require`
  // has `stet prove` show that no mutation breaks that one.
  fn rules(before: State, after: State, edit tx: saved_state.Tx) {
    // A new table won't compile until it's listed here, as a reminder to give it a rule.
    State {
      first_flight: _,
      people: _,
      treats: _,
      stocktakes: _,
      take_outs: _,
      week: _,
      weeks: _,
      shares: _,
      rations: _,
      order_totals: _,
      opt_outs: _,
    } = after

    kept_crew_list = tx.keeps_rule(
      "only a storekeeper says who gets a share",
      rules.storekeeper_keeps_crew_list(before, after, tx),
    )
    proved require kept_crew_list

    kept_store = tx.keeps_rule(
      "only a storekeeper runs the store",
      rules.storekeeper_keeps_store(before, after, tx),
    )
    proved require kept_store

    kept_shelf = tx.keeps_rule(
      "the shelf changes only by a hand-out, or a count or take-out that's on record",
      rules.shelf_is_accounted_for(before, after),
    )
    proved require kept_shelf

    kept_counts = tx.keeps_rule(
      "a count records what the shelf had and has, and who counted it when",
      rules.counts_are_true(before, after, tx),
    )
    proved require kept_counts

    kept_take_outs = tx.keeps_rule(
      "a take-out lowers the shelf by its number, and stays on record with who took it when",
      rules.take_outs_are_true(before, after, tx),
    )
    proved require kept_take_outs

    kept_opt_outs =
      tx.keeps_rule("only you can opt yourself out", rules.opt_outs_are_own(before, after, tx))
    proved require kept_opt_outs

    kept_weeks = tx.keeps_rule("a week opens only once", rules.weeks_open_once(before, after))
    proved require kept_weeks

    kept_flight = tx.keeps_rule(
      "a week opens only before the first flight",
      rules.weeks_open_before_flight(before, after),
    )
    proved require kept_flight

    // This can't be proved, since TZ may be set days from UTC. `weeks.open` claims the exact day.
    tx.guard_rule("a week records the day that it opens", rules.weeks_open_today(before, after, tx))

    kept_fixed = tx.keeps_rule(
      "allowances are fixed when a week opens",
      rules.allowances_are_fixed(before, after),
    )
    proved require kept_fixed

    kept_covered = tx.keeps_rule(
      "the shelf covers what's promised, unless a count finds too little",
      rules.shelf_covers_promises(before, after),
    )
    proved require kept_covered

    kept_fair = tx.keeps_rule(
      "everyone who wants a treat gets an equal share of it",
      rules.shares_are_fair(before, after),
    )
    proved require kept_fair

    kept_turns = tx.keeps_rule(
      "turns go to whoever has gone longest without, and then has had the fewest",
      rules.turns_go_in_order(before, after),
    )
    proved require kept_turns

    kept_orders = tx.keeps_rule(
      "only you can add to your order, and only in its week",
      rules.orders_are_own(before, after, tx),
    )
    proved require kept_orders

    kept_hand_outs = tx.keeps_rule(
      "only a storekeeper hands out orders",
      rules.storekeeper_hands_out(before, after, tx),
    )
    proved require kept_hand_outs

    kept_settled = tx.keeps_rule(
      "only the latest hand-out is undone, and not after a count",
      rules.hand_outs_stay_settled(before, after),
    )
    proved require kept_settled

    // `invariants` tests this after each change, and on the rows that a release starts with.
    if not tx.skips_proof {
      proved require if totals.add_up(before) { totals.add_up(after) }
    }
  }

  // The totals let the crew see how the cupboard is doing, with no need to read anyone's ration.
  fn invariants(before: State, after: State, edit checks: saved_state.Checks) {
    checks.guard_rule("what's set aside is what's waiting", rules.set_aside_adds_up(before, after))
    checks.guard_rule(
      "what has left the shelf was handed out",
      rules.hand_outs_add_up(before, after),
    )
    checks.guard_rule("a week's total is the sum of its orders", rules.orders_add_up(before, after))
    checks.guard_rule(
      "a share is the sum of its allowances",
      rules.allowances_add_up(before, after),
    )
  }
}
