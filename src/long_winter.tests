// Whole winters, for what a few generated steps don't reach. Each has busy weeks from March until
// the flight is overdue, and is compared with the model after every step.
import random { Rng }
import server/scenarios
import ./main { play }
import ./plain_winter { Model }
import ./winter { Helping, Step, Winter, Wish }

with scenarios

// A winter takes some seconds. For a longer search, raise this limit.
type Seed = Int where 0 <= it < 16

test "the server agrees with the model for a whole winter" (seed: Seed) {
  set_time_limit(10m)
  play(() => { _ = play_winter(seed) })
}

// A seed fixes the steps but not the server's lots, which shift with any request that a helper adds
// or drops. This seed met every situation under each of 30 different draws.
test "a winter meets each situation that it's meant to" {
  set_time_limit(5m)
  play(() => {
    met = play_winter(2)
    expect Situation.all.filter(situation => not met.has(situation)) == []
  })
}

// Returns the situations that came up.
fn play_winter(seed: Seed) -> Set<Situation> {
  var rng = random.new(seed), winter = Winter.begin(), met = Set<Situation>()
  winter.play(:move_flight(244))
  winter.play(:set_by_turns(0, true))
  while winter.model.today < winter.model.flight + 7 {
    before = copy winter.model
    step = draw_step(edit rng, before)
    winter.play(step)
    for situation in Situation.all {
      if situation.is_in(step, before, winter.model) { _ = met.add(situation) }
    }
  }

  met
}

fn draw_step(edit rng: Rng, model: Model) -> Step {
  (pick, other_pick, few) = (rng.below(60), rng.below(60), rng.below(10))
  match rng.below(116) {
    0..=29 => :order(pick, [
      draw_wish(edit rng),
      draw_wish(edit rng),
      draw_wish(edit rng),
      draw_wish(edit rng),
    ])
    30..=35 => :order_all(pick)
    36..=50 => :hand_out(pick)
    51..=52 => :hand_out_all
    53..=58 => :undo(pick)
    59..=62 => :cancel(pick, other_pick)
    63 => :cancel_all
    64..=68 => :recount(pick, :spare(u8(rng.between(150, 255))))
    69..=70 => :recount(pick, :short_by(few))
    71 => :recount(pick, :only(few % 3))
    72 => :add_treat(u8(rng.below(256)))
    73..=77 => :set_wanted(pick, other_pick, few < 5)
    78 => :join
    79..=80 => :set_share(pick, few < 6)
    81..=82 => :set_disabled(pick, few < 3)
    83..=84 => :move_flight(u8((model.flight - model.today + few - 6).clamp(0, 255)))
    85 => :restart
    86..=90 => :set_by_turns(pick, few < 8)
    91..=93 => :recount(pick, :spare(u8(rng.between(5, 70))))
    94..=100 => :take_out(pick, draw_helping(edit rng))
    else => :open_after(few)
  }
}

fn draw_wish(edit rng: Rng) -> Wish {
  match rng.below(20) {
    0..=7 => :all
    8..=13 => :few(rng.below(10))
    14..=15 => :one_more
    16 => :one_too_many
    else => :unchanged
  }
}

fn draw_helping(edit rng: Rng) -> Helping {
  match rng.below(10) {
    0..=5 => :few(rng.below(10))
    6 => :all_that_is_spare
    7..=8 => :one_too_many
    else => :whole_shelf
  }
}

type Situation =
  | order_for_several_treats
  | hand_out_while_another_waits
  | hand_out_from_an_earlier_week
  | hand_out_of_only_a_part
  | undo
  | short_count
  | week_opens_while_short
  | take_out_while_an_order_waits
  | take_out_is_refused
  | newcomer_orders
  | week_opens_without_someone
  | turn_is_handed_out
  | turn_after_an_equal_allowance
  | several_turns_in_a_week
  | thirtieth_week
  | flight_is_overdue

fn Situation.is_in(self, step: Step, before: Model, after: Model) -> Bool {
  changes = List.filled_by(before.entries.size, i => (before.entries[i], after.entries[i]))
  handed = changes.filter(((was, now)) => now.collected > was.collected).map(change => change.1)
  has_opened = after.week > before.week
  new_turns = after.entries[before.entries.size..].filter(entry => entry.is_turn)
  match self {
    :order_for_several_treats => changes.count(((was, now)) => now.ordered > was.ordered) > 1
    :hand_out_while_another_waits => handed.any(one => {
      after.entries.any(it => it.who != one.who and it.treat == one.treat and it.waiting() > 0)
    })
    :hand_out_from_an_earlier_week => handed.any(entry => entry.week < after.week)
    :hand_out_of_only_a_part => handed.any(entry => entry.waiting() > 0)
    :undo => changes.any(((was, now)) => now.collected < was.collected)
    :short_count => after.shelves.any(shelf => shelf.was_found_short)
    :week_opens_while_short =>
      has_opened and after.entries.any(entry => entry.waiting() > after.shelves[entry.treat].stock)
    :take_out_while_an_order_waits => after.entries.any(entry => {
      entry.waiting() > 0
        and after.shelves[entry.treat].take_outs != before.shelves[entry.treat].take_outs
    })
    :take_out_is_refused => step is :take_out(_, _) and after.shelves == before.shelves
    :newcomer_orders => after.entries.any(entry => entry.who > 2 and entry.ordered > 0)
    :week_opens_without_someone => has_opened and after.crew.any(member => not member.has_share())
    :turn_is_handed_out => handed.any(entry => entry.is_turn)
    :turn_after_an_equal_allowance => new_turns.any(one => {
      before.entries.any(it => it.treat == one.treat and it.allowance > 0 and not it.is_turn)
    })
    :several_turns_in_a_week =>
      new_turns.any(one => new_turns.count(it => it.treat == one.treat) > 1)
    :thirtieth_week => after.week == 30
    :flight_is_overdue => step is :open_after(_) and after.today >= after.flight
  }
}
