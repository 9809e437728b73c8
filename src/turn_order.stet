// The order in which people get turns, in a form that can be proved. None of this runs.
//
// `standing` and `has_allowance` are written three times on purpose. These say what they mean,
// turns.stet has those that pick who is next, and rules.stet has those that check each week as it
// opens. Both of the others are proved against these. If they were merged, one slip would change
// the code and its checks alike.
import ./loop_proofs { ration_at }
import ./rules
import ./state { RationKey, State }

// The last week in which they had an allowance of the treat, or 0, and how many turns they've had.
// Lower comes first.
pub spec fn standing(db: State, person_id: Text, treat_id: Text) -> (Int, Int) {
  opaque

  had = db.weeks.entries().filter(((week, _)) => has_allowance(db, (week, person_id, treat_id)))
  turns =
    had.count(((week, _)) => db.shares.row((treat_id, week)) is some(share) and share.turns() > 0)
  (if had.size == 0 { 0 } else { had[had.size - 1].0 }, turns)
}

spec fn has_allowance(db: State, key: RationKey) -> Bool {
  db.rations.row(key)?.owner == key.1
    and ration_at(db, key) is some(ration)
    and ration.allowance > 0
}

pub spec fn is_in_order(db: State, treat_id: Text, queue: [Text]) -> Bool {
  every i in 0..queue.size {
    every j in i..queue.size {
      standing(db, queue[i], treat_id) <= standing(db, queue[j], treat_id)
    }
  }
}

pub spec fn gives_turns_in_order(before: State, after: State, treat_id: Text) -> Bool {
  share = after.shares.row((treat_id, after.week)) else return false
  share.turns() == 0 or passes_over_nobody(before, after, treat_id)
}

pub spec fn passes_over_nobody(before: State, after: State, treat_id: Text) -> Bool {
  every served: Text, other: Text {
    if rules.is_taker(before, served, treat_id)
        and rules.is_taker(before, other, treat_id)
        and has_allowance(after, (after.week, served, treat_id))
        and not has_allowance(after, (after.week, other, treat_id)) {
      standing(before, served, treat_id) <= standing(before, other, treat_id)
    }
  }
}
