// Proves that a crew member can't learn about someone else's order by trying to cancel it. That's
// the one call of theirs that takes another person's id. Nothing calls this code.
import calls { CallError, Seen }
import server/backend { Tx }
import ./counter { Parcel }
import ./roles { Role }
import ./state { State }

// They get the same refusal, whatever is saved.
pub fn canceling_tells_nothing(
  edit one: State,
  edit other: State,
  edit tx: Tx,
  guess: Seen<Parcel>,
) -> ProofOnly<Bool> fails nothing {
  claim result

  if tx.role >= Role.storekeeper.rank() or guess.value.order.person_id == tx.user_id {
    return proof_only(true)
  }

  first = refusal(() => counter.cancel(edit one, edit tx, guess))
  second = refusal(() => counter.cancel(edit other, edit tx, guess))
  proof_only(first is not none and identical(first, second))
}

fn refusal<E>(call: fn() fails E) -> E? {
  call() catch failure { return failure }
  none
}
