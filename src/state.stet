// What the server saves, and the rules that it follows. Rows are held in memory, and each change is
// synced to a log on disk before the reply is sent.
import time { Date }
import server/members
import server/saved_state
import server/store
import ../share/goods { Count, Details, Note }
import ../share/rationing
import ./roles { Role }
import ./rules

// A form shows the message that follows each `where`.
pub type UserName = Text
  where not it.is_blank() and it.char_count() <= 100, "Enter a name of up to 100 characters."

pub data Treat { details: Details, on_shelf: Size }

// One count of a treat's shelf. The first is made when the treat is entered.
pub data Stocktake { at: Moment, counter_id: Text, expected: Size, found: Count, note: Note }

// Treats are only divided among those who have a share. Someone who isn't wintering has none.
pub data Person { name: UserName, has_share: Bool = true }

pub type State {
  pub first_flight: Date? = none,
  pub people: store.Table<Text, Person> = store.Table(),                 // by account id
  pub treats: store.Table<Text, Treat> = store.Table(),                  // by id
  pub stocktakes: store.Table<(Text, Text), Stocktake> = store.Table(),  // by treat and id

  // When each person said that they never want a treat, by person and treat.
  pub opt_outs: store.Table<(Text, Text), Moment> = store.Table(),
}

pub State is store.Tables

pub fn State.weeks_left(self, today: Date) -> Size {
  rationing.weeks_left(today, @first_flight else return 0)
}

pub const database = saved_state.Database<State>.new()

// Users sign in with an email address that they've shown is theirs. Their session is in a cookie.
pub const store_options: saved_state.Options = saved_state.Options {
  members: members.Options {
    token_transport: :cookie,
    names: :confirmed_emails,
    // So that an admin who leaves can be removed by another. Any admin can then demote or disable
    // the rest, so say that in your README.
    top_role: Role.admin.rank(),
  },
}

pub State is saved_state.Stored {
  keeps_members = true
  keeps_jobs = true
  staff_role = Role.storekeeper.rank()  // The lowest rank for an export that takes `Staff`.

  // This runs after every change. If a rule is broken, nothing is saved, and each `proved require`
  // has `stet prove` show that no mutation breaks that one.
  fn rules(before: State, after: State, edit tx: saved_state.Tx) {
    // A new table won't compile until it's listed here, as a reminder to give it a rule.
    State { first_flight: _, people: _, treats: _, stocktakes: _, opt_outs: _ } = after

    kept_crew_list = tx.keeps_rule(
      "only a storekeeper says who gets a share",
      rules.storekeeper_keeps_crew_list(before, after, tx),
    )
    proved require kept_crew_list

    kept_store = tx.keeps_rule(
      "only a storekeeper runs the store",
      rules.storekeeper_keeps_store(before, after, tx),
    )
    proved require kept_store

    kept_shelf = tx.keeps_rule(
      "the shelf changes only by a hand-out or a count that's on record",
      rules.shelf_is_accounted_for(before, after),
    )
    proved require kept_shelf

    kept_opt_outs =
      tx.keeps_rule("only you can opt yourself out", rules.opt_outs_are_own(before, after, tx))
    proved require kept_opt_outs
  }
}
