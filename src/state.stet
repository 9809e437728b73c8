// What the server saves, and the rules that it follows. Rows are held in memory, and each change is
// synced to a log on disk before the reply is sent.
import server/members
import server/saved_state
import server/store
import ../share/goods { Details }
import ./roles { Role }
import ./rules

// A form shows the message that follows each `where`.
pub type UserName = Text
  where not it.is_blank() and it.char_count() <= 100, "Enter a name of up to 100 characters."

pub data Treat { details: Details, on_shelf: Size }

// Treats are only divided among those who have a share. Someone who isn't wintering has none.
pub data Person { name: UserName, has_share: Bool = true }

pub type State {
  pub people: store.Table<Text, Person> = store.Table(),  // by account id
  pub treats: store.Table<Text, Treat> = store.Table(),   // by id
}

pub State is store.Tables

pub const database = saved_state.Database<State>.new()

// Users sign in with an email address that they've shown is theirs. Their session is in a cookie.
pub const store_options: saved_state.Options = saved_state.Options {
  members: members.Options {
    token_transport: :cookie,
    names: :confirmed_emails,
    // So that an admin who leaves can be removed by another. Any admin can then demote or disable
    // the rest, so say that in your README.
    top_role: Role.admin.rank(),
  },
}

pub State is saved_state.Stored {
  keeps_members = true
  keeps_jobs = true
  staff_role = Role.storekeeper.rank()  // The lowest rank for an export that takes `Staff`.

  // This runs after every change. If a rule is broken, nothing is saved, and each `proved require`
  // has `stet prove` show that no mutation breaks that one.
  fn rules(before: State, after: State, edit tx: saved_state.Tx) {
    // A new table won't compile until it's listed here, as a reminder to give it a rule.
    State { people: _, treats: _ } = after

    kept_crew_list = tx.keeps_rule(
      "only a storekeeper says who gets a share",
      rules.storekeeper_keeps_crew_list(before, after, tx),
    )
    proved require kept_crew_list

    kept_store = tx.keeps_rule(
      "only a storekeeper runs the store",
      rules.storekeeper_keeps_store(before, after, tx),
    )
    proved require kept_store
  }
}
