// Signing in, and a user's own account.
import calls { Edit }
import server/backend { Password, Session, Tx, User }
import ./access
import ./roles
import ./roles { Role }
import ./state { database, State }

pub type UserName = state.UserName

pub fn name_of(db: State, user_id: Str) -> Text { db.people.get(user_id)?.name else "" }

pub data Me { name: UserName, has_share: Bool, role: Role, keeps_store: Bool }

export query me(user: User, db: State) -> Me {
  state.Person { name, has_share, .. } = access.person(db, user.id)
  Me { name, has_share, role: roles.with_rank(user.role), keeps_store: access.keeps_store(user) }
}

export mutation rename(edit db: State, edit tx: Tx, name: Edit<UserName>) -> UserName {
  var person = access.person(db, tx.user_id)
  person.name = name.over(person.name)
  db.people.put(tx.user_id, person)
  person.name
}

export mutation sign_in(edit session: Session, email: Text, password: Password) by anyone {
  safe to repeat

  backend.sign_in(edit session, email, password, database)
}

export mutation change_password(
  edit session: Session,
  user: User,
  old_password: Password,
  new_password: Password,
) {
  backend.change_password(edit session, user, old_password, new_password, database, (_, _) => {})
}
