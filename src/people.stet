// What storekeepers and admins do to other people's accounts. Each can change those of a lower
// rank, and admins can also demote or disable each other. Nobody can change their own, so an admin
// is always left.
//
// Nothing here sets a password or an address, since whoever can do that can sign in as anyone, and
// read what's private to them. People choose their own passwords, by a link that's mailed to them.
import calls
import fields
import server/backend { After, Staff, Tx }
import server/members
import server/password_reset
import ./access
import ./account
import ./account { UserName }
import ./account_mail
import ./roles
import ./roles { Role }
import ./state { database, Person, State }

// If the role went to whoever joined first, a stranger could take over a new server. If no admin
// can sign in, a new ADMIN_EMAIL adds another, who can then disable the old ones.
pub fn add_first_admin() {
  members.add_admin_from_env_with(
    "ADMIN_EMAIL",
    "ADMIN_PASSWORD",
    database,
    Role.admin.rank(),
    (draft, admin) => {
      draft.state.people.insert(admin.id, Person { name: "Admin" })
    },
  )
}

// A row of the crew list, which joins their account to their saved `Person`.
pub data ListedPerson {
  key id: Text,
  name: Text,
  email: Text,
  role: Role,
  is_invited: Bool,
  is_disabled: Bool,
  has_share: Bool,
  may_change: Bool,
}

pub ListedPerson is fields.Fields

export query list(staff: Staff) -> List<ListedPerson> {
  database.members().list().items.map(member => ListedPerson {
    id: member.id,
    name: account.name_of(database.state(), member.id),
    email: member.name,
    role: roles.with_rank(member.role),
    is_invited: member.invited,
    is_disabled: member.disabled,
    has_share: database.state().people.get(member.id)?.has_share == true,
    may_change: member.role < staff.role
      or (member.role == staff.role and staff.role >= Role.admin.rank() and member.id != staff.id),
  })
}

// Adds a member, and mails them a link. Until they've used it, inviting them again sends a new one.
// That can raise their role but not lower it, and this returns the role that they then have.
// Checking the mail settings needs a port, which a transaction can't use. So this returns `After`,
// and Invitation's `save` is the transaction.
export mutation invite(
  _: Staff,
  name: UserName,
  email: Text,
  role: Role,
) -> After<Invitation, Role> {
  account_mail.check_can_send()
  After(Invitation { name, email, role })
}

data Invitation { name: UserName, email: Text, role: Role }

Invitation is backend.Change {
  fn save(self, staff: Staff, edit db: State, edit tx: Tx) -> Role {
    // An invitation never gives a lower role than the one that the account is found with.
    claim before members.set_role(_, id, rank, _, _) {
      last password_reset.invite(_, _, _, _) returned found
        and found.id == id
        and rank >= found.role
    }

    if @role is not :crew { roles.check_at_least(staff.role, :admin) }
    member = password_reset.invite(edit tx, @email, members.as_staff(staff), database)
    rank = max(member.role, @role.rank())
    members.set_role(edit tx, member.id, rank, members.as_staff(staff), database)
    has_share = db.people.get(member.id)?.has_share else true
    db.people.put(member.id, Person { name: @name, has_share })
    roles.with_rank(rank)
  }
}

// Removes someone who hasn't accepted, which ends their link and frees their address.
export mutation withdraw(staff: Staff, edit db: State, edit tx: Tx, id: Text) {
  members.withdraw_invitation(edit tx, id, members.as_staff(staff), database)
  db.people.remove(id)
}

export mutation set_role(staff: Staff, edit _db: State, edit tx: Tx, id: Text, role: Role) {
  roles.check_at_least(staff.role, :admin)
  members.set_role(edit tx, id, role.rank(), members.as_staff(staff), database)
}

// For someone who has left. They're signed out and can't sign in, and any share that they have ends
// until they're enabled.
export mutation set_disabled(
  staff: Staff,
  edit db: State,
  edit tx: Tx,
  id: Text,
  is_disabled: Bool,
) {
  person = access.person(db, id)
  was_disabled = tx.members.get(id)?.disabled == true
  is_wintering = if was_disabled { person.regains_share } else { person.has_share }
  if is_disabled {
    members.disable(edit tx, id, members.as_staff(staff), database)
  } else {
    members.enable(edit tx, id, members.as_staff(staff), database)
  }

  db.people.put(id, Person {
    ..person,
    has_share: is_wintering and not is_disabled,
    regains_share: is_wintering,
  })
}

export mutation set_share(_: Staff, edit db: State, edit tx: Tx, id: Text, has_share: Bool) {
  person = access.person(db, id)
  if has_share and tx.members.get(id)?.disabled == true {
    fail calls.invalid("Their account is disabled, so they couldn't order. Enable it first.")
  }

  db.people.put(id, Person { ..person, has_share, regains_share: has_share })
}
