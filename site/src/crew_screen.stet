// The storekeeper's list of accounts, and of who gets a share.
import icons { Icon }
import extra/data_table
import widgets/dialog
import widgets/menus
import widgets/toasts
import ../../src/account { UserName }
import ../../src/people { ListedPerson }
import ../../src/roles { Role }
import ./layout { Field, Shell }

view CrewScreen() at "/crew" in Shell {
  live everyone = await Server.people.list()
  live me = await Server.account.me()
  live is_admin = @me.role is :admin
  live columns = [
    data_table.column("name", "Name"),
    data_table.column("email", "Email"),
    data_table.column("role", "Role"),
    data_table.column("has_share", "Gets a share"),
    data_table.actions_column("Actions"),
  ]
  live table = data_table.table(@everyone, person => person.id, @columns, default_sort: "name")
  var is_inviting = false

  <title>"Crew"</title>
  <header>
    <hgroup>
      <h1>"Crew"</h1>
      sharing = @everyone.count(person => person.has_share).with_noun("person", "people")
      <p>"The next week will be divided among {sharing}."</p>
    </hgroup>
    <button class="primary" on.click={@is_inviting = true}>
      <Icon name={icons.user_plus}/>"Invite someone"
    </button>
  </header>
  <data_table.Table table={@table} label="Crew members">
    view cell(person, field) {
      match field {
        "name" => <NameCell person={person}/>
        "has_share" => <ShareSwitch person={person}/>
        "actions" => if person.may_change { <PersonMenu person={person} is_admin={@is_admin}/> }
        else => "{@table.cell_text(person, field)}"
      }
    }
  </data_table.Table>
  if @table.page_count > 1 { <data_table.Footer table={@table}/> }
  if @is_inviting {
    <InviteDialog is_admin={@is_admin} on.close={@is_inviting = false}/>
  }
}

view NameCell(person: ListedPerson) {
  <span class="row">
    {person.name}
    if person.is_invited { <span class="badge">"Invited"</span> }
    if person.is_disabled { <span class="badge warning">"Disabled"</span> }
  </span>
}

view ShareSwitch(person: ListedPerson) {
  <input
    type="checkbox"
    role="switch"
    aria-label="{person.name} gets a share"
    disabled={person.is_disabled}
    checked={Server.people.set_share.pending_for(person.id)?.has_share else person.has_share}
    on.change={Server.people.set_share(person.id, checked)}
  />
}

view PersonMenu(person: ListedPerson, is_admin: Bool) {
  <menus.Menu class="ghost icon small" aria-label="Change {person.name}">
    view label() { <Icon name={icons.ellipsis}/> }
    for role in Role.all.filter(it => is_admin and it != person.role) key role {
      <menus.MenuItem on.click={Server.people.set_role(person.id, role)}>
        "Make {role.name}"
      </menus.MenuItem>
    }
    <menus.MenuItem on.click={Server.people.set_disabled(person.id, not person.is_disabled)}>
      if person.is_disabled { "Enable account" } else { "Disable account" }
    </menus.MenuItem>
    if person.is_invited {
      <menus.MenuItem on.click={Server.people.withdraw(person.id)}>
        "Withdraw invitation"
      </menus.MenuItem>
    }
  </menus.Menu>
}

view InviteDialog(is_admin: Bool, on.close) {
  fn invite(name: UserName, email: Text, role: Role) {
    held = await Server.people.invite(name, email, role)
    remark = if held == role { "" } else { " Their role is still {held.name}." }
    toasts.show("Their invitation is on its way.{remark}", kind: :success)
  }

  <dialog.Dialog aria-label="Invitation" on.close={on.close()}>
    <form
      on.submit={
        await invite(form)
        on.close()
      }
    >
      <h2>"Invite a crew member"</h2>
      <p class="muted">
        "They'll be mailed a link, and get a share from the next week that opens."
      </p>
      <Field label="Their name" name="name" required autocomplete="off"/>
      <Field label="Their email" name="email" type="email" required autocomplete="off"/>
      <label>
        "Their role"
        <select name="role">
          for role in Role.all.filter(it => is_admin or it is :crew) key role {
            <option value={role}>{role.name}</option>
          }
        </select>
      </label>
      if is_admin {
        <small class="muted">
          "An admin can demote or disable any other admin, including you."
        </small>
      }
      <footer>
        <button type="button" on.click={on.close()}>"Cancel"</button>
        <button class="primary">"Invite"</button>
      </footer>
    </form>
  </dialog.Dialog>
}
