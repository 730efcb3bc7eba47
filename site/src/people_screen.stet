// The brand's list of accounts. For a supplier the query is refused, and they get the error page.
import fields
import icons { Icon }
import extra/data_table { DataTable, FilterOption }
import widgets/dialog
import widgets/menus
import ../../src/account
import ../../src/people { Person }
import ../../src/roles { Role }
import ./layout { Field, Shell }

data Row { id: Text, name: Text, email: Text, role: Role }
Row is fields.Fields

view PeopleScreen() at "/people" in Shell {
  live everyone = await Server.people.list()
  live me = await Server.account.me()
  live rows = @everyone.map(it => Row { id: it.id, name: it.name, email: it.email, role: it.role })
  live columns = [
    data_table.column("name", "Person", also_shows: ["email"]),
    data_table.column("role", "Role", options: Role.all.map(it => FilterOption {
      value: it.name,
      label: it.label,
    })),
    data_table.actions_column("Change"),
  ]
  live table = data_table.table(@rows, row => row.id, @columns, default_sort: "-role,name")
  var is_inviting = false

  <title>"People"</title>
  <main class="flow">
    <header>
      <hgroup>
        <h1>"People"</h1>
        <p>
          "Sourcing managers and admins see the whole chain. Suppliers see only their own form."
        </p>
      </hgroup>
      if @me.is_admin {
        <button class="primary" on.click={@is_inviting = true}>
          <Icon name={icons.plus}/>"Invite a colleague"
        </button>
      }
    </header>
    <DataTable table={@table} label="People">
      view cell(row, field) {
        person = @everyone.first_where(it => it.id == row.id) else return
        match field {
          "name" => <span class="two-lines"><b>{person.name}</b><small>{person.email}</small></span>
          "role" => <span class="row">
            {person.role.label}
            if person.is_invited { <span class="badge">"Invited"</span> }
            if person.is_disabled { <span class="badge danger">"Disabled"</span> }
          </span>
          else => if person.may_change { <PersonMenu person={person} is_admin={@me.is_admin}/> }
        }
      }
    </DataTable>
    if @is_inviting { <InviteDialog on.close={@is_inviting = false}/> }
  </main>
}

view PersonMenu(person: Person, is_admin: Bool) {
  // One slip here would show a supplier all of its rivals' sources, so that's confirmed.
  action give_role(role: Role) {
    skip if running

    if person.role is :supplier {
      detail = "They'll be able to read and change every supplier's answer."
      if not await dialog.confirm(
        "Let {person.email} see the whole chain?",
        detail,
        accept: "Let them",
      ) {
        return
      }
    }

    await Server.people.set_role(person.id, role)
  }

  <menus.Menu aria-label="Change {person.email}" class="ghost icon">
    view label() { <Icon name={icons.ellipsis}/> }
    for role in Role.all.filter(it => is_admin and it != person.role) key role {
      <menus.MenuItem on.click={give_role(role)}>
        "Change to {role.label.lower_ascii()}"
      </menus.MenuItem>
    }
    <menus.MenuItem on.click={Server.people.set_disabled(person.id, not person.is_disabled)}>
      if person.is_disabled { "Enable" } else { "Disable" }
    </menus.MenuItem>
    if person.is_invited {
      <menus.MenuItem on.click={Server.people.withdraw(person.id)}>
        "Withdraw invitation"
      </menus.MenuItem>
    }
  </menus.Menu>
}

// Suppliers need no invitation, since they create their own accounts when they're sent the form.
view InviteDialog(on.close) {
  <dialog.Dialog aria-label="Invite a colleague" on.close={on.close()}>
    <h2>"Invite a colleague"</h2>
    <form
      on.submit={
        await Server.people.invite(form)
        on.close()
      }
    >
      <Field label="Their name" name="name" required autocomplete="off" autofocus/>
      <Field label="Their email" name="email" type="email" required autocomplete="off"/>
      <label>
        "Their role"
        <select name="role">
          for role in Role.all.filter(it => it is not :supplier) key role {
            <option value={role}>{role.label}</option>
          }
        </select>
      </label>
      <p class="muted">"An admin can demote or disable any other admin, including you."</p>
      <footer>
        <button type="button" on.click={on.close()}>"Cancel"</button>
        <button class="primary">"Invite"</button>
      </footer>
    </form>
  </dialog.Dialog>
}
