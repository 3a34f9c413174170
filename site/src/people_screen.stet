// The managers' list of accounts. For anyone else the query is refused, and they get the error
// page.
import fields
import extra/data_table
import widgets/menus
import widgets/toasts
import ../../src/people { Person }
import ../../src/roles { Role }
import ./forms { Field }
import ./layout { Shell }

table title(role: Role) -> Str {
  :viewer    => "Viewer"
  :developer => "Developer"
  :deputy    => "Deputy"
  :manager   => "Manager"
}

table duties(role: Role) -> Str {
  :viewer    => "Sees the register and its history."
  :developer => "Also lists data and formats, and fills in drafts."
  :deputy    => "Also approves others' releases that have a way back, unless a kind of data is new."
  :manager   => "Approves any release. Invites, demotes and disables anyone else, even a manager."
}

view PeopleScreen() at "/people" in Shell {
  live everyone = await Server.people.list()

  <title>"People"</title>
  <hgroup><h1>"People"</h1><p>"Only those who are invited here can sign in."</p></hgroup>
  <PeopleTable everyone={@everyone}/>
  <div class="columns">
    <section><h2>"Invite someone"</h2><InvitationForm/></section>
    <section>
      <h2>"Roles"</h2>
      <ul class="list">
        for role in Role.all key role {
          <li><div>{title(role)}<small>{duties(role)}</small></div></li>
        }
      </ul>
    </section>
  </div>
}

data Row { id: Text, name: Text, email: Text }

Row is fields.Fields

view PeopleTable(everyone: List<Person>) {
  live rows = everyone.map(person => Row { id: person.id, name: person.name, email: person.email })
  live columns = [
    data_table.column("name", "Name"),
    data_table.column("email", "Email"),
    data_table.column("role", "Role", has_data: false),
    data_table.actions_column("Actions", width: 120),
  ]
  live table = data_table.table(@rows, row => row.id, @columns, default_sort: "name")

  <data_table.Table table={@table} label="People">
    view cell(row, field) {
      person = everyone.first_where(it => it.id == row.id) else return
      match field {
        "name" => <PersonName person={person}/>
        "email" => "{person.email}"
        "role" => if person.may_change {
          <RoleMenu person={person}/>
        } else {
          "{title(person.role)}"
        }
        else => if person.may_change { <AccessButton person={person}/> }
      }
    }
  </data_table.Table>
  if @table.page_count > 1 { <data_table.Footer table={@table}/> }
}

view PersonName(person: Person) {
  <span class="row">
    <span>{person.name}</span>
    if person.is_invited { <span class="badge">"Invited"</span> }
    if person.is_disabled { <span class="badge warning">"Disabled"</span> }
  </span>
}

// This stays until it's dismissed, since some of them may have to be invited again.
fn tell_of_withdrawals(cause: Str, guest_names: [Text]) {
  if guest_names.is_empty() { return }

  outcome = if guest_names is [name] {
    "the invitation to {name} was withdrawn"
  } else {
    "the invitations to {guest_names.join(", ")} were withdrawn"
  }

  toasts.show("{cause}, so {outcome}.", duration: 0s)
}

view RoleMenu(person: Person) {
  action give(role: Role) {
    queue if running

    withdrawn = await Server.people.set_role(person.id, role)
    tell_of_withdrawals("{person.name} is no longer a manager", withdrawn)
  }

  <menus.Select class="role-menu" aria-label="Role of {person.email}">
    view label() { "{title(person.role)}" }
    for role in Role.all key role {
      <menus.Option selected={role == person.role} on.click={give(role)}>
        {title(role)}
      </menus.Option>
    }
  </menus.Select>
}

view AccessButton(person: Person) {
  live verb = if person.is_disabled { "Enable" } else { "Disable" }

  if person.is_invited {
    <button
      class="small"
      aria-label="Withdraw {person.email}"
      on.click={await Server.people.withdraw(person.id)}
    >
      "Withdraw"
    </button>
  } else {
    <button
      class="small"
      aria-label="{@verb} {person.email}"
      on.click={
        withdrawn = await Server.people.set_disabled(person.id, not person.is_disabled)
        tell_of_withdrawals("{person.name} is disabled", withdrawn)
      }
    >
      {@verb}
    </button>
  }
}

view InvitationForm() {
  <form
    on.submit={
      await Server.people.invite(form)
      form.reset()
      toasts.show("The invitation is on its way.", kind: :success)
    }
  >
    <Field label="Their name" name="name" required autocomplete="off"/>
    <Field label="Their email" name="email" type="email" required autocomplete="off"/>
    <label>
      "Their role"
      <select name="role" value="developer">
        for role in Role.all key role { <option value={role}>{title(role)}</option> }
      </select>
    </label>
    <button class="primary">"Invite"</button>
  </form>
}
