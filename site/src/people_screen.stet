// The officers' list of accounts. For anyone else the query is refused, and they get the error
// page.
import avatar { Avatar }
import editing { Draft }
import fields
import icons { Icon }
import extra/data_table { DataTable }
import widgets/dialog
import widgets/menus
import widgets/toasts
import ../../src/account
import ../../src/people { Person }
import ../../src/roles { Role }
import ./forms { Field, FormButtons, FormDialog }
import ./layout { Shell }

view PeopleScreen() at "/people" in Shell {
  live everyone = await Server.people.list()
  live is_admin = await Server.account.is_admin()
  var is_inviting = false
  var renaming_id: Text? = none

  <title>"People"</title>
  <header>
    <hgroup>
      <h1>"People"</h1><p>"Someone can go on the roster as soon as they're invited."</p>
    </hgroup>
    <button class="primary" on.click={@is_inviting = true}>
      <Icon name={icons.plus}/>"Invite someone"
    </button>
  </header>
  <PeopleTable everyone={@everyone} is_admin={@is_admin} on.rename={@renaming_id = value}/>
  if @is_inviting {
    <InviteDialog is_admin={@is_admin} on.close={@is_inviting = false}/>
  }
  if @everyone.first_where(it => @renaming_id == it.id) is some(person) {
    <RenameDialog person={person} on.close={@renaming_id = none}/>
  }
}

// What the table sorts and searches a person by.
data Line { id: Text, name: Text, email: Text, role: Text, access: Text }

Line is fields.Fields

fn line_for(person: Person) -> Line {
  access = if person.is_disabled {
    "Disabled"
  } else if person.is_invited {
    "Invited"
  } else {
    "Active"
  }

  Line {
    id: person.id,
    name: person.name,
    email: person.email,
    role: title_of(person.role),
    access,
  }
}

table title_of(role: Role) -> Str {
  :firefighter => "Firefighter"
  :officer     => "Officer"
  :admin       => "Admin"
}

view PeopleTable(everyone: List<Person>, is_admin: Bool, on.rename: Text) {
  live columns = [
    data_table.column("name", "Name"),
    data_table.column("email", "Email"),
    data_table.column("role", "Role", filter: true),
    data_table.column("access", "Account", filter: true),
    data_table.actions_column("Options"),
  ]
  live table =
    data_table.table(everyone.map(line_for), line => line.id, @columns, default_sort: "name")

  <DataTable table={@table} label="Everyone in the department">
    view cell(line, field) {
      person = everyone.first_where(it => it.id == line.id) else return
      match field {
        "name" => <span class="cell"><Avatar name={line.name}/>{line.name}</span>
        "actions" => if person.may_rename or person.may_change {
          <PersonMenu person={person} is_admin={is_admin} on.rename={on.rename(person.id)}/>
        }
        else => "{@table.cell_text(line, field)}"
      }
    }
  </DataTable>
}

view PersonMenu(person: Person, is_admin: Bool, on.rename) {
  <menus.Menu class="ghost icon small" aria-label="Options for {person.email}">
    view label() { <Icon name={icons.ellipsis}/> }
    if person.may_rename {
      <menus.MenuItem on.click={on.rename()}>"Rename"</menus.MenuItem>
    }
    if person.may_change {
      for role in Role.all.filter(it => is_admin and it != person.role) key role {
        <menus.MenuItem on.click={await Server.people.set_role(person.id, role)}>
          "Make {role.name}"
        </menus.MenuItem>
      }
      <menus.MenuItem
        on.click={await Server.people.set_disabled(person.id, not person.is_disabled)}
      >
        if person.is_disabled { "Enable" } else { "Disable" }
      </menus.MenuItem>
      if person.is_invited {
        <menus.MenuItem on.click={await withdraw(person)}>"Withdraw invitation"</menus.MenuItem>
      }
    }
  </menus.Menu>
}

fn withdraw(person: Person) {
  question = "Withdraw {person.name}'s invitation?"
  if await dialog.confirm(
    question,
    detail: "Their shifts are removed too.",
    accept: "Withdraw",
    is_destructive: true,
  ) {
    await Server.people.withdraw(person.id)
  }
}

view RenameDialog(person: Person, on.close) {
  var draft = Draft.of(person.name)

  <FormDialog title="Rename {person.name}" on.close={on.close()}>
    <form
      edits={edit @draft}
      key={person.id}
      on.submit={
        await Server.people.rename(person.id, form)
        on.close()
      }
    >
      <Field label="Name" value={edit @draft} required autocomplete="off"/>
      <p class="muted">"All that {person.email} has written will show this name."</p>
      <FormButtons submit="Save" on.cancel={on.close()}/>
    </form>
  </FormDialog>
}

view InviteDialog(is_admin: Bool, on.close) {
  <FormDialog title="New invitation" on.close={on.close()}>
    <form
      on.submit={
        await Server.people.invite(form)
        toasts.show("They'll get a link by email.", kind: :success)
        on.close()
      }
    >
      <Field label="Their name" name="name" required autocomplete="off"/>
      <Field label="Their email" name="email" type="email" required autocomplete="off"/>
      <label>
        "Their role"
        <select name="role">
          for role in Role.all.filter(it => is_admin or it is :firefighter) key role {
            <option value={role}>{title_of(role)}</option>
          }
        </select>
      </label>
      if is_admin {
        <p class="muted">"An admin can demote or disable any other admin, including you."</p>
      }
      <FormButtons submit="Invite" on.cancel={on.close()}/>
    </form>
  </FormDialog>
}
