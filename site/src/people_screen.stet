// The conservators' list of accounts. For anyone else the query is refused, and they get the error
// page.
import icons { Icon }
import extra/data_table
import widgets/dialog
import widgets/menus
import widgets/toasts
import ../../src/people { Person }
import ../../src/roles { Role }
import ./layout { DialogButtons, Field, Shell }

table title(role: Role) -> Str {
  :guide       => "Guide"
  :conservator => "Conservator"
}

view PeopleScreen() at "/people" in Shell {
  live everyone = await Server.people.list()
  live columns = [
    data_table.column("name", "Name"),
    data_table.column("email", "Email"),
    data_table.column("role", "Role"),
    data_table.actions_column("Change"),
  ]
  live table = data_table.table(@everyone, person => person.id, @columns, default_sort: "name")
  var is_inviting = false

  <title>"People"</title>
  <header>
    <hgroup>
      <h1>"People"</h1>
      <p>"Guides hand in sheets. Conservators also review them, and set the allowances."</p>
    </hgroup>
    <button class="primary" on.click={@is_inviting = true}>
      <Icon name={icons.plus}/>"Invite someone"
    </button>
  </header>
  <data_table.Table table={@table} label="People">
    view cell(person, field) {
      match field {
        "role" => <Standing person={person}/>
        "actions" => <PersonMenu person={person}/>
        else => "{@table.cell_text(person, field)}"
      }
    }
  </data_table.Table>
  <data_table.Footer table={@table}/>
  if @is_inviting { <InviteDialog on.close={@is_inviting = false}/> }
}

view Standing(person: Person) {
  <span>
    "{title(person.role)} "
    if person.is_invited { <span class="badge warning">"Invited"</span> }
    if person.is_disabled { <span class="badge">"Disabled"</span> }
  </span>
}

view PersonMenu(person: Person) {
  if person.may_change {
    <menus.Menu class="ghost icon" aria-label="Change {person.email}">
      view label() { <Icon name={icons.ellipsis}/> }
      for role in Role.all if role != person.role key role {
        <menus.MenuItem on.click={await Server.people.set_role(person.id, role)}>
          "Make a {role.name}"
        </menus.MenuItem>
      }
      <menus.MenuItem
        on.click={await Server.people.set_disabled(person.id, not person.is_disabled)}
      >
        if person.is_disabled { "Enable" } else { "Disable" }
      </menus.MenuItem>
      if person.is_invited {
        <menus.MenuItem on.click={await Server.people.withdraw(person.id)}>
          "Withdraw the invitation"
        </menus.MenuItem>
      }
    </menus.Menu>
  }
}

view InviteDialog(on.close) {
  <dialog.Dialog aria-label="Invite someone" on.close={on.close()}>
    <h2>"Invite someone"</h2>
    <form
      on.submit={
        await Server.people.invite(form)
        form.reset()
        toasts.show("They'll get an email with a link to choose a password.", kind: :success)
        await on.close()
      }
    >
      <Field label="Their name" name="name" required autocomplete="off" autofocus/>
      <Field label="Their email" name="email" type="email" required autocomplete="off"/>
      <label>
        "Their role"
        <select name="role">
          for role in Role.all key role { <option value={role}>{title(role)}</option> }
        </select>
      </label>
      <p class="muted">"A conservator can change allowances, and can demote or disable you."</p>
      <DialogButtons label="Invite" on.cancel={on.close()}/>
    </form>
  </dialog.Dialog>
}
