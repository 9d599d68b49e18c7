// The managers' list of accounts. For anyone else the query is refused, and they get the error
// page.
import avatar { Avatar }
import editing { Draft }
import icons { Icon }
import extra/data_table { actions_column, column }
import widgets/dialog
import widgets/menus
import widgets/toasts
import ../../src/people { Person }
import ../../src/roles { Role }
import ./layout { Field, FormButtons, Shell }

table duties(role: Role) -> Str {
  :waiting     => "Sees nothing until they're given a role"
  :salesperson => "Records loads, logs calls and sells trips"
  :dispatcher  => "Enters the empty trips, and releases sold ones"
  :manager     => "Does everything but release a sold trip or change its truck"
}

view PeopleScreen() at "/people" in Shell {
  live everyone = await Server.people.list()
  live columns = [
    column("name", "Name", also_shows: ["email"]),
    column("role", "Role", cell_class: "wrap"),
    actions_column("Change"),
  ]
  live table = data_table.table(@everyone, person => person.id, @columns, default_sort: "role")
  var is_inviting = false
  var renaming_id: Text? = none

  <title>"People"</title>
  <header>
    <hgroup><h1>"People"</h1><p>"Anyone who creates an account waits here for a role."</p></hgroup>
    <button class="primary" on.click={@is_inviting = true}>
      <Icon name={icons.plus}/>"Invite someone"
    </button>
  </header>
  if @is_inviting { <InviteDialog on.close={@is_inviting = false}/> }
  if @everyone.first_where(it => it.id == @renaming_id) is some(person) {
    <RenameDialog person={person} on.close={@renaming_id = none}/>
  }
  <data_table.Table table={@table} label="People">
    view cell(person, field) {
      match field {
        "name" => <Who person={person}/>
        "role" => <div>
          <span class="role">{person.role.name}</span><small>{duties(person.role)}</small>
        </div>
        else => <PersonMenu person={person} on.rename={@renaming_id = person.id}/>
      }
    }
  </data_table.Table>
  <data_table.Footer table={@table}/>
}

view Who(person: Person) {
  <div class="row">
    <Avatar name={person.name}/>
    <div>{person.name} <small>{person.email}</small></div>
    if person.is_invited { <span class="badge">"Invited"</span> }
    if person.is_disabled { <span class="badge danger">"Disabled"</span> }
  </div>
}

view PersonMenu(person: Person, on.rename) {
  <menus.Menu class="ghost icon" aria-label="Change {person.email}">
    view label() { <Icon name={icons.ellipsis}/> }
    <menus.MenuItem on.click={on.rename()}>"Rename"</menus.MenuItem>
    if person.may_change { <AccessItems person={person}/> }
  </menus.Menu>
}

view AccessItems(person: Person) {
  for role in Role.all if role != person.role and role is not :waiting {
    <menus.MenuItem on.click={await Server.people.set_role(person.id, role)}>
      "Make {role.name}"
    </menus.MenuItem>
  }
  <menus.MenuItem on.click={await Server.people.set_disabled(person.id, not person.is_disabled)}>
    if person.is_disabled { "Enable" } else { "Disable" }
  </menus.MenuItem>
  if person.is_invited {
    <menus.MenuItem on.click={await Server.people.withdraw(person.id)}>
      "Withdraw the invitation"
    </menus.MenuItem>
  }
}

view RenameDialog(person: Person, on.close) {
  var name = Draft.of(person.name)

  <dialog.Dialog aria-label="Rename {person.email}" on.close={on.close()}>
    <h2>"Rename {person.email}"</h2>
    <form
      edits={edit @name}
      key={person.id}
      on.submit={
        await Server.people.rename(person.id, form)
        on.close()
      }
    >
      <Field label="New name" value={edit @name} required autocomplete="off"/>
      <p class="muted">"Every screen will show it, including the history of past deals."</p>
      <FormButtons label="Save name" on.cancel={on.close()}/>
    </form>
  </dialog.Dialog>
}

view InviteDialog(on.close) {
  <dialog.Dialog aria-label="New invitation" on.close={on.close()}>
    <h2>"New invitation"</h2>
    <form
      on.submit={
        await Server.people.invite(form)
        toasts.show("They'll get a link by email, to choose a password.", kind: :success)
        on.close()
      }
    >
      <Field label="Their name" name="name" required autocomplete="off"/>
      <Field label="Their email" name="email" type="email" required autocomplete="off"/>
      <label>
        "Their role"
        <select name="role">
          for role in Role.all if role is not :waiting { <option value={role}>{role.name}</option> }
        </select>
      </label>
      <p class="muted">"A manager can demote or disable any other manager, including you."</p>
      <FormButtons label="Invite" on.cancel={on.close()}/>
    </form>
  </dialog.Dialog>
}
