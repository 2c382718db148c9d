// The coordinators' list of accounts. For a dealer the query is refused, and they get the error
// page.
import icons { Icon }
import extra/data_table { actions_column, column }
import widgets/dialog
import widgets/menus { Menu, MenuItem }
import ../../src/people { Person }
import ../../src/roles { Role }
import ./layout { PlainLayout }
import ./people_forms { AddressDialog, InviteForm, RenameDialog, role_label, role_powers }
import ./words

view PeopleScreen() at "/people" in PlainLayout {
  live everyone = await Server.people.list()
  live columns = [
    column("name", "Name", cell_class: "wrap"),
    column("role", "Role", width: 130),
    column("status", "Status", width: 120, has_data: false),
    actions_column("Actions"),
  ]
  live table = data_table.table(
    @everyone,
    person => person.id,
    @columns,
    default_sort: "name",
    is_paged: false,
  )
  var renaming: Text? = none
  var correcting: Text? = none

  <title>"People"</title>
  <hgroup>
    <h1>"People"</h1>
    <p>
      "Each dealership has one account. You choose who is in a season when you enter its sales."
    </p>
  </hgroup>
  <div class="with-panel">
    <data_table.Table table={@table} label="People">
      view cell(person, field) {
        match field {
          "name" => <div>{person.name}<small class="hint">{person.email}</small></div>
          "role" => "{role_label(person.role)}"
          "status" => <Status person={person}/>
          else => <Actions
            person={person}
            on.rename={@renaming = person.id}
            on.correct={@correcting = person.id}
          />
        }
      }
    </data_table.Table>
    <InviteForm/>
  </div>
  if @everyone.first_where(person => person.id == @renaming) is some(person) {
    <RenameDialog person={person} on.close={@renaming = none}/>
  }
  if @everyone.first_where(person => person.id == @correcting) is some(person) {
    <AddressDialog person={person} on.close={@correcting = none}/>
  }
}

view Status(person: Person) {
  if person.is_disabled {
    <span class="status danger">"Disabled"</span>
  } else if person.is_invited {
    <span class="status warning">"Invited"</span>
  } else {
    <span class="status success">"Active"</span>
  }
}

view Actions(person: Person, on.rename, on.correct) {
  fn set_role(role: Role) {
    if await dialog.confirm(
      "Make {person.name} a {role.name}?",
      detail: role_powers(role),
      accept: "Change role",
    ) {
      await Server.people.set_role(person.id, role)
    }
  }

  fn disable() {
    count = await Server.people.nights_to_free(person.id)
    if count == 0
        or await dialog.confirm(
          "Disable {person.name}?",
          detail: "This frees {words.nights(count)} that they hold. They keep any that have begun, and still owe their share. Enabling them again gives nothing back.",
          accept: "Disable and free",
          is_destructive: true,
        ) {
      await Server.people.disable(person.id, count)
    }
  }

  <Menu class="ghost icon" aria-label="Change {person.name}">
    view label() { <Icon name={icons.ellipsis}/> }
    <MenuItem on.click={on.rename()}>"Rename"</MenuItem>
    if person.may_change {
      for role in Role.all if role != person.role key role {
        <MenuItem on.click={await set_role(role)}>"Make {role.name}"</MenuItem>
      }
      <MenuItem
        on.click={
          if person.is_disabled { await Server.people.enable(person.id) } else { await disable() }
        }
      >
        if person.is_disabled { "Enable" } else { "Disable" }
      </MenuItem>
      if person.is_invited {
        <MenuItem on.click={on.correct()}>"Correct address"</MenuItem>
        <MenuItem on.click={await Server.people.withdraw(person.id)}>
          "Withdraw invitation"
        </MenuItem>
      }
    }
  </Menu>
}
