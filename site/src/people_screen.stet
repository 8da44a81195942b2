// The stewards' list of who lives where. For anyone else its queries are refused, and they get the
// error page.
import fields
import icons { Icon }
import extra/data_table { DataTable }
import ../../src/account
import ../../src/people { Person }
import ../../src/street_map
import ./layout { Shell }
import ./people_dialogs { HomeDialog, InviteDialog }
import ./person_menu { PersonMenu }

view PeopleScreen() at "/people" in Shell {
  live everyone = await Server.people.list()
  live map = await Server.street_map.overview()
  live is_admin = await Server.account.is_admin()
  var is_inviting = false
  var moving_id = ""

  <title>"People"</title>
  <main class="flow">
    <header>
      <hgroup><h1>"People"</h1><p>"Only stewards can see who lives where"</p></hgroup>
      <button class="primary" on.click={@is_inviting = true}>
        <Icon name={icons.user_plus}/>"Invite someone"
      </button>
    </header>
    <Newcomers
      waiting={@everyone.filter(it => it.claimed is not none)}
      on.move={@moving_id = value}
    />
    <PeopleTable everyone={@everyone} is_admin={@is_admin} on.move={@moving_id = value}/>
    if @is_inviting {
      <InviteDialog homes={@map.homes} is_admin={@is_admin} on.close={@is_inviting = false}/>
    }
    if @everyone.first_where(it => it.id == @moving_id) is some(person) {
      <HomeDialog key={person.id} person={person} homes={@map.homes} on.close={@moving_id = ""}/>
    }
  </main>
}

view Newcomers(waiting: List<Person>, on.move: Text) {
  if waiting.is_empty() { return }
  <div class="card">
    <h2>"Waiting to be listed"</h2>
    <ul class="list">
      for person in waiting {
        <li>
          <div>
            "{person.name} says that they live at {person.claimed else ""}"
            <small>{person.email}</small>
          </div>
          <button aria-label="List {person.email} at a home" on.click={on.move(person.id)}>
            "List them"
          </button>
        </li>
      }
    </ul>
  </div>
}

data PersonRow { id: Text, name: Text, email: Text, home: Text, role: Text, status: Text }

PersonRow is fields.Fields

fn row_for(person: Person) -> PersonRow {
  Person { id, name, email, address, role, .. } = person
  status = describe(person.is_disabled, person.is_invited, has_home: person.home_id is not none)
  PersonRow { id, name, email, home: address, role: role.name, status }
}

table describe(is_disabled: Bool, is_invited: Bool, has_home: Bool) -> Str {
  true  | _     | _     => "Disabled"
  false | true  | _     => "Invited"
  false | false | true  => "Resident"
  false | false | false => "Newcomer"
}

view PeopleTable(everyone: List<Person>, is_admin: Bool, on.move: Text) {
  live columns = [
    data_table.column("name", "Name"),
    data_table.column("email", "Email"),
    data_table.column("home", "Home"),
    data_table.column("role", "Role", filter: true),
    data_table.column("status", "Status", filter: true),
    data_table.actions_column("Actions"),
  ]
  live table =
    data_table.table(everyone.map(row_for), row => row.id, @columns, default_sort: "name")

  <DataTable table={@table} label="Everyone">
    view cell(row, field) {
      match field {
        "home" => <button
          class="link"
          aria-label="Change the home of {row.email}"
          on.click={on.move(row.id)}
        >
          if row.home.is_empty() { "Choose a home" } else { {row.home} }
        </button>
        "actions" => if everyone.first_where(it => it.id == row.id and it.may_change)
            is some(person) {
          <PersonMenu person={person} is_admin={is_admin}/>
        }
        else => "{@table.cell_text(row, field)}"
      }
    }
  </DataTable>
}
