// The list of accounts, for safety officers and admins.
import icons { Icon }
import extra/data_table { DataTable, FilterOption }
import widgets/menus
import widgets/toasts
import ../../src/areas { ListedArea }
import ../../src/people { Person, Status }
import ../../src/roles { Role }
import ./area_choices { offered_areas }
import ./crew_form { NewCrewDialog }
import ./layout { Shell }
import ./person_forms { Choices, NewPersonDialog, PersonDialog }
import ./waiting_list { WaitingList }
import ./words { role_title }
import ../../src/account
import ../../src/waits

type Popup = closed | new_person | new_crew | person(id: Text)

table status_title(status: Status) -> Str {
  :active   => "Active"
  :invited  => "Slip not used yet"
  :disabled => "Disabled"
}

fn columns() -> List<data_table.Column> {
  role_options = Role.all.map(role => FilterOption { value: role.name, label: role_title(role) })
  status_options = Status.all.map(it => FilterOption { value: it.name, label: status_title(it) })
  [
    data_table.column("details.name", "Name"),
    data_table.column("username", "Signs in as"),
    data_table.column("details.role", "Role", options: role_options),
    data_table.column("area", "Work area", filter: true),
    data_table.column("status", "Status", options: status_options),
    data_table.actions_column("Actions", width: 80),
  ]
}

view PeopleScreen() at "/people" in Shell {
  live everyone = await Server.people.list()
  live waiting = await Server.waits.list()
  live all_areas = await Server.areas.list()
  live me = await Server.account.me()
  live areas_in_use = offered_areas(@all_areas)
  live choices = Choices { all_areas: @all_areas, may_give_roles: @me.allowed.has(:give_roles) }

  live table = data_table.table(
    @everyone,
    person => person.id,
    columns(),
    default_sort: "details.name",
    selectable: true,
  )
  var popup = Popup.closed

  fn move_selected(area: ListedArea) {
    ids = @table.rows_when_selected().map(person => copy person.id)
    await Server.people.move(ids, area.id)
    @table.clear_selection()
    toasts.show("Moved {ids.size.with_noun("miner", "miners")} to {area.name}.", kind: :success)
  }

  <title>"People"</title>
  <header>
    <hgroup>
      <h1>"People"</h1>
      <p>"Each miner answers for the work area that's given here."</p>
    </hgroup>
    if not @areas_in_use.is_empty() {
      <button on.click={@popup = :new_crew}><Icon name={icons.users}/>"Add a crew"</button>
    }
    <button class="primary" on.click={@popup = :new_person}>
      <Icon name={icons.user_plus}/>"Add a person"
    </button>
  </header>
  <WaitingList miners={@waiting}/>
  <DataTable table={@table} label="People">
    view cell(person, field) {
      match field {
        "actions" => if person.may_change {
          <button
            class="ghost small"
            aria-label="Edit {person.details.name}"
            on.click={@popup = :person(person.id)}
          >
            "Edit"
          </button>
        }
        "area" if needs_area(person) => <span class="badge warning">"None yet"</span>
        else => "{@table.cell_text(person, field)}"
      }
    }
    view buttons() {
      if not @table.selected.is_empty() {
        <menus.Menu>
          view label() { "Move to…" }
          for area in @areas_in_use {
            <menus.MenuItem on.click={await move_selected(area)}>{area.name}</menus.MenuItem>
          }
        </menus.Menu>
      }
    }
  </DataTable>
  match @popup {
    :closed => {}
    :new_person => <NewPersonDialog choices={@choices} on.close={@popup = :closed}/>
    :person(id) => if @everyone.first_where(it => it.id == id) is some(person) {
      <PersonDialog person={person} choices={@choices} on.close={@popup = :closed}/>
    }
    :new_crew => <NewCrewDialog
      work_areas={@areas_in_use}
      usernames={@everyone.map(person => copy person.username)}
      on.close={@popup = :closed}
    />
  }
}

fn needs_area(person: Person) -> Bool {
  person.details.role is :miner
    and person.details.area_id is none
    and person.status is not :disabled
}
