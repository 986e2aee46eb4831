// The staff's list of accounts. For anyone else the query is refused, and they get the error page.
import ../../src/account
import ../../src/people { Person }
import ../../src/roles { Role }
import ./layout { Field, Shell }
import ./slips { Slip, SlipsDialog }

view PeopleScreen() at "/people" in Shell {
  live everyone = await Server.people.list()
  live me = await Server.account.me()
  live is_admin = @me.allowed.has(:give_roles)
  var slips: List<Slip> = []

  fn add(name: people.FullName, username: Text, role: Role) {
    code = await Server.people.add(name, username, role)
    @slips = [Slip { name, username, code }]
  }

  <title>"People"</title>
  <h1>"People"</h1>
  <ul class="list">
    for person in @everyone { <PersonRow person={person} is_admin={@is_admin}/> }
  </ul>
  if not @slips.is_empty() { <SlipsDialog slips={@slips} on.close={@slips = []}/> }
  <h2>"Add someone"</h2>
  <form
    class="card"
    on.submit={
      await add(form)
      form.reset()
    }
  >
    <Field label="Their name" name="name" required autocomplete="off"/>
    <Field label="Mine number or username" name="username" required autocomplete="off"/>
    <label>
      "Their role"
      <select name="role">
        for role in Role.all.filter(it => @is_admin or it is :miner) key role {
          <option value={role}>{role.name}</option>
        }
      </select>
    </label>
    if @is_admin {
      <p class="muted">"An admin can demote or disable any other admin, including you."</p>
    }
    <button class="primary">"Add"</button>
  </form>
}

view PersonRow(person: Person, is_admin: Bool) {
  <li tabindex="-1">
    <div>
      "{person.name} ({person.username})"
      <small>
        {person.role.name}
        if person.is_invited { ", invited" }
      </small>
    </div>
    if person.may_change {
      for role in Role.all.filter(it => is_admin and it != person.role) key role {
        <button
          aria-label="Make {person.username} {role.name}"
          on.click={await Server.people.set_role(person.id, role)}
        >
          "Make {role.name}"
        </button>
      }
      verb = if person.is_disabled { "Enable" } else { "Disable" }
      <button
        aria-label="{verb} {person.username}"
        on.click={await Server.people.set_disabled(person.id, not person.is_disabled)}
      >
        {verb}
      </button>
      if person.is_invited {
        <button
          aria-label="Delete {person.username}"
          on.click={await Server.people.withdraw(person.id)}
        >
          "Delete"
        </button>
      }
    }
  </li>
}
