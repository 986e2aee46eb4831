// The dialogs that add a person and change their account.
import calls { Edit }
import editing { Draft }
import widgets/dialog
import ../../src/areas { ListedArea }
import ../../src/people { Details, Person }
import ../../src/roles { Role }
import ./area_choices { offered_areas }
import ./layout { Field }
import ./parts { FormDialog, FormFooter }
import ./slips { Batch, Slip }
import ./words { role_title }

pub data Choices { all_areas: List<ListedArea>, may_give_roles: Bool }

pub view NewPersonDialog(choices: Choices, on.close) {
  var draft = Draft<Details>.blank().preset((edit new) => new.role.set(:miner))

  <FormDialog label="Add a person" on.close={on.close()}>
    <form
      edits={edit @draft}
      key={1}
      on.submit={
        await add_person(form)
        form.reset()
        on.close()
      }
    >
      <h2>"Add a person"</h2>
      <Field label="Mine number or username" name="username" required autocomplete="off"/>
      <DetailFields details={edit @draft} choices={choices}/>
      <FormFooter on.cancel={on.close()}>"Add and make a slip"</FormFooter>
    </form>
  </FormDialog>
}

fn add_person(username: Text, details: Details) {
  code = await Server.people.add(username, details)
  slips.show(Batch { slips: [Slip { name: details.name, username: username.trim(), code }] })
}

pub view PersonDialog(person: Person, choices: Choices, on.close) {
  var draft = Draft.of(person.details)
  live has_changes = @draft.value() != person.details

  fn make_slip(name: Text) {
    code = await Server.people.new_slip(person.id)
    slips.show(Batch { slips: [Slip { name, username: person.username, code }] })
    on.close()
  }

  // If the changes are refused, this ends there, and the form shows why.
  fn save_and_make_slip(change: Edit<Details>) {
    name = Text(@draft.name.text())
    _ = await Server.people.update(person.id, change)
    await make_slip(name)
  }

  <FormDialog label="Edit a person" on.close={on.close()}>
    <form
      edits={edit @draft}
      key={person.id}
      on.submit={
        await Server.people.update(person.id, form)
        on.close()
      }
    >
      <hgroup><h2>{person.details.name}</h2><p>"Signs in as {person.username}"</p></hgroup>
      <DetailFields details={edit @draft} choices={choices}/>
      <div class="row">
        if person.status is not :disabled {
          <button
            type="button"
            class="small"
            on.click={
              if await confirm_slip(person, @has_changes) {
                if @has_changes {
                  await save_and_make_slip(form)
                } else {
                  await make_slip(person.details.name)
                }
              }
            }
          >
            "New slip"
          </button>
        }
        <AccountButtons person={person}/>
      </div>
      <FormFooter on.cancel={on.close()}>"Save"</FormFooter>
    </form>
  </FormDialog>
}

fn confirm_slip(person: Person, has_changes: Bool) -> Bool {
  saving = if has_changes { "Your changes in this form will be saved first. " } else { "" }
  detail = "{saving}Their password, and any earlier slip, will stop working."
  await dialog.confirm(
    "Make a new slip for {person.details.name}?",
    detail: detail,
    accept: "Make a slip",
  )
}

view DetailFields(edit details: Draft<Details>, choices: Choices) {
  <Field label="Full name" value={edit @details.name} required autocomplete="off"/>
  if choices.may_give_roles {
    <label>
      "Role"
      <select value={edit @details.role}>
        for role in Role.all key role { <option value={role}>{role_title(role)}</option> }
      </select>
    </label>
  }
  if @details.role.value() is some(:miner) {
    <label>
      "Works in"
      <select value={edit @details.area_id}>
        <option value="">"No area yet"</option>
        for area in offered_areas(choices.all_areas, chosen_id: @details.area_id.text()) {
          <option value={area.id}>{area.name}</option>
        }
      </select>
    </label>
  }
}

view AccountButtons(person: Person) {
  live is_disabled = person.status is :disabled

  <button
    type="button"
    class="small"
    on.click={await Server.people.set_disabled(person.id, not @is_disabled)}
  >
    if @is_disabled { "Enable account" } else { "Disable account" }
  </button>
  if person.is_unused and not @is_disabled {
    <button type="button" class="small danger" on.click={await Server.people.withdraw(person.id)}>
      "Delete account"
    </button>
  }
}
