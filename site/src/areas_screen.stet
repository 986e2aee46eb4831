// The list of the mine's work areas.
import editing { Draft }
import extra/data_table
import ../../src/areas { ListedArea }
import ./layout { Field, Shell }
import ./parts { FormDialog, FormFooter }

view AreasScreen() at "/areas" in Shell {
  live listed = await Server.areas.list()
  live columns = [
    data_table.column("name", "Work area"),
    data_table.column("crew_size", "Miners"),
    data_table.actions_column("Actions", width: 200),
  ]
  live table = data_table.table(@listed, area => area.id, @columns, is_paged: false)
  var renaming_id: Text? = none

  <title>"Work areas"</title>
  <header>
    <hgroup>
      <h1>"Work areas"</h1>
      <p>"Results are given area by area, so make each one big enough to have several miners."</p>
    </hgroup>
  </header>
  <NewAreaForm/>
  <data_table.Table table={@table} label="Work areas" empty="Add the first work area above.">
    view cell(area, field) {
      match field {
        "name" => {
          {area.name}
          if area.is_retired { " " <span class="badge">"Retired"</span> }
        }
        "actions" => <AreaButtons area={area} on.rename={@renaming_id = area.id}/>
        else => "{@table.cell_text(area, field)}"
      }
    }
  </data_table.Table>
  if @listed.first_where(area => area.id == @renaming_id) is some(area) {
    <RenameDialog area={area} on.close={@renaming_id = none}/>
  }
}

view NewAreaForm() {
  <form
    class="row"
    on.submit={
      _ = await Server.areas.add(form)
      form.reset()
    }
  >
    <div>
      <input
        name="name"
        aria-label="New work area"
        placeholder="Such as 1040 Level North"
        required
      />
    </div>
    <button class="primary">"Add"</button>
  </form>
}

view AreaButtons(area: ListedArea, on.rename) {
  live verb = if area.is_retired { "Reopen" } else { "Retire" }

  <button class="ghost small" aria-label="Rename {area.name}" on.click={on.rename()}>
    "Rename"
  </button>
  <button
    class="ghost small"
    aria-label="{@verb} {area.name}"
    on.click={await Server.areas.set_retired(area.id, not area.is_retired)}
  >
    {@verb}
  </button>
}

view RenameDialog(area: ListedArea, on.close) {
  var draft = Draft.of(area.name)

  <FormDialog label="Rename a work area" on.close={on.close()}>
    <form
      edits={edit @draft}
      key={area.id}
      on.submit={
        await Server.areas.rename(area.id, form)
        on.close()
      }
    >
      <h2>"Rename a work area"</h2>
      <Field label="Name" value={edit @draft} required autofocus/>
      <small class="muted">"Past surveys will show the new name too."</small>
      <FormFooter on.cancel={on.close()}>"Save"</FormFooter>
    </form>
  </FormDialog>
}
