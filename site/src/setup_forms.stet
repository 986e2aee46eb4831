// The forms for a survey's title, work areas and minimum of replies.
import editing { Draft }
import router
import text_search
import widgets/combobox
import ../../src/areas { ListedArea }
import ../../src/drafts
import ../../src/survey { Setup }
import ./area_choices { offered_areas }
import ./layout { Field, Shell }
import ./parts { FormDialog, FormFooter }

view NewSurveyScreen() at "/new-survey" in Shell {
  live all_areas = await Server.areas.list()
  live ids_in_use = offered_areas(@all_areas).map(area => copy area.id)
  var draft = Draft<Setup>.blank().preset((edit new) => new.area_ids.set(@ids_in_use))

  <title>"New survey"</title>
  <h1>"New survey"</h1>
  if @ids_in_use.is_empty() {
    <p class="empty">
      <span>"A survey needs work areas, so " <a href="/areas">"add those first"</a> "."</span>
    </p>
  } else {
    <form
      class="card short-form"
      edits={edit @draft}
      key={1}
      on.submit={
        id = await Server.drafts.create(form)
        router.replace("/surveys/{id}")
      }
    >
      <SetupFields setup={edit @draft} all_areas={@all_areas}/>
      <FormFooter on.cancel={router.push("/")}>"Write the questions"</FormFooter>
    </form>
  }
}

pub view SetupDialog(id: Str, setup: Setup, on.close) {
  live all_areas = Server.areas.list()
  var draft = Draft.of(setup)

  <FormDialog label="Survey settings" on.close={on.close()}>
    <form
      edits={edit @draft}
      key={id}
      on.submit={
        await Server.drafts.update_setup(id, form)
        on.close()
      }
    >
      <h2>"Survey settings"</h2>
      <SetupFields setup={edit @draft} all_areas={@all_areas else []}/>
      <FormFooter on.cancel={on.close()}>"Save"</FormFooter>
    </form>
  </FormDialog>
}

view SetupFields(edit setup: Draft<Setup>, all_areas: List<ListedArea>) {
  <Field
    label="Title"
    value={edit @setup.title}
    placeholder="Such as March ventilation survey"
    required
  />
  <AreaPicker label="Work areas" ids={edit @setup.area_ids} all_areas={all_areas}/>
  <Field
    label="Fewest replies from an area"
    type="number"
    min="3"
    max="100"
    value={edit @setup.min_replies}
    required
  />
  <small class="muted">
    "An area with fewer is left out of every result, so that nobody's answers can be picked out."
  </small>
}

pub view AreaPicker(label: Str, edit ids: Draft<List<Text>>, all_areas: List<ListedArea>) {
  var search = ""
  live chosen_ids = @ids.value() else []
  live offered = offered_areas(all_areas).filter(it => text_search.contains(it.name, @search))

  <div class="stack" style.gap=".35rem" form-part={edit @ids}>
    <label for="area-picker">{label}</label>
    <combobox.MultiSelect
      id="area-picker"
      chosen={all_areas.filter(area => @chosen_ids.has(area.id)).map(as_option)}
      options={@offered.map(as_option)}
      on.search={@search = value}
      on.change={@ids.set(value.map(option => copy option.value))}
    />
  </div>
}

fn as_option(area: ListedArea) -> combobox.Option {
  combobox.Option { value: area.id, label: area.name }
}
