// Where an engineer predicts, one area at a time.
import drafts
import editing { Draft }
import icons { Icon }
import widgets/tabs
import widgets/toasts
import ../../src/predictions { Sheet }
import ../../src/survey { Percent, Question }
import ./parts { QuestionText, TopicTag }

pub view PredictionSheets(id: Str, sheets: List<Sheet>, is_locked: Bool) {
  live area_ids = sheets.map(sheet => copy sheet.area_id)
  live saved_count = sheets.count(sheet => sheet.is_saved)
  var selected = Text(sheets.min_by(sheet => sheet.is_saved)?.area_id else "")

  fn go_on_from(saved: Sheet) {
    toasts.show("Your predictions for {saved.area} are saved.", kind: :success)
    if sheets.first_where(it => not it.is_saved and it.area_id != saved.area_id) is some(next) {
      @selected = next.area_id
      Window.scroll_into_view("sheets")
    }
  }

  <div class="card next-step">
    <div>
      if is_locked {
        <h2>"Predictions are locked"</h2>
        <p>"The crews are answering. You'll see what they said when the survey closes."</p>
      } else {
        <h2>"What percentage of each crew will say yes?"</h2>
        <p>
          "You've predicted {@saved_count} of {sheets.size.with_noun("area", "areas")}. The results show the median of all the engineers' figures. You can change yours until the crews are asked."
        </p>
      }
    </div>
  </div>
  <div class="sheets" id="sheets">
    <tabs.Tabs
      id="areas"
      aria-label="Work areas"
      items={@area_ids}
      selected={@selected}
      on.select={@selected = value}
      is_vertical={true}
    >
      view label(area_id) {
        sheet = sheets.first_where(it => it.area_id == area_id) else return
        if sheet.is_saved {
          <Icon name={icons.circle_check} class="success"/>
        } else {
          <Icon name={icons.circle_dashed}/>
        }
        {sheet.area}
      }
    </tabs.Tabs>
    // Every form stays drawn, so that looking at another area doesn't lose what was entered.
    <tabs.Panel id="areas">
      for sheet in sheets {
        <div hidden={sheet.area_id != @selected}>
          if is_locked {
            <LockedSheet sheet={sheet}/>
          } else {
            <SheetForm id={id} sheet={sheet} on.save={go_on_from(sheet)}/>
          }
        </div>
      }
    </tabs.Panel>
  </div>
}

view LockedSheet(sheet: Sheet) {
  <h2>{sheet.area}</h2>
  <ul class="list locked">
    for i, question in sheet.questions {
      <li>
        <div><QuestionText topic={question.wording.topic} text={question.wording.text}/></div>
        if sheet.guesses[i].percent is some(percent) {
          <b>"{percent}%"</b>
        } else {
          <span class="muted">"Not predicted"</span>
        }
      </li>
    }
  </ul>
}

view SheetForm(id: Str, sheet: Sheet, on.save) {
  var draft = Draft.of(sheet.guesses)

  <form
    edits={edit @draft}
    key={sheet.area_id}
    on.submit={
      await Server.predictions.save(id, sheet.area_id, form)
      on.save()
    }
  >
    <hgroup>
      <h2>{sheet.area}</h2>
      <p>"A crew of {sheet.crew_size}"</p>
    </hgroup>
    for i, question in sheet.questions {
      <GuessField question={question} area={sheet.area} percent={edit @draft[i].percent}/>
    }
    <drafts.Autosave name="prediction {sheet.area_id}"/>
    <footer><button class="primary">"Save {sheet.area}"</button></footer>
  </form>
}

// The field starts blank, since a default would pull every engineer toward it.
view GuessField(question: Question, area: Str, edit percent: Draft<Percent?>) {
  live given: Percent? = @percent.value() else none
  live label = "{area}: {question.wording.text}"

  <div class="guess">
    <div class="question">
      <QuestionText topic={question.wording.topic} text={question.wording.text}/>
    </div>
    <input
      type="range"
      min="0"
      max="100"
      aria-label="Slider for {@label}"
      tabindex="-1"
      class.unset={@given is none}
      value={Int(@given else 0)}
      on.input={@percent.set(Percent.of(value))}
    />
    <label class="input">
      <input inputmode="numeric" aria-label={@label} value={edit @percent} required/>
      <span>"%"</span>
    </label>
  </div>
}
