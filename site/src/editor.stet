// Where a safety officer writes a draft's questions.
import calls
import editing { Draft }
import icons { Icon }
import widgets/dialog
import ../../share/text_key
import ../../src/areas { ListedArea }
import ../../src/drafts { Editor }
import ../../src/survey { Question, Topic, Wording }
import ./parts { FormDialog, FormFooter, QuestionText, TopicTag }
import ./setup_forms { AreaPicker, SetupDialog }
import ./suggestions { suggestions }
import ./words { topic_title }
import ../../src/stages

pub view DraftEditor(id: Str, editor: Editor) {
  live questions = editor.plan.questions
  var is_adding = false

  <AskEngineers id={id} editor={editor}/>
  <div class="columns">
    <section class="wide">
      <header>
        <h2>"Questions"</h2>
        <button on.click={@is_adding = true}><Icon name={icons.plus}/>"Write a question"</button>
      </header>
      if @questions.is_empty() {
        <p class="empty">"Write your own question, or start from the suggestions below."</p>
      }
      <ul class="list questions">
        for question in @questions {
          <QuestionRow id={id} question={question} survey_areas={editor.areas}/>
        }
      </ul>
      <Suggestions id={id} questions={@questions}/>
    </section>
    <AreaSummary id={id} editor={editor}/>
  </div>
  if @is_adding {
    <NewQuestionDialog id={id} survey_areas={editor.areas} on.close={@is_adding = false}/>
  }
}

view AskEngineers(id: Str, editor: Editor) {
  live decision = calls.deciding_on(editor.plan)

  fn ask() {
    detail = "The questions, the work areas and the minimum of replies can't be changed after this."
    if await dialog.confirm("Ask the engineers to predict?", detail: detail, accept: "Ask them") {
      await Server.stages.ask_engineers(id, @decision.seen)
    }
  }

  <div class="card next-step">
    <div>
      <h2>"Only safety officers can see this draft"</h2>
      <p>
        {
          editor.problem
            else "When the questions are right, the engineers predict what the crews will say."
        }
      </p>
    </div>
    <button class="primary" disabled={editor.problem is not none} on.click={await ask()}>
      "Ask the engineers"
    </button>
  </div>
}

view QuestionRow(id: Str, question: Question, survey_areas: List<ListedArea>) {
  live wording = question.wording
  live decision = calls.deciding_on(question)
  live only_in =
    survey_areas.filter(area => @wording.only_in.has(area.id)).map(area => Text(area.name))
  var is_editing = false

  <li>
    <div>
      <QuestionText topic={@wording.topic} text={@wording.text}/>
      if not @only_in.is_empty() { <small>"Only in {@only_in.join(", ")}"</small> }
    </div>
    <button class="ghost icon" aria-label="Edit {@wording.text}" on.click={@is_editing = true}>
      <Icon name={icons.pencil}/>
    </button>
    <button
      class="ghost icon"
      aria-label="Remove {@wording.text}"
      on.click={await Server.drafts.remove_question(id, @decision.seen)}
    >
      <Icon name={icons.trash_2}/>
    </button>
    if @is_editing {
      <QuestionDialog
        id={id}
        question={question}
        survey_areas={survey_areas}
        on.close={@is_editing = false}
      />
    }
  </li>
}

view Suggestions(id: Str, questions: List<Question>) {
  live asked = questions.map(question => text_key.of(question.wording.text))
  live unused = suggestions.filter(it => not @asked.has(text_key.of(it.text)))

  if not @unused.is_empty() {
    <details open>
      <summary>"Suggested questions"</summary>
      <ul class="list">
        for wording in @unused key wording.text {
          <li>
            <div><TopicTag topic={wording.topic}/><p class="muted">{wording.text}</p></div>
            <button
              class="small"
              aria-label="Add {wording.text}"
              on.click={await Server.drafts.add_question(id, wording)}
            >
              "Add"
            </button>
          </li>
        }
      </ul>
    </details>
  }
}

view AreaSummary(id: Str, editor: Editor) {
  live minimum = editor.plan.setup.min_replies
  var is_editing = false

  <section>
    <header>
      <h2>"Work areas"</h2>
      <button on.click={@is_editing = true}><Icon name={icons.settings_2}/>"Settings"</button>
    </header>
    <p class="muted">"An area needs {@minimum} replies to be in the results."</p>
    <ul class="list survey-areas">
      for area in editor.areas {
        <li>
          <div>{area.name}<small>{area.crew_size.with_noun("miner", "miners")}</small></div>
          if area.crew_size < @minimum { <span class="badge warning">"Crew too small"</span> }
        </li>
      }
    </ul>
    if @is_editing {
      <SetupDialog id={id} setup={editor.plan.setup} on.close={@is_editing = false}/>
    }
  </section>
}

view NewQuestionDialog(id: Str, survey_areas: List<ListedArea>, on.close) {
  var draft = Draft<Wording>.blank().preset((edit new) => new.topic.set(:heat))

  <FormDialog label="Write a question" on.close={on.close()}>
    <form
      edits={edit @draft}
      key={id}
      on.submit={
        await Server.drafts.add_question(id, form)
        form.reset()
        on.close()
      }
    >
      <h2>"Write a question"</h2>
      <WordingFields wording={edit @draft} survey_areas={survey_areas} on.cancel={on.close()}/>
    </form>
  </FormDialog>
}

view QuestionDialog(id: Str, question: Question, survey_areas: List<ListedArea>, on.close) {
  var draft = Draft.of(question.wording)

  <FormDialog label="Edit a question" on.close={on.close()}>
    <form
      edits={edit @draft}
      key={question.id}
      on.submit={
        await Server.drafts.update_question(id, question.id, form)
        on.close()
      }
    >
      <h2>"Edit a question"</h2>
      <WordingFields wording={edit @draft} survey_areas={survey_areas} on.cancel={on.close()}/>
    </form>
  </FormDialog>
}

view WordingFields(edit wording: Draft<Wording>, survey_areas: List<ListedArea>, on.cancel) {
  <div>
    <label>"Question" <textarea value={edit @wording.text} required autofocus></textarea></label>
  </div>
  <p class="alert warning">
    <span>
      "Word it so that "
      <b>"yes means trouble"</b>
      ". Ask “Is the air still?” and not “Is there enough air?”"
    </span>
  </p>
  <label>
    "Topic"
    <select value={edit @wording.topic}>
      for topic in Topic.all key topic { <option value={topic}>{topic_title(topic)}</option> }
    </select>
  </label>
  <AreaPicker label="Only ask in" ids={edit @wording.only_in} all_areas={survey_areas}/>
  <small class="muted">"Leave that empty to ask in every area."</small>
  <FormFooter on.cancel={on.cancel()}>"Save question"</FormFooter>
}
