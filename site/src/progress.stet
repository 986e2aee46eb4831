// What a safety officer sees while a survey is under way, which has nothing of what anyone said.
import calls
import editing { Draft }
import locale
import time
import widgets/dialog
import ../../share/mine_time
import ../../src/stages { AreaProgress, Progress }
import ../../src/surveys { Summary }
import ./layout { Field }
import ./parts { FormDialog, FormFooter, QuestionText, TopicTag }

pub view SurveyProgress(summary: Summary, progress: Progress) {
  stage = summary.stage

  if stage is :answering(last_day) {
    <CrewsAreAnswering summary={summary} last_day={last_day} progress={progress}/>
  } else {
    <EngineersArePredicting id={summary.id} progress={progress}/>
  }
  <WaitingNotice count={progress.waiting_miners}/>
  <div class="columns">
    <section class="wide">
      <h2>
        if stage is :predicting { "Predictions so far" } else { "Replies so far" }
      </h2>
      <ul class="list progress">
        for area in progress.areas {
          if stage is :predicting {
            <PredictedRow area={area}/>
          } else {
            <TurnoutRow area={area} minimum={progress.min_replies}/>
          }
        }
      </ul>
    </section>
    <section>
      <h2>"Questions"</h2>
      <ul class="list">
        for question in progress.questions {
          <li>
            <div><QuestionText topic={question.wording.topic} text={question.wording.text}/></div>
          </li>
        }
      </ul>
    </section>
  </div>
}

fn describe_waiting(count: Int) -> Text {
  "{count.with_noun("miner is", "miners are")} waiting to be confirmed in this survey's areas, and can't answer yet."
}

view WaitingNotice(count: Int) {
  if count > 0 {
    <p class="alert warning">
      <span>"{describe_waiting(count)} " <a href="/people">"See who"</a></span>
    </p>
  }
}

view EngineersArePredicting(id: Str, progress: Progress) {
  live unpredicted = progress.areas.count(area => area.predicted_by.is_empty())
  var is_asking = false

  <div class="card next-step">
    <div>
      <h2>"The engineers are predicting"</h2>
      <p>
        if @unpredicted > 0 {
          "The crews can be asked once every area has a prediction. There's none yet for {@unpredicted.with_noun("area", "areas")}."
        } else {
          "Every area has a prediction. Asking the crews will lock them."
        }
      </p>
    </div>
    <button class="primary" disabled={@unpredicted > 0} on.click={@is_asking = true}>
      "Ask the crews"
    </button>
  </div>
  if @is_asking {
    <AskCrewsDialog id={id} waiting_miners={progress.waiting_miners} on.close={@is_asking = false}/>
  }
}

view AskCrewsDialog(id: Str, waiting_miners: Int, on.close) {
  var in_a_week = mine_time.date_at(Clock.now() + 24h * 7)

  <FormDialog label="Ask the crews" on.close={on.close()}>
    // allow(unchecked-edit): The date is only a suggestion, and replaces nothing.
    <form on.submit={await Server.stages.ask_crews(id, form)}>
      <h2>"Ask the crews"</h2>
      <p>
        "This locks the predictions for good. The survey will close by itself at midnight after its last day."
      </p>
      <WaitingNotice count={waiting_miners}/>
      <Field label="Last day to answer" name="last_day" type="date" value="{@in_a_week}" required/>
      <FormFooter on.cancel={on.close()}>"Lock predictions and ask"</FormFooter>
    </form>
  </FormDialog>
}

view CrewsAreAnswering(summary: Summary, last_day: time.Date, progress: Progress) {
  live ready = progress.areas.count(area => area.replies is not none)
  live decision = calls.deciding_on(summary)
  var is_changing = false

  fn close() {
    short = progress.areas.filter(area => area.replies is none).map(area => copy area.name)
    left_out = if short.is_empty() {
      ""
    } else {
      " With too few replies, {locale.list(short)} will be left out."
    }

    waiting = if progress.waiting_miners > 0 {
      " {describe_waiting(progress.waiting_miners)}"
    } else {
      ""
    }

    detail = "Everyone will see the results, and it can't be opened again.{left_out}{waiting}"
    if await dialog.confirm("Close this survey now?", detail: detail, accept: "Close it") {
      await Server.stages.close(@decision.seen)
    }
  }

  <div class="card next-step">
    <div>
      <h2>"The crews are answering"</h2>
      <p>
        "Areas with enough replies: {@ready} of {progress.areas.size}. Nobody sees any answers until the survey closes, at the end of {locale.date(last_day)}."
      </p>
    </div>
    <div class="row">
      <button on.click={@is_changing = true}>"Change the last day"</button>
      <button class="primary" on.click={await close()}>"Close and show results"</button>
    </div>
  </div>
  if @is_changing {
    <LastDayDialog id={summary.id} last_day={last_day} on.close={@is_changing = false}/>
  }
}

view LastDayDialog(id: Str, last_day: time.Date, on.close) {
  var draft = Draft.of(last_day)

  <FormDialog label="Change the last day" on.close={on.close()}>
    <form
      edits={edit @draft}
      key={id}
      on.submit={
        await Server.stages.set_last_day(id, form)
        on.close()
      }
    >
      <h2>"Change the last day"</h2>
      <Field label="Last day to answer" type="date" value={edit @draft} required/>
      <FormFooter on.cancel={on.close()}>"Save"</FormFooter>
    </form>
  </FormDialog>
}

view PredictedRow(area: AreaProgress) {
  <li>
    <div>{area.name}<small>{area.predicted_by.join(", ")}</small></div>
    if area.predicted_by.is_empty() {
      <span class="badge warning">"Nobody yet"</span>
    } else {
      <span class="badge success">{area.predicted_by.size.with_noun("engineer", "engineers")}</span>
    }
  </li>
}

view TurnoutRow(area: AreaProgress, minimum: Int) {
  <li>
    if area.replies is some(replies) {
      <div>{area.name}<small>"{replies} replies from a crew of {area.crew_size}"</small></div>
      <progress
        aria-label="Replies from {area.name}"
        value={replies}
        max={max(area.crew_size, replies)}
      ></progress>
      <span class="verdict"><span class="badge success">"Enough"</span></span>
    } else {
      <div>{area.name}<small>"A crew of {area.crew_size}"</small></div>
      <span class="verdict">
        <span class="badge warning">
          if area.crew_size < minimum { "Crew too small" } else { "Not enough yet" }
        </span>
      </span>
    }
  </li>
}
