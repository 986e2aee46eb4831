// One survey. The server says what this person does with it at this stage.
import calls
import icons { Icon }
import router
import widgets/dialog
import widgets/menus
import ../../src/surveys { Summary }
import ./ballot { MinersTurn }
import ./editor { DraftEditor }
import ./layout { Shell }
import ./parts { StageTrack }
import ./prediction_forms { PredictionSheets }
import ./progress { SurveyProgress }
import ./results { SurveyResults }
import ./spreadsheet
import ./words { describe_survey }
import ../../src/account
import ../../src/drafts
import ../../src/stages

view SurveyScreen(id: Text) at "/surveys/{id}" in Shell {
  live page = await Server.surveys.one(id)
  live me = await Server.account.me()
  live summary = @page.summary

  <title>{@summary.title}</title>
  <header>
    <hgroup>
      <h1>{@summary.title}</h1>
      <p>{describe_survey(@summary)}</p>
    </hgroup>
    if @page.body is :results(results) and not results.findings.is_empty() {
      <button class="ghost not-printed wide-only" on.click={Window.print()}>
        <Icon name={icons.printer}/>"Print"
      </button>
      <button
        class="ghost not-printed wide-only"
        on.click={spreadsheet.download(@summary.title, results.findings)}
      >
        <Icon name={icons.download}/>"Spreadsheet"
      </button>
    }
    if @me.allowed.has(:run_surveys) { <SurveyMenu summary={@summary}/> }
  </header>
  if @page.body is not :turn(_) | :results(_) {
    <div class="track"><StageTrack stage={@summary.stage}/></div>
  }
  match @page.body {
    :editor(editor) => <DraftEditor id={id} editor={editor}/>
    :progress(progress) => <SurveyProgress summary={@summary} progress={progress}/>
    :sheets(sheets) => <PredictionSheets
      id={id}
      sheets={sheets}
      is_locked={@summary.stage is not :predicting}
    />
    :turn(turn) => <MinersTurn id={id} turn={turn}/>
    :results(results) => <SurveyResults
      id={id}
      results={results}
      surveyed_areas={@summary.area_count}
      own_area={@me.area}
    />
  }
}

view SurveyMenu(summary: Summary) {
  live decision = calls.deciding_on(summary)

  fn make_copy() {
    copy_id = await Server.drafts.make_copy(summary.id)
    router.push("/surveys/{copy_id}")
  }

  fn delete() {
    detail = "Its questions, and any predictions, will be gone for good."
    if await dialog.confirm(
      "Delete {summary.title}?",
      detail: detail,
      accept: "Delete",
      is_destructive: true,
    ) {
      await Server.stages.delete(@decision.seen)
      router.replace("/")
    }
  }

  <menus.Menu aria-label="More" class="ghost icon not-printed">
    view label() { <Icon name={icons.ellipsis}/> }
    <menus.MenuItem on.click={await make_copy()}>"Copy as a new draft"</menus.MenuItem>
    if summary.stage is :draft | :predicting {
      <menus.MenuItem on.click={await delete()}>"Delete survey"</menus.MenuItem>
    }
  </menus.Menu>
}
