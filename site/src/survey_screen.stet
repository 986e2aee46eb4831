// One survey. The server says what this person does with it at this stage.
import ../../src/surveys
import ./editor { DraftEditor }
import ./layout { Shell }
import ./parts { StageTrack }
import ./words { describe_survey }

view SurveyScreen(id: Text) at "/surveys/{id}" in Shell {
  live page = await Server.surveys.one(id)
  live summary = @page.summary

  <title>{@summary.title}</title>
  <header>
    <hgroup>
      <h1>{@summary.title}</h1>
      <p>{describe_survey(@summary)}</p>
    </hgroup>
  </header>
  <StageTrack stage={@summary.stage}/>
  match @page.body {
    :editor(editor) => <DraftEditor id={id} editor={editor}/>
    else => {}
  }
}
