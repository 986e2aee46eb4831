// The fixes beside a finding in the results, and the form that raises one.
import locale
import ../../share/figures { percent }
import ../../src/fix_list { Outline, SurveyFixes }
import ../../src/ranking { Finding }
import ./fix_card { FixBadges }
import ./layout { Field }
import ./parts { FormDialog, FormFooter, Remark }
import ../../src/fixes

// `all_fixes` is none until it has come.
pub view FindingFixes(finding: Finding, all_fixes: read SurveyFixes?) {
  live here = all_fixes?.by_area.get(finding.area_id)?.get(finding.question_id)
  live may_raise = all_fixes?.may_raise == true and finding.yes_count > 0
  var is_raising = false

  if @here is some(found) {
    for outline in found.fixes { <FixBeside outline={outline}/> }
  }
  if @may_raise {
    match @here?.obstacle {
      none => <button
        class="raise small not-printed"
        aria-label="Raise a fix in {finding.area}: {finding.question}"
        on.click={@is_raising = true}
      >
        "Raise a fix"
      </button>
      some(:here) => {}
      some(:beside_twin(id)) => <FixLink id={id}>"Asked twice, and the other has a fix"</FixLink>
      some(:in_other_survey(id)) => <FixLink id={id}>"Has a fix from another survey"</FixLink>
    }
  }
  if @is_raising and all_fixes is some(survey) {
    <RaiseDialog survey_id={survey.survey_id} finding={finding} on.close={@is_raising = false}/>
  }
}

view FixBeside(outline: Outline) {
  <div class="finding-fix">
    <a href="/fixes/{outline.id}">{outline.text}</a>
    <FixBadges outline={outline}/>
    <small class="muted">
      "{outline.owner} · target {outline.target}%"
      if outline.state is :open { " · due {locale.date(outline.due)}" }
    </small>
  </div>
}

view FixLink(id: Str, children: view()) {
  <a class="raise not-printed" href="/fixes/{id}">children()</a>
}

view RaiseDialog(survey_id: Str, finding: Finding, on.close) {
  live engineers = Server.fixes.owners()

  <FormDialog label="Raise a fix" on.close={on.close()}>
    <form
      on.submit={
        _ = await Server.fixes.raise(survey_id, finding.area_id, finding.question_id, form)
        on.close()
      }
    >
      <hgroup>
        <h2>"Raise a fix in {finding.area}"</h2>
        <p>"{finding.question} The crew reported {percent(finding.reported)}."</p>
      </hgroup>
      <Remark label="What will be done?" name="text"/>
      <div>
        <label>
          "Owner"
          <select name="owner_id" required>
            <option value="">"Choose an engineer"</option>
            for engineer in @engineers else [] {
              <option value={engineer.id}>{engineer.name}</option>
            }
          </select>
        </label>
      </div>
      <Field label="Due day" name="due" type="date" required/>
      <Field label="Target, in percent" name="target" inputmode="numeric" required/>
      <small class="muted">
        "It has worked once no more than this share of the crew says yes."
      </small>
      <FormFooter on.cancel={on.close()}>"Raise it"</FormFooter>
    </form>
  </FormDialog>
}
