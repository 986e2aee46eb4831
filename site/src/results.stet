// A closed survey's results, which everyone sees.
import widgets/tabs
import ../../share/figures { points }
import ../../src/fix_list { SurveyFixes }
import ../../src/ranking { Finding }
import ../../src/results { Place, Results }
import ./finding_row { FindingRow }
import ./findings_table { FindingsTable }
import ./gap_chart { Legend }
import ./parts { QuestionText, TopicTag }
import ./places { Places }
import ./visit { VisitLog, VisitStatus }

table Tab   | title: Str {
  own_area  | "My area"
  places    | "Places to visit"
  questions | "By question"
  ranking   | "Full ranking"
}

// `own_area` is where the viewer works, if they're a miner.
pub view SurveyResults(id: Str, results: Results, surveyed_areas: Int, own_area: Text?) {
  live fixes = Server.fix_list.in_results(id)
  live own_findings = results.findings.filter(finding => finding.area == own_area)
  live offered = Tab.all.filter(tab => tab is not :own_area or not @own_findings.is_empty())
  var chosen: Tab? = none
  live shown = if @chosen is some(tab) and @offered.has(tab) { tab } else { @offered[0] }

  if results.findings.is_empty() {
    <p class="empty">
      "There are no results, since no area had the {results.min_replies} replies that it needed."
    </p>
  } else {
    if own_area is some(area) and @own_findings.is_empty() {
      <p class="alert">
        "{area}, where you work, isn't in these results. Either it wasn't asked, or too few replied to keep their answers private."
      </p>
    }
    <Headlines results={results} surveyed_areas={surveyed_areas}/>
    <tabs.Tabs
      id="results"
      aria-label="Results"
      items={@offered}
      selected={@shown}
      on.select={@chosen = value}
    >
      view label(tab) { {tab.title} }
    </tabs.Tabs>
    <tabs.Panel id="results" class="stack">
      <Legend/>
      match @shown {
        :own_area => <OwnArea
          id={id}
          area={own_area else ""}
          findings={@own_findings}
          fixes={@fixes}
          place={results.places.first_where(it => it.area == own_area)}
        />
        :places => <Places id={id} results={results} fixes={@fixes}/>
        :questions => <ByQuestion results={results} fixes={@fixes}/>
        :ranking => <FindingsTable findings={results.findings} fixes={@fixes}/>
      }
    </tabs.Panel>
  }
}

view Headlines(results: Results, surveyed_areas: Int) {
  live left_out = surveyed_areas - results.area_count

  <dl class="stats">
    <div><dt>"Places to visit"</dt><dd>{results.places.size}</dd></div>
    if results.findings.first() is some(worst) and worst.surprise > 0 {
      <div>
        <dt>"Biggest surprise"</dt>
        <dd>{points(worst.surprise)}</dd>
        <dd>"points, in {worst.area}"</dd>
      </div>
    }
    <div><dt>"Replies counted"</dt><dd>{results.reply_count}</dd></div>
    <div>
      <dt>"Areas in the results"</dt>
      <dd>"{results.area_count} of {surveyed_areas}"</dd>
      if @left_out > 0 {
        <dd>"{@left_out} had fewer than {results.min_replies} replies"</dd>
      }
    </div>
  </dl>
}

// `place` is none unless the area is on the list to visit.
view OwnArea(
  id: Str,
  area: Str,
  findings: List<Finding>,
  fixes: read SurveyFixes?,
  place: read Place?,
) {
  <article class="card">
    <div class="row">
      <h2>{area}</h2>
      if place is some(listed) { <VisitStatus visit={listed.visit}/> }
    </div>
    if place is some(listed) { <VisitLog id={id} place={listed}/> }
    <ol class="findings">
      for finding in findings key finding.question_id {
        <FindingRow finding={finding} fixes={fixes}>
          <QuestionText topic={finding.topic} text={finding.question}/>
        </FindingRow>
      }
    </ol>
  </article>
}

view ByQuestion(results: Results, fixes: read SurveyFixes?) {
  for question_id in results.question_ids {
    findings = results.findings.filter(finding => finding.question_id == question_id)
    worst = findings.first() else continue
    <article class="card">
      <TopicTag topic={worst.topic}/>
      <h2>{worst.question}</h2>
      <ol class="findings">
        for finding in findings key finding.area_id {
          <FindingRow finding={finding} fixes={fixes}><p>{finding.area}</p></FindingRow>
        }
      </ol>
    </article>
  }
}
