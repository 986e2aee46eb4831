// The areas where the engineers underestimated trouble, worst first.
import ../../src/fix_list { SurveyFixes }
import ../../src/ranking { Finding }
import ../../src/results { Place, Results }
import ./finding_row { FindingRow }
import ./parts { QuestionText }
import ./visit { VisitLog, VisitStatus }

// An area's other surprises are folded away, so that the list stays short enough to take
// underground.
const always_shown = 3

pub view Places(id: Str, results: Results, fixes: read SurveyFixes?) {
  if results.places.is_empty() {
    <p class="empty">"No crew reported more trouble than the engineers expected."</p>
  }

  // allow(old-index): The position is only shown, and the buttons go by the area's id.
  for position, place in results.places {
    <PlaceCard
      id={id}
      rank={position + 1}
      place={place}
      fixes={fixes}
      surprises={results.findings.filter(it => it.area_id == place.area_id and it.surprise > 0)}
    />
  }
}

view PlaceCard(
  id: Str,
  rank: Int,
  place: Place,
  surprises: List<Finding>,
  fixes: read SurveyFixes?,
) {
  live cut = min(always_shown, surprises.size)

  <article class="card place" aria-label={place.area}>
    <header>
      <span class="rank">{rank}</span>
      <div>
        <h2>{place.area}</h2>
        if surprises.first() is some(worst) {
          <small class="muted">
            "{worst.replies} replies · predicted by {worst.engineer_count.with_noun("engineer", "engineers")}"
          </small>
        }
      </div>
      <VisitStatus visit={place.visit}/>
    </header>
    <Surprises findings={surprises[..@cut]} fixes={fixes}/>
    if surprises.size > @cut {
      <details>
        <summary>
          {(surprises.size - @cut).with_noun("smaller surprise", "smaller surprises")}
        </summary>
        <Surprises findings={surprises[@cut..]} fixes={fixes}/>
      </details>
    }
    <VisitLog id={id} place={place}/>
  </article>
}

view Surprises(findings: [Finding], fixes: read SurveyFixes?) {
  <ol class="findings">
    for finding in findings key finding.question_id {
      <FindingRow finding={finding} fixes={fixes}>
        <QuestionText topic={finding.topic} text={finding.question}/>
      </FindingRow>
    }
  </ol>
}
