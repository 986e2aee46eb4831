// The areas where the engineers underestimated trouble, worst first.
import ../../src/ranking { Finding }
import ../../src/results { Place, Results }
import ./gap_chart { FindingRow }
import ./parts { QuestionText }

// An area's other surprises are folded away, so that the list stays short enough to take
// underground.
const always_shown = 3

pub view Places(results: Results) {
  if results.places.is_empty() {
    <p class="empty">"No crew reported more trouble than the engineers expected."</p>
  }
  for position, place in results.places {
    <PlaceCard
      rank={position + 1}
      place={place}
      surprises={results.findings.filter(it => it.area_id == place.area_id and it.surprise > 0)}
    />
  }
}

view PlaceCard(rank: Int, place: Place, surprises: List<Finding>) {
  live cut = min(always_shown, surprises.size)

  <article class="card place" aria-label={place.area}>
    <header>
      <span class="rank">{rank}</span>
      <div>
        <h2>{place.area}</h2>
        if surprises.first() is some(worst) {
          <small class="muted">
            "{worst.replies} replies · predicted by {worst.engineer_count.with_noun("engineer", "engineers")}"
          </small>
        }
      </div>
    </header>
    <Surprises findings={surprises[..@cut]}/>
    if surprises.size > @cut {
      <details>
        <summary>
          {(surprises.size - @cut).with_noun("smaller surprise", "smaller surprises")}
        </summary>
        <Surprises findings={surprises[@cut..]}/>
      </details>
    }
  </article>
}

view Surprises(findings: [Finding]) {
  <ol class="findings">
    for finding in findings key finding.question_id {
      <FindingRow finding={finding}>
        <QuestionText topic={finding.topic} text={finding.question}/>
      </FindingRow>
    }
  </ol>
}
