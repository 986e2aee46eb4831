// A closed survey's results.
import server/backend { User }
import ./access
import ./areas
import ./ranking { Finding }
import ./state { State }
import ./survey { Survey }
import ./visits { Visit }

pub data Place { key area_id: Text, area: Text, visit: Visit }

// `findings`, `places` and `question_ids` each have the biggest surprise first. The counts of
// replies and areas cover only the areas that had enough replies.
pub data Results {
  findings: List<Finding>,
  places: List<Place>,
  question_ids: List<Text>,
  reply_count: Int,
  area_count: Int,
  min_replies: Int,
}

pub fn of(db: State, user: User, id: Str, survey: Survey) -> Results {
  findings = ranked_findings(db, user, id, survey)
  one_per_area = ranking.worst_of_each(findings, :by_area)
  Results {
    places: ranking.places_to_visit(findings).map(it => Place {
      area_id: it.area_id,
      area: it.area,
      visit: visits.describe(db, user, id, it.area_id),
    }),
    question_ids: ranking.worst_of_each(findings, :by_question).map(it => copy it.question_id),
    reply_count: one_per_area.sum(it => it.replies),
    area_count: one_per_area.size,
    min_replies: survey.setup.min_replies,
    findings,
  }
}

pub fn ranked_findings(db: State, user: User, id: Str, survey: Survey) -> List<Finding> {
  in_order = areas.describe_in_order(db, survey.setup.area_ids)
  ranking.rank(in_order.flat_map(area => findings_in(db, user, id, survey, area.id)))
}

fn findings_in(db: State, user: User, id: Str, survey: Survey, area_id: Str) -> List<Finding> {
  tally = access.published_tally(db, id, area_id) else return []
  own = access.own_prediction(db, user, id, area_id)
  var findings = List<Finding>()
  for i, question in survey.questions_in(area_id) {
    reported = ranking.percentage(tally.yes_counts[i], tally.replies)
    predicted = access.published_median(db, id, area_id, i)
      else panic("the crews are only asked once every area has a prediction")
    findings.push(Finding {
      area_id,
      area: areas.name_of(db, area_id),
      question_id: question.id,
      question: question.wording.text,
      topic: question.wording.topic,
      yes_count: tally.yes_counts[i],
      replies: tally.replies,
      engineer_count: db.predictions.count_under((id, area_id)),
      reported,
      predicted,
      surprise: Int(reported) - predicted,
      own: own.map(it => it.percents[i]),
    })
  }

  findings
}
