// A closed survey's results.
part proofs/results

import server/backend { User }
import server/store
import ./access
import ./areas
import ./facts
import ./last_time { Earlier }
import ./ranking { Finding }
import ./roles { Role }
import ./state { State }
import ./survey { Question, Survey }
import ./visits { Visit }

pub data Place { key area_id: Text, area: Text, visit: Visit }

// `findings`, `places` and `question_ids` each have the biggest surprise first. The counts of
// replies and areas cover only the areas that had enough replies.
pub data Results {
  findings: List<Finding>,
  places: List<Place>,
  question_ids: List<Text>,
  reply_count: Int,
  area_count: Int,
  min_replies: Int,
}

pub fn of(db: State, user: User, id: Str, survey: Survey) -> Results {
  spec area_ids = survey.setup.area_ids
  spec published = area_ids.filter(area_id => facts.is_published(db, id, area_id))
  spec is_saved = facts.is_valid(db) and db.surveys.row(id) == survey

  claim ranking.is_ranked(result.findings)
  claim if is_saved { has_just_published(db, user, id, survey, result.findings) }
  claim if is_saved { have_last_times(db, id, result.findings) }

  // The counts are of the areas that had enough replies, and of no others.
  claim if is_saved {
    result.area_count == published.size
      and result.reply_count == published.sum(area_id => facts.replies(db, id, area_id))
      and result.min_replies == survey.setup.min_replies
  }

  // The places to visit are just the areas whose saved figures call for it.
  claim if is_saved {
    (every place in result.places { facts.needs_visit(db, id, place.area_id) })
      and every area_id in area_ids {
        if facts.needs_visit(db, id, area_id) {
          any place in result.places { place.area_id == area_id }
        }
      }
  }

  claim result.question_ids.all_distinct(it => it)
    and every finding in result.findings { result.question_ids.has(finding.question_id) }

  // ranking.stet claims the order of these.
  claim result.places.map(it => (it.area_id, it.area))
    == ranking.places_to_visit(result.findings).map(it => (it.area_id, it.area))
  claim result.question_ids
    == ranking.worst_of_each(result.findings, :by_question).map(it => it.question_id)

  findings = ranked_findings(db, user, id, survey, last_time.surveys_before(db, id))
  proof if is_saved { surprises_need_visits(db, user, id, survey, findings) }
  proof if is_saved { visits_have_surprises(db, user, id, survey, findings) }

  var reply_count = 0, area_count = 0
  for done, area_id in survey.setup.area_ids {
    invariant if is_saved {
      area_count == area_ids[..done].count(it => facts.is_published(db, id, it))
        and reply_count == area_ids[..done]
          .filter(it => facts.is_published(db, id, it))
          .sum(it => facts.replies(db, id, it))
    }

    tally = access.published_tally(db, id, area_id) else continue
    reply_count += tally.replies
    area_count += 1
  }

  Results {
    places: ranking.places_to_visit(findings).map(it => Place {
      area_id: it.area_id,
      area: it.area,
      visit: visits.describe(db, user, id, it.area_id),
    }),
    question_ids: ranking.worst_of_each(findings, :by_question).map(it => copy it.question_id),
    reply_count,
    area_count,
    min_replies: survey.setup.min_replies,
    findings,
  }
}

pub fn is_place_to_visit(db: State, user: User, id: Str, survey: Survey, area_id: Str) -> Bool {
  claim if db.surveys.row(id) == survey and result { facts.needs_visit(db, id, area_id) }
  claim if db.surveys.row(id) == survey
      and facts.is_valid(db)
      and facts.needs_visit(db, id, area_id) {
    result
  }

  if access.published_tally(db, id, area_id) is none { return false }

  // Last time plays no part in a surprise, so this saves looking through the earlier surveys.
  findings = ranked_findings(db, user, id, survey, past: [])
  proof if db.surveys.row(id) == survey { surprises_need_visits(db, user, id, survey, findings) }
  prove if facts.is_valid(db) and db.surveys.row(id) == survey {
    survey.setup.area_ids.has(area_id)
  }

  proof if facts.is_valid(db) and db.surveys.row(id) == survey {
    visits_have_surprises(db, user, id, survey, findings)
  }

  ranking.places_to_visit(findings).any(place => place.area_id == area_id)
}

// Each finding's last time is looked for in `past`.
fn ranked_findings(
  db: State,
  user: User,
  id: Str,
  survey: Survey,
  past: [Earlier],
) -> List<Finding> {
  claim ranking.is_ranked(result)
  claim every finding in result { is_true(db, user, id, survey, finding) }
  claim if facts.is_valid(db) and db.surveys.row(id) == survey {
    has_just_published(db, user, id, survey, result)
  }

  claim if facts.is_valid(db) and last_time.is_past_of(db, id, past) {
    have_last_times(db, id, result)
  }

  in_order = areas.describe_in_order(db, survey.setup.area_ids)
  var findings = List<Finding>()
  for done, area in in_order {
    invariant every finding in findings {
      is_true(db, user, id, survey, finding)
        and any earlier in in_order[..done] { earlier.id == finding.area_id }
    }

    invariant every earlier in in_order[..done] {
      if facts.is_valid(db) and facts.is_published(db, id, earlier.id) {
        covers(findings, survey, earlier.id)
      }
    }

    invariant if survey.has_no_id_twice() {
      findings.all_distinct(finding => (finding.area_id, finding.question_id))
    }

    invariant if facts.is_valid(db) and last_time.is_past_of(db, id, past) {
      have_last_times(db, id, findings)
    }

    findings.append(findings_in(db, user, id, survey, past, area.id))
  }

  ranking.rank(findings)
}

inline fn findings_in(
  db: State,
  user: User,
  id: Str,
  survey: Survey,
  past: [Earlier],
  area_id: Str,
) -> List<Finding> {
  claim every finding in result {
    finding.area_id == area_id and is_true(db, user, id, survey, finding)
  }

  claim if facts.is_valid(db) and facts.is_published(db, id, area_id) {
    covers(result, survey, area_id)
  }

  claim if survey.has_no_id_twice() { result.all_distinct(finding => finding.question_id) }
  claim if facts.is_valid(db) and last_time.is_past_of(db, id, past) {
    have_last_times(db, id, result)
  }

  tally = access.published_tally(db, id, area_id) else return []
  own = access.own_prediction(db, user, id, area_id)
  var findings = List<Finding>()
  for i, question in survey.questions_in(area_id) {
    reported = ranking.percentage(tally.yes_counts[i], tally.replies)
    predicted = access.published_median(db, id, area_id, i)
      else panic("the crews are only asked once every area has a prediction")
    findings.push(Finding {
      area_id,
      area: areas.name_of(db, area_id),
      question_id: question.id,
      question: question.wording.text,
      topic: question.wording.topic,
      yes_count: tally.yes_counts[i],
      replies: tally.replies,
      engineer_count: db.predictions.count_under((id, area_id)),
      reported,
      predicted,
      surprise: Int(reported) - predicted,
      own: own.map(it => it.percents[i]),
      last_time: last_time.find(db, past, area_id, question.wording.text, reported),
    })
  }

  findings
}

// ## What the claims above say of the findings

// There's one finding for each question of each area that had enough replies, and no other.
spec fn has_just_published(
  db: State,
  user: User,
  id: Str,
  survey: Survey,
  findings: [Finding],
) -> Bool {
  (every finding in findings {
    survey.setup.area_ids.has(finding.area_id) and is_true(db, user, id, survey, finding)
  })
    and (every area_id in survey.setup.area_ids {
      if facts.is_published(db, id, area_id) { covers(findings, survey, area_id) }
    })
    and findings.all_distinct(finding => (finding.area_id, finding.question_id))
}

spec fn have_last_times(db: State, id: Str, findings: [Finding]) -> Bool {
  every it in findings {
    facts.is_last_time(db, id, it.area_id, it.question, it.reported, it.last_time)
  }
}

spec fn covers(findings: [Finding], survey: Survey, area_id: Str) -> Bool {
  every question in survey.questions_in(area_id) {
    any finding in findings {
      finding.area_id == area_id and finding.question_id == question.id
    }
  }
}

spec fn is_true(db: State, user: User, id: Str, survey: Survey, finding: Finding) -> Bool {
  opaque
  facts.is_published(db, id, finding.area_id)
    and any position, question in survey.questions_in(finding.area_id) {
      is_about(db, user, id, finding, position, question)
    }
}

// The finding is about this question, which is at `position` among those of the finding's area.
spec fn is_about(
  db: State,
  user: User,
  id: Str,
  finding: Finding,
  position: Int,
  question: Question,
) -> Bool {
  finding.question_id == question.id
    and finding.question == question.wording.text
    and finding.topic == question.wording.topic
    and db.areas.row(finding.area_id)?.name == finding.area
    and facts.has_figures(db, id, finding, position)
    and (finding.own is none
      or (user.role == Role.engineer.rank()
        and finding.own == facts.percent(db, (id, finding.area_id, user.id), position)))
}
