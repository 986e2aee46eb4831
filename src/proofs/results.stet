// The lemmas behind the claims in results.stet.
part of results

proof fn surprises_need_visits(
  db: State,
  user: User,
  id: Str,
  survey: Survey,
  findings: [Finding],
) {
  require db.surveys.row(id) == survey,
    every finding in findings { is_true(db, user, id, survey, finding) }

  claim every finding in findings {
    if finding.surprise > 0 { facts.needs_visit(db, id, finding.area_id) }
  }
}

// An area whose saved figures call for a visit has a finding above zero.
proof fn visits_have_surprises(
  db: State,
  user: User,
  id: Str,
  survey: Survey,
  findings: [Finding],
) {
  require facts.is_valid(db),
    db.surveys.row(id) == survey,
    has_just_published(db, user, id, survey, findings)

  claim every area_id in survey.setup.area_ids {
    if facts.needs_visit(db, id, area_id) {
      any finding in findings { finding.area_id == area_id and finding.surprise > 0 }
    }
  }

  prove survey.has_no_id_twice()
  prove every area_id in survey.setup.area_ids {
    if facts.is_published(db, id, area_id) {
      every position in 0..survey.question_count_in(area_id) {
        any finding in findings {
          finding.area_id == area_id and facts.has_figures(db, id, finding, position)
        }
      }
    }
  } by {
    prove every position in 0..survey.question_count_in(area_id) {
      any finding in findings {
        finding.area_id == area_id and facts.has_figures(db, id, finding, position)
      }
    } by {
      has_finding_at(db, user, id, survey, findings, area_id, position)
    }
  }
}

// No two questions share an id, so the finding that has a question's id has its figures.
proof fn has_finding_at(
  db: State,
  user: User,
  id: Str,
  survey: Survey,
  findings: [Finding],
  area_id: Str,
  position: Int,
) {
  require survey.has_no_id_twice(), 0 <= position < survey.question_count_in(area_id)
  require covers(findings, survey, area_id),
    every finding in findings { is_true(db, user, id, survey, finding) }

  claim any finding in findings {
    finding.area_id == area_id and facts.has_figures(db, id, finding, position)
  }

  questions = survey.questions_in(area_id)
  prove questions.all_distinct(it => it.id) and questions.size == survey.question_count_in(area_id)
  found = findings.first_where(
    it => it.area_id == area_id and it.question_id == questions[position].id
  ) else never
  prove is_true(db, user, id, survey, found)
  prove facts.has_figures(db, id, found, position)
}

// With valid rows, an area never lacks a figure or a prediction that its findings need. Nothing
// calls this. Its proof looks inside the functions that are marked `inline`.
pub fn area_always_opens(
  db: State,
  user: User,
  id: Str,
  survey: Survey,
  past: [Earlier],
  area_id: Str,
) -> List<Finding> {
  proved require facts.is_valid(db) and db.surveys.row(id) == survey
  proved require last_time.is_past_of(db, id, past)

  // These take trillions of replies, billions of rows, or a damaged store.
  claim never panics except [
    ranking.percentage,
    store.panic_too_many_rows,
    store.panic_key_has_wrong_type,
  ]

  // Only an area of the survey has a tally, and those areas all exist.
  prove if db.tallies.row((id, area_id)) is not none {
    survey.setup.area_ids.has(area_id) and db.areas.row(area_id) is not none
  }

  findings_in(db, user, id, survey, past, area_id)
}
