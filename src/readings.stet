// All that a fix, or a later survey's results, learn of a survey's replies.
import ../share/text_key
import ./access
import ./facts
import ./ranking
import ./reading { Reading }
import ./state { State }
import ./survey { Question, Survey }

// Returns what the area's crew said to this question, or to one that repeats it, if that's in the
// survey's results. Of twins, the first counts (older_data.stet).
pub fn find(db: State, id: Str, survey: Survey, area_id: Str, question: Str) -> Reading? {
  claim if db.surveys.row(id) == survey and result is some(found) {
    found.survey_id == id and facts.is_first_reading(db, area_id, question, found)
  }

  claim if db.surveys.row(id) == survey and facts.is_valid(db) {
    (result is not none) == facts.has_finding(db, id, area_id, question)
  }

  key = text_key.of(question)
  first_where(db, id, survey, area_id, it => text_key.of(it.wording.text) == key)
}

// Returns the figures of just this finding, if it's in the survey's results.
pub fn of_finding(
  db: State,
  id: Str,
  survey: Survey,
  area_id: Str,
  question: Question,
) -> Reading? {
  claim if db.surveys.row(id) == survey and result is some(found) {
    found.survey_id == id
      and found.question_id == question.id
      and facts.is_reading(db, area_id, question.wording.text, found)
  }

  first_where(db, id, survey, area_id, it => it == question)
}

inline fn first_where(
  db: State,
  id: Str,
  survey: Survey,
  area_id: Str,
  is_wanted: fn(Question) -> Bool,
) -> Reading? {
  tally = try access.published_tally(db, id, area_id)
  asked = survey.questions_in(area_id)
  position = try asked.find_where(is_wanted)
  Reading {
    survey_id: id,
    question_id: asked[position].id,
    yes_count: tally.yes_counts[position],
    replies: tally.replies,
    reported: ranking.percentage(tally.yes_counts[position], tally.replies),
  }
}
