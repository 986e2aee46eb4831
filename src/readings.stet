// All that a fix, or a later survey's results, learn of a survey's replies.
import ../share/text_key
import ./access
import ./facts
import ./fix { Reading }
import ./ranking
import ./state { State }
import ./survey { Survey }

// Returns what the area's crew said to this question, or to one that repeats it, if that's in the
// survey's results.
pub fn find(db: State, id: Str, survey: Survey, area_id: Str, question: Str) -> Reading? {
  claim if db.surveys.row(id) == survey and result is some(found) {
    found.survey_id == id and facts.is_reading(db, area_id, question, found)
  }

  claim if db.surveys.row(id) == survey and facts.is_valid(db) {
    (result is not none) == facts.has_finding(db, id, area_id, question)
  }

  tally = try access.published_tally(db, id, area_id)
  (asked, key) = (survey.questions_in(area_id), text_key.of(question))
  position = try asked.find_where(it => text_key.of(it.wording.text) == key)
  Reading {
    survey_id: id,
    question_id: asked[position].id,
    yes_count: tally.yes_counts[position],
    replies: tally.replies,
    reported: ranking.percentage(tally.yes_counts[position], tally.replies),
  }
}
