// What the saved rows say, in the words that the claims use. None of this is built into the server,
// so it can look inside private rows. Never have the code share a function with it, unless that
// function has a claim of its own, or one slip would change both. `text_key.of` has only tests.
import server/private_rows
import ../share/text_key
import ./fix { Fix }
import ./ranking { Finding }
import ./reading { LastTime, Reading }
import ./state { State }
import ./survey { Percent, Prediction }
import ./tally { Tally }

// ## Miners

// The miner is waiting, and this officer is one of those whose changes need confirming.
pub spec fn waits_after(db: State, miner_id: Str, officer_id: Str) -> Bool {
  db.waits.row(miner_id) is some(wait)
    and any change in wait.changes { change.officer_id == officer_id }
}

// ## Predictions

pub spec fn prediction(db: State, id: Str, area_id: Str, engineer_id: Str) -> Prediction? {
  stored = try db.predictions.row((id, area_id, engineer_id))
  try stored.read(private_rows.read_as(stored.owner))
}

// What each engineer who predicted this area gave for the question at `position` among the area's.
pub spec fn percents(db: State, id: Str, area_id: Str, position: Int) -> [Percent] {
  db.predictions.keys_in(:under((id, area_id))).map(key => percent(db, key, position))
}

pub spec fn percent(db: State, key: (Text, Text, Text), position: Int) -> Percent {
  prediction(db, key.0, key.1, key.2)?.percents.get(position) else 0
}

// ## Replies

pub spec fn tally(db: State, id: Str, area_id: Str) -> Tally? {
  stored = try db.tallies.row((id, area_id))
  try stored.read(private_rows.read_as(stored.owner))
}

pub spec fn replies(db: State, id: Str, area_id: Str) -> Int {
  tally(db, id, area_id)?.replies else 0
}

// `position` is the question's, among those of this area.
pub spec fn yeses(db: State, id: Str, area_id: Str, position: Int) -> Int {
  counted = tally(db, id, area_id) else return 0
  if 0 <= position < counted.yes_counts.size { counted.yes_counts[position] } else { 0 }
}

// The area has one more reply, and one more yes for just those questions that got one. No other
// area's totals have changed, in this survey or another.
pub spec fn adds_reply(
  before: State,
  after: State,
  id: Str,
  area_id: Str,
  answers: [Bool],
) -> Bool {
  after.tallies.differs_only_at(before.tallies, (id, area_id))
    and tally(after, id, area_id)?.yes_counts.size == answers.size
    and replies(after, id, area_id) == replies(before, id, area_id) + 1
    and every i, is_yes in answers {
      yeses(after, id, area_id, i) == yeses(before, id, area_id, i) + (if is_yes { 1 } else { 0 })
    }
}

// ## Results

pub spec fn is_published(db: State, id: Str, area_id: Str) -> Bool {
  db.surveys.row(id) is some(survey)
    and survey.stage is :closed(_)
    and replies(db, id, area_id) >= survey.setup.min_replies
}

// The crew reported more trouble than the engineers expected, for at least one question.
pub spec fn needs_visit(db: State, id: Str, area_id: Str) -> Bool {
  is_published(db, id, area_id)
    and db.surveys.row(id) is some(survey)
    and any position in 0..survey.question_count_in(area_id) {
      ranking.median_of(percents(db, id, area_id, position)) is some(predicted)
        and ranking.percentage_of(yeses(db, id, area_id, position), replies(db, id, area_id))
          > predicted
    }
}

// The finding has that area's own figures for the question at `position` among its questions.
pub spec fn has_figures(db: State, id: Str, finding: Finding, position: Int) -> Bool {
  finding.replies == replies(db, id, finding.area_id)
    and finding.yes_count == yeses(db, id, finding.area_id, position)
    and finding.reported == ranking.percentage_of(finding.yes_count, finding.replies)
    and ranking.median_of(percents(db, id, finding.area_id, position)) == finding.predicted
    and finding.engineer_count == db.predictions.count_in(:under((id, finding.area_id)))
}

// ## Fixes

// The survey has this area in its results, and asked it this question or a repeat of it.
pub spec fn has_finding(db: State, id: Str, area_id: Str, question: Str) -> Bool {
  is_published(db, id, area_id)
    and db.surveys.row(id) is some(survey)
    and any asked in survey.questions_in(area_id) {
      text_key.of(asked.wording.text) == text_key.of(question)
    }
}

// The reading has that finding's own figures.
pub spec fn is_reading(db: State, area_id: Str, question: Str, reading: Reading) -> Bool {
  is_published(db, reading.survey_id, area_id)
    and db.surveys.row(reading.survey_id) is some(survey)
    and reading.replies == replies(db, reading.survey_id, area_id)
    and reading.reported == ranking.percentage_of(reading.yes_count, reading.replies)
    and any position, asked in survey.questions_in(area_id) {
      asked.id == reading.question_id
        and text_key.of(asked.wording.text) == text_key.of(question)
        and reading.yes_count == yeses(db, reading.survey_id, area_id, position)
    }
}

// If the survey asked the area that question more than once, the reading is also of the first.
pub spec fn is_first_reading(db: State, area_id: Str, question: Str, reading: Reading) -> Bool {
  is_reading(db, area_id, question, reading)
    and db.surveys.row(reading.survey_id) is some(survey)
    and survey.questions_in(area_id)
        .first_where(it => text_key.of(it.wording.text) == text_key.of(question))?.id
      == reading.question_id
}

// The fix is done, and the survey asked its crews after it last was.
pub spec fn is_asked_since_done(db: State, id: Str, fix: Fix) -> Bool {
  fix.status is :done(askings_before)
    and db.askings.row(id) is some(asking)
    and asking > askings_before
}

pub spec fn can_judge(db: State, id: Str, fix: Fix) -> Bool {
  is_asked_since_done(db, id, fix) and has_finding(db, id, fix.terms.area_id, fix.terms.question)
}

// The first survey closed on an earlier day, or on the same day and asked its crews no later.
pub spec fn judges_first(db: State, id: Str, other_id: Str) -> Bool {
  db.surveys.row(id)?.stage is some(:closed(day))
    and db.surveys.row(other_id)?.stage is some(:closed(other_day))
    and db.askings.row(id) is some(asking)
    and db.askings.row(other_id) is some(other_asking)
    and (day < other_day or (day == other_day and asking <= other_asking))
}

// If the survey can judge the fix as it was, then its next entry is the verdict of that survey or
// of one that judges first.
pub spec fn keeps_verdict(before: State, after: State, fix_id: Str, id: Str) -> Bool {
  if before.fixes.row(fix_id) is some(was) and can_judge(after, id, was) {
    after.fixes.row(fix_id) is some(now)
      and now.revision == was.revision + 1
      and after.fix_history.row((fix_id, now.revision))?.event is some(:judged(reading, _))
      and judges_first(after, reading.survey_id, id)
  }
}

// ## Last time

// Both surveys have closed, and the first asked its crews before the other. Those with no number
// come first, by closing day.
pub spec fn asked_before(db: State, id: Str, other_id: Str) -> Bool {
  db.surveys.row(id)?.stage is some(:closed(day))
    and db.surveys.row(other_id)?.stage is some(:closed(other_day))
    and match (db.askings.row(id), db.askings.row(other_id)) {
      (some(asking), some(other_asking)) => asking < other_asking
      (some(_), none) => false
      (none, some(_)) => true
      (none, none) => day < other_day
    }
}

// Of the surveys that asked before `id` and have this area's figure for the question in their
// results, `shown` is from the latest. It's none just if there's no such survey.
pub spec fn is_last_time(
  db: State,
  id: Str,
  area_id: Str,
  question: Str,
  reported: Int,
  shown: LastTime?,
) -> Bool {
  opaque
  (if shown is some(last) {
    asked_before(db, last.said.reading.survey_id, id)
      and is_first_reading(db, area_id, question, last.said.reading)
      and db.surveys.row(last.said.reading.survey_id)?.setup.title == last.said.title
      and last.change == reported - last.said.reading.reported
  })
    and every other_id: Text {
      if asked_before(db, other_id, id) and has_finding(db, other_id, area_id, question) {
        shown is some(last) and not asked_before(db, last.said.reading.survey_id, other_id)
      }
    }
}

// ## What the results rely on

// `State.invariants` proves this of the rows that a server starts with, and after every change.
pub spec fn is_valid(db: State) -> Bool {
  opaque
  surveys_are_complete(db)
    and asked_areas_are_predicted(db)
    and predictions_fit(db)
    and tallies_fit(db)
}

pub proof fn new_state_is_valid() { claim is_valid(State {}) }

pub spec fn surveys_are_complete(db: State) -> Bool {
  every id: Text {
    if db.surveys.row(id) is some(survey) {
      survey.has_no_id_twice() and every area_id in survey.setup.area_ids {
        db.areas.row(area_id) is not none
          and (survey.stage is :draft or survey.question_count_in(area_id) > 0)
      }
    }
  }
}

pub spec fn asked_areas_are_predicted(db: State) -> Bool {
  every id: Text {
    if db.surveys.row(id) is some(survey) and survey.stage is :answering(_) | :closed(_) {
      are_predicted(db, id, survey.setup.area_ids)
    }
  }
}

pub spec fn are_predicted(db: State, id: Str, area_ids: [Text]) -> Bool {
  opaque
  every area_id in area_ids { db.predictions.count_in(:under((id, area_id))) > 0 }
}

pub spec fn predictions_fit(db: State) -> Bool {
  every key: (Text, Text, Text) {
    if db.predictions.row(key) is some(stored) {
      db.surveys.row(key.0) is some(survey)
        and survey.stage is not :draft
        and survey.setup.area_ids.has(key.1)
        and stored.owner == key.2
        and prediction(db, key.0, key.1, key.2)?.percents.size == survey.question_count_in(key.1)
    }
  }
}

pub spec fn tallies_fit(db: State) -> Bool {
  every key: (Text, Text) {
    if db.tallies.row(key) is some(stored) {
      db.surveys.row(key.0) is some(survey)
        and survey.stage is :answering(_) | :closed(_)
        and survey.setup.area_ids.has(key.1)
        and stored.owner == key.1
        and tally(db, key.0, key.1)?.yes_counts.size == survey.question_count_in(key.1)
    }
  }
}
