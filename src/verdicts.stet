// The crews' verdicts on the fixes that are done.
import time
import ../share/mine_time
import ./facts
import ./fix { Assignment, Entry, Fix }
import ./fixes
import ./reading { Reading }
import ./readings
import ./stages
import ./state { State }

const days_to_try_again = 14

// `day` is the survey's closing day, and `asking` is its number in `State.askings`.
data Verdict { reading: Reading, day: time.Date, asking: Int }

// Judges every done fix that one of these surveys can. They've all just closed.
pub fn judge_fixes(edit db: State, now: Moment, survey_ids: [Text]) {
  claim identical(db, State { ..old db, fixes: db.fixes, fix_history: db.fix_history })
  claim every id: Text {
    is_untouched(old db, db, id) or is_judged(old db, db, id, survey_ids)
  }

  claim every key: (Text, Int) { is_kept_or_new(old db, db, key) }

  // No crew's verdict is lost, or replaced by a later one.
  claim if facts.is_valid(old db) {
    every id: Text {
      every survey_id in survey_ids { facts.keeps_verdict(old db, db, id, survey_id) }
    }
  }

  ids = db.fixes.keys_in(:all)
  for done, id in ids {
    invariant identical(db, State { ..old db, fixes: db.fixes, fix_history: db.fix_history })
    invariant every other: Text {
      is_untouched(old db, db, other)
        or (ids[..done].has(other) and is_judged(old db, db, other, survey_ids))
    }

    invariant every key: (Text, Int) { is_kept_or_new(old db, db, key) }
    invariant if facts.is_valid(old db) {
      every other in ids[..done] {
        every survey_id in survey_ids { facts.keeps_verdict(old db, db, other, survey_id) }
      }
    }

    fix = db.fixes.get(id) else never
    verdict = first_verdict(db, fix, survey_ids) else continue
    apply(edit db, now, id, fix, verdict)
  }
}

// Whether a survey that may judge this fix has ended, and is yet to be closed.
pub fn may_be_owed(db: State, now: Moment, fix: Fix) -> Bool {
  stages.ended_ids(db, now).any(id => {
    asking_since_done(db, id, fix) is not none
      and db.surveys.get(id) is some(survey)
      and survey.setup.area_ids.has(fix.terms.area_id)
  })
}

fn first_verdict(db: State, fix: Fix, survey_ids: [Text]) -> Verdict? {
  claim if result is some(first) {
    survey_ids.has(first.reading.survey_id) and is_true(db, fix, first)
  }

  claim if facts.is_valid(db) {
    every id in survey_ids {
      if facts.can_judge(db, id, fix) {
        result is some(first) and facts.judges_first(db, first.reading.survey_id, id)
      }
    }
  }

  verdicts = survey_ids.filter_map(id => verdict_of(db, id, fix))
  copy try verdicts.min_by(it => (it.day, it.asking))
}

fn verdict_of(db: State, survey_id: Str, fix: Fix) -> Verdict? {
  claim if result is some(found) {
    found.reading.survey_id == survey_id and is_true(db, fix, found)
  }

  claim if facts.is_valid(db) and facts.can_judge(db, survey_id, fix) { result is not none }

  asking = try asking_since_done(db, survey_id, fix)
  survey = try db.surveys.get(survey_id)
  :closed(day) = survey.stage else return none
  reading = try readings.find(db, survey_id, survey, fix.terms.area_id, fix.terms.question)
  Verdict { reading, day, asking }
}

// Returns the survey's number, if the fix is done and the crews were asked after it last was.
fn asking_since_done(db: State, survey_id: Str, fix: Fix) -> Int? {
  :done(askings_before) = fix.status else return none
  asking = try db.askings.get(survey_id)
  if asking > askings_before { asking } else { none }
}

fn apply(edit db: State, now: Moment, id: Str, fix: Fix, verdict: Verdict) {
  var judged = copy fix, due_again: time.Date? = none
  if verdict.reading.reported <= 10 * fix.terms.target {
    judged.status = :worked
  } else {
    due = verdict.day.plus_days(days_to_try_again) else panic("it's not the year 9999")
    judged.status = :open(true)
    judged.assignment.due = due
    due_again = due
  }

  // A survey that ran to its end closed at midnight, however late this is.
  at = min(now, mine_time.end_of(verdict.day))
  fixes.record(edit db, id, judged, Entry { at, event: :judged(verdict.reading, due_again) })
}

// ## What the claims above say

spec fn is_true(db: State, fix: Fix, verdict: Verdict) -> Bool {
  id = verdict.reading.survey_id
  facts.is_asked_since_done(db, id, fix)
    and facts.is_first_reading(db, fix.terms.area_id, fix.terms.question, verdict.reading)
    and db.surveys.row(id)?.stage == some(:closed(verdict.day))
    and db.askings.row(id) == verdict.asking
}

spec fn is_untouched(before: State, after: State, id: Str) -> Bool {
  identical(after.fixes.row(id), before.fixes.row(id))
}

// The fix has one more entry, which is the verdict of one of these surveys.
spec fn is_judged(before: State, after: State, id: Str, survey_ids: [Text]) -> Bool {
  before.fixes.row(id) is some(was)
    and after.fixes.row(id) is some(now)
    and now.terms == was.terms
    and now.revision == was.revision + 1
    and before.fix_history.row((id, now.revision)) is none
    and after.fix_history.row((id, now.revision)) is some(entry)
    and entry.at == now.changed_at
    and entry.event is :judged(reading, due_again)
    and survey_ids.has(reading.survey_id)
    and facts.is_asked_since_done(before, reading.survey_id, was)
    and facts.is_first_reading(before, was.terms.area_id, was.terms.question, reading)
    and before.surveys.row(reading.survey_id)?.stage is some(:closed(day))
    and if reading.reported <= 10 * was.terms.target {
      due_again is none and now.status is :worked and now.assignment == was.assignment
    } else {
      due_again is some(due)
        and day.plus_days(14) == due
        and now.status is :open(true)
        and now.assignment == Assignment { ..was.assignment, due }
    }
}

spec fn is_kept_or_new(before: State, after: State, key: (Text, Int)) -> Bool {
  identical(after.fix_history.row(key), before.fix_history.row(key))
    or (not is_untouched(before, after, key.0) and after.fixes.row(key.0)?.revision == key.1)
}
