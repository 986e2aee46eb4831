// The crews' verdicts on the fixes that are done.
import time
import ../share/mine_time
import ./fix { Entry, Fix, Reading }
import ./fixes
import ./readings
import ./stages
import ./state { State }

const days_to_try_again = 14

// `day` is the survey's closing day, and `asking` is its number in `State.askings`.
data Verdict { reading: Reading, day: time.Date, asking: Int }

// Judges every done fix that one of these surveys can. They've all just closed.
pub fn judge_fixes(edit db: State, now: Moment, survey_ids: [Text]) {
  for id in db.fixes.keys_in(:all) {
    fix = db.fixes.get(id) else never
    verdict = first_verdict(db, fix, survey_ids) else continue
    apply(edit db, now, id, fix, verdict)
  }
}

// Whether a survey that may judge this fix has ended, and is yet to be closed.
pub fn may_be_owed(db: State, now: Moment, fix: Fix) -> Bool {
  stages.ended_ids(db, now).any(id => {
    asking_since_done(db, id, fix) is not none
      and db.surveys.get(id) is some(survey)
      and survey.setup.area_ids.has(fix.terms.area_id)
  })
}

fn first_verdict(db: State, fix: Fix, survey_ids: [Text]) -> Verdict? {
  verdicts = survey_ids.filter_map(id => verdict_of(db, id, fix))
  copy try verdicts.min_by(it => (it.day, it.asking))
}

fn verdict_of(db: State, survey_id: Str, fix: Fix) -> Verdict? {
  asking = try asking_since_done(db, survey_id, fix)
  survey = try db.surveys.get(survey_id)
  :closed(day) = survey.stage else return none
  reading = try readings.find(db, survey_id, survey, fix.terms.area_id, fix.terms.question)
  Verdict { reading, day, asking }
}

// Returns the survey's number, if the fix is done and the crews were asked after it last was.
fn asking_since_done(db: State, survey_id: Str, fix: Fix) -> Int? {
  :done(askings_before) = fix.status else return none
  asking = try db.askings.get(survey_id)
  if asking > askings_before { asking } else { none }
}

fn apply(edit db: State, now: Moment, id: Str, fix: Fix, verdict: Verdict) {
  var judged = copy fix, due_again: time.Date? = none
  if verdict.reading.reported <= 10 * fix.terms.target {
    judged.status = :worked
  } else {
    due = verdict.day.plus_days(days_to_try_again) else panic("it's not the year 9999")
    judged.status = :open(true)
    judged.assignment.due = due
    due_again = due
  }

  // A survey that ran to its end closed at midnight, however late this is.
  at = min(now, mine_time.end_of(verdict.day))
  fixes.record(edit db, id, judged, Entry { at, event: :judged(verdict.reading, due_again) })
}
