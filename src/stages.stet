// How a safety officer moves a survey on.
import calls { Edit, Seen }
import time
import server/backend { Tx, User }
import ../share/mine_time
import ../share/text_key
import ./access
import ./account
import ./areas
import ./drafts { Plan }
import ./facts
import ./replies
import ./state { State }
import ./survey { Stage, Survey }
import ./surveys { Summary }
import ./verdicts
import ./waits

// Which engineers have taken part in one area, and how many miners. It has nothing of what they
// said. `replies` is none until there are enough.
pub data AreaProgress {
  key id: Text,
  name: Text,
  crew_size: Int,
  predicted_by: List<Text>,
  replies: Int?,
}

pub data Progress {
  min_replies: Int,
  areas: List<AreaProgress>,
  questions: List<survey.Question>,
  waiting_miners: Int,
}

pub fn progress(db: State, id: Str, survey: Survey) -> Progress {
  listed = areas.describe_in_order(db, survey.setup.area_ids).map(area => AreaProgress {
    id: area.id,
    name: area.name,
    crew_size: area.crew_size,
    predicted_by: db.predictions.all()
      .under((id, area.id))
      .keys()
      .map(key => account.name_of(db, key.2)),
    replies: replies.count_if_enough(db, id, survey, area.id),
  })

  Progress {
    min_replies: survey.setup.min_replies,
    areas: listed,
    questions: survey.questions,
    waiting_miners: waits.count_in(db, survey.setup.area_ids),
  }
}

export mutation ask_engineers(user: User, edit db: State, id: Text, seen: Seen<Plan>) {
  claim if succeeds {
    db.surveys.row(id) is some(sent)
      and sent.questions.all_distinct(it => text_key.of(it.wording.text))
  }

  draft = access.draft_to_edit(db, user, id)
  seen.check_unchanged(drafts.plan_of(draft))
  if drafts.problem(db, draft) is some(problem) { fail calls.invalid(problem) }
  db.surveys.put(id, Survey { ..draft, stage: :predicting })
}

// This locks the predictions.
export mutation ask_crews(user: User, edit db: State, edit tx: Tx, id: Text, last_day: time.Date) {
  survey = access.survey_to(db, user, id, :run_surveys)
  if survey.stage is :draft { fail calls.invalid("Ask the engineers first.") }
  if survey.stage is not :predicting { fail calls.invalid("The crews have already been asked.") }
  for area_id in survey.setup.area_ids {
    if db.predictions.count_under((id, area_id)) == 0 {
      fail calls.invalid("No engineer has predicted {areas.name_of(db, area_id)} yet.")
    }
  }

  check_within_a_year(last_day, tx.now, "last_day")
  db.surveys.put(id, Survey { ..survey, stage: :answering(last_day) })
  db.askings.insert(id, db.askings.size() + 1)
}

export mutation set_last_day(
  user: User,
  edit db: State,
  edit tx: Tx,
  id: Text,
  change: Edit<time.Date>,
) -> time.Date {
  survey = access.survey_to(db, user, id, :run_surveys)
  :answering(saved_day) =
    stage_at(survey, tx.now) else fail calls.invalid("The crews aren't being asked now.")
  last_day = change.over(saved_day)
  check_within_a_year(last_day, tx.now, "last_day")
  db.surveys.put(id, Survey { ..survey, stage: :answering(last_day) })
  last_day
}

// `seen` has the last day, so this can't undo another officer's extension unread.
export mutation close(user: User, edit db: State, edit tx: Tx, seen: Seen<Summary>) {
  claim if succeeds and facts.is_valid(old db) { gives_verdicts(old db, db, old tx.now) }

  id = seen.value.id
  survey = access.survey_to(db, user, id, :run_surveys)
  if survey.stage is :closed(_) { return }
  if survey.stage is not :answering(_) { fail calls.invalid("The crews haven't been asked yet.") }
  seen.check_unchanged(surveys.summarize(id, survey))
  var closed_ids = close_ended(edit db, tx.now)
  if stage_at(survey, tx.now) is :answering(_) {
    db.surveys.put(id, Survey { ..survey, stage: :closed(mine_time.date_at(tx.now)) })
    closed_ids.push(id)
  }

  prove if facts.is_valid(old db) { facts.is_valid(db) }
  verdicts.judge_fixes(edit db, tx.now, closed_ids)
}

// This runs by itself when a survey's last day has ended.
pub fn close_when_due(edit db: State, edit tx: Tx, id: Str) {
  claim if (old db).surveys.row(id)?.stage is some(:answering(last_day)) {
    (db.surveys.row(id)?.stage == Stage.closed(last_day)) == (tx.now >= mine_time.end_of(last_day))
  }

  claim if facts.is_valid(old db) { gives_verdicts(old db, db, old tx.now) }

  closed_ids = close_ended(edit db, tx.now)
  verdicts.judge_fixes(edit db, tx.now, closed_ids)
}

// Closes every survey whose last day has ended, and returns their ids. The job can run late or out
// of order, so if each closed alone, a later one might judge a fix first.
fn close_ended(edit db: State, now: Moment) -> List<Text> {
  claim identical(db, State { ..old db, surveys: db.surveys })
  claim every id: Text { result.has(id) == has_ended(old db, now, id) }
  claim closes_just(old db, db, result)
  claim if facts.is_valid(old db) { facts.is_valid(db) }

  ids = ended_ids(db, now)
  for done, id in ids {
    invariant closes_just(old db, db, ids[..done])

    survey = db.surveys.get(id) else never
    db.surveys.put(id, Survey { ..survey, stage: stage_at(survey, now) })
  }

  ids
}

// Returns the surveys whose last day has ended, and which haven't been closed yet.
pub fn ended_ids(db: State, now: Moment) -> List<Text> {
  claim result.all_distinct(id => id)
  claim every id: Text { result.has(id) == has_ended(db, now, id) }

  db.surveys.keys_in(:all)
    .filter(id => db.surveys.get(id) is some(survey) and stage_at(survey, now) != survey.stage)
}

pub spec fn has_ended(db: State, now: Moment, id: Str) -> Bool {
  db.surveys.row(id)?.stage is some(:answering(last_day)) and now >= mine_time.end_of(last_day)
}

// If a survey has just closed, so has any that had ended, and each fix that it can judge has its
// verdict or an earlier one.
spec fn gives_verdicts(before: State, after: State, now: Moment) -> Bool {
  every id: Text {
    if before.surveys.row(id)?.stage is some(:answering(_))
        and after.surveys.row(id)?.stage is some(:closed(_)) {
      (every other_id: Text { not has_ended(after, now, other_id) })
        and every fix_id: Text { facts.keeps_verdict(before, after, fix_id, id) }
    }
  }
}

// These surveys have closed as of their last days, and the rest are as they were.
spec fn closes_just(before: State, after: State, ids: [Text]) -> Bool {
  every id: Text {
    if ids.has(id) {
      before.surveys.row(id) is some(was)
        and was.stage is :answering(last_day)
        and identical(after.surveys.row(id), some(Survey { ..was, stage: :closed(last_day) }))
    } else {
      identical(after.surveys.row(id), before.surveys.row(id))
    }
  }
}

// A survey is closed once its last day has ended, even if `close_when_due` hasn't run yet.
fn stage_at(survey: Survey, now: Moment) -> Stage {
  if survey.stage is :answering(last_day) and now >= mine_time.end_of(last_day) {
    :closed(last_day)
  } else {
    survey.stage
  }
}

// The upper limit catches a mistyped year.
pub fn check_within_a_year(day: time.Date, now: Moment, field: Str) {
  days_left = time.days_between(mine_time.date_at(now), day)
  if days_left < 0 {
    fail calls.invalid("That day has already passed.", field: field)
  }

  if days_left > 365 {
    fail calls.invalid("Choose a day within a year.", field: field)
  }
}

export mutation delete(user: User, edit db: State, seen: Seen<Summary>) {
  id = seen.value.id
  survey = access.survey_to(db, user, id, :run_surveys)
  if survey.stage is not :draft | :predicting {
    fail calls.invalid("The crews have been asked, so this survey can't be deleted.")
  }

  seen.check_unchanged(surveys.summarize(id, survey))
  _ = db.predictions.remove_range(:under(id))
  db.surveys.remove(id)
}
