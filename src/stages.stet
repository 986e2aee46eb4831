// How a safety officer moves a survey on.
import calls { Edit, Seen }
import time
import server/backend { Tx, User }
import ../share/mine_time
import ./access
import ./account
import ./areas
import ./drafts { Plan }
import ./replies
import ./state { State }
import ./survey { Stage, Survey }
import ./surveys { Summary }
import ./waits

// Which engineers have taken part in one area, and how many miners. It has nothing of what they
// said. `replies` is none until there are enough.
pub data AreaProgress {
  key id: Text,
  name: Text,
  crew_size: Int,
  predicted_by: List<Text>,
  replies: Int?,
}

pub data Progress {
  min_replies: Int,
  areas: List<AreaProgress>,
  questions: List<survey.Question>,
  waiting_miners: Int,
}

pub fn progress(db: State, id: Str, survey: Survey) -> Progress {
  listed = areas.describe_in_order(db, survey.setup.area_ids).map(area => AreaProgress {
    id: area.id,
    name: area.name,
    crew_size: area.crew_size,
    predicted_by: db.predictions.all()
      .under((id, area.id))
      .keys()
      .map(key => account.name_of(db, key.2)),
    replies: replies.count_if_enough(db, id, survey, area.id),
  })

  Progress {
    min_replies: survey.setup.min_replies,
    areas: listed,
    questions: survey.questions,
    waiting_miners: waits.count_in(db, survey.setup.area_ids),
  }
}

export mutation ask_engineers(user: User, edit db: State, id: Text, seen: Seen<Plan>) {
  draft = access.draft_to_edit(db, user, id)
  seen.check_unchanged(drafts.plan_of(draft))
  if drafts.problem(db, draft) is some(problem) { fail calls.invalid(problem) }
  db.surveys.put(id, Survey { ..draft, stage: :predicting })
}

// This locks the predictions.
export mutation ask_crews(user: User, edit db: State, edit tx: Tx, id: Text, last_day: time.Date) {
  survey = access.survey_to(db, user, id, :run_surveys)
  if survey.stage is :draft { fail calls.invalid("Ask the engineers first.") }
  if survey.stage is not :predicting { fail calls.invalid("The crews have already been asked.") }
  for area_id in survey.setup.area_ids {
    if db.predictions.count_under((id, area_id)) == 0 {
      fail calls.invalid("No engineer has predicted {areas.name_of(db, area_id)} yet.")
    }
  }

  check_within_a_year(last_day, tx.now, "last_day")
  db.surveys.put(id, Survey { ..survey, stage: :answering(last_day) })
}

export mutation set_last_day(
  user: User,
  edit db: State,
  edit tx: Tx,
  id: Text,
  change: Edit<time.Date>,
) -> time.Date {
  survey = access.survey_to(db, user, id, :run_surveys)
  :answering(saved_day) =
    stage_at(survey, tx.now) else fail calls.invalid("The crews aren't being asked now.")
  last_day = change.over(saved_day)
  check_within_a_year(last_day, tx.now, "last_day")
  db.surveys.put(id, Survey { ..survey, stage: :answering(last_day) })
  last_day
}

// `seen` has the last day, so this can't undo another officer's extension unread.
export mutation close(user: User, edit db: State, edit tx: Tx, seen: Seen<Summary>) {
  id = seen.value.id
  survey = access.survey_to(db, user, id, :run_surveys)
  if survey.stage is :closed(_) { return }
  if survey.stage is not :answering(_) { fail calls.invalid("The crews haven't been asked yet.") }
  seen.check_unchanged(surveys.summarize(id, survey))
  day = if stage_at(survey, tx.now) is :closed(last_day) {
    last_day
  } else {
    mine_time.date_at(tx.now)
  }

  db.surveys.put(id, Survey { ..survey, stage: :closed(day) })
}

// This runs by itself when a survey's last day has ended.
pub fn close_when_due(edit db: State, edit tx: Tx, id: Str) {
  claim if (old db).surveys.row(id)?.stage is some(:answering(last_day)) {
    (db.surveys.row(id)?.stage == Stage.closed(last_day)) == (tx.now >= mine_time.end_of(last_day))
  }

  survey = db.surveys.get(id) else return
  stage = stage_at(survey, tx.now)
  if stage != survey.stage { db.surveys.put(id, Survey { ..survey, stage }) }
}

// A survey is closed once its last day has ended, even if `close_when_due` hasn't run yet.
fn stage_at(survey: Survey, now: Moment) -> Stage {
  if survey.stage is :answering(last_day) and now >= mine_time.end_of(last_day) {
    :closed(last_day)
  } else {
    survey.stage
  }
}

// The upper limit catches a mistyped year.
pub fn check_within_a_year(day: time.Date, now: Moment, field: Str) {
  days_left = time.days_between(mine_time.date_at(now), day)
  if days_left < 0 { fail calls.invalid("That day has already passed.", field: field) }
  if days_left > 365 { fail calls.invalid("Choose a day within a year.", field: field) }
}

export mutation delete(user: User, edit db: State, seen: Seen<Summary>) {
  id = seen.value.id
  survey = access.survey_to(db, user, id, :run_surveys)
  if survey.stage is not :draft | :predicting {
    fail calls.invalid("The crews have been asked, so this survey can't be deleted.")
  }

  seen.check_unchanged(surveys.summarize(id, survey))
  _ = db.predictions.remove_range(:under(id))
  db.surveys.remove(id)
}
