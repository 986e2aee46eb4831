// The tests behind `State.rules`. Each says whether a change from `before` to `after` keeps one
// rule.
import server/saved_state { Tx }
import ./roles { Role }
import ./state { State }
import ./survey { Stage }

// These don't ask access.stet, or a mistake there would change the rules along with the code.
fn is_officer(tx: Tx) -> Bool { tx.role >= Role.officer.rank() }

pub fn only_officers_keep_roster(before: State, after: State, tx: Tx) -> Bool {
  is_officer(tx)
    or (after.names.all_changes(before.names, (_, _, _) => false)
      and after.areas.all_changes(before.areas, (_, _, _) => false)
      and after.postings.all_changes(before.postings, (_, _, _) => false))
}

pub fn areas_stay(before: State, after: State) -> Bool {
  after.areas.all_changes(before.areas, (_, _, area) => area is not none)
}

pub fn only_officers_run_surveys(before: State, after: State, tx: Tx) -> Bool {
  after.surveys.all_changes(before.surveys, (_, _, _) => is_officer(tx))
}

pub fn stages_go_in_order(before: State, after: State) -> Bool {
  after.surveys.all_changes(before.surveys, (_, was, now) => may_follow(was?.stage, now?.stage))
}

// A stage is none before the survey is added, and after it's deleted.
fn may_follow(earlier: Stage?, later: Stage?) -> Bool {
  match earlier {
    none => later is some(:draft)
    some(:draft) => later is none | some(:draft) | some(:predicting)
    some(:predicting) => later is none | some(:predicting) | some(:answering(_))
    some(:answering(_)) => later is some(:answering(_)) | some(:closed(_))
    some(:closed(_)) => later == earlier
  }
}

pub fn only_drafts_are_edited(before: State, after: State) -> Bool {
  after.surveys.all_changes(before.surveys, (_, old_survey, new_survey) => {
    (some(was), some(now)) = (old_survey, new_survey) else return true
    was.stage is :draft or (now.setup == was.setup and now.questions == was.questions)
  })
}

// A survey's predictions go with it when it's deleted, whoever made them.
pub fn predictions_are_own(before: State, after: State, tx: Tx) -> Bool {
  after.predictions.all_changes(before.predictions, ((survey_id, _, engineer_id), _, row) => {
    saved = row else return not after.surveys.has(survey_id)
    tx.role == Role.engineer.rank() and engineer_id == tx.user_id and saved.owner == tx.user_id
  })
}

pub fn predictions_lock(before: State, after: State) -> Bool {
  after.predictions.all_changes(before.predictions, ((survey_id, _, _), _, _) => {
    before.surveys.get(survey_id)?.stage is some(:draft) | some(:predicting)
  })
}
