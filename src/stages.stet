// How a safety officer moves a survey on.
import calls { Seen }
import server/backend { User }
import ./access
import ./account
import ./areas
import ./drafts { Plan }
import ./state { State }
import ./survey { Survey }
import ./surveys { Summary }

// Who has taken part in one area. It has nothing of what they said.
pub data AreaProgress { key id: Text, name: Text, crew_size: Int, predicted_by: List<Text> }

pub data Progress { min_replies: Int, areas: List<AreaProgress>, questions: List<survey.Question> }

pub fn progress(db: State, id: Str, survey: Survey) -> Progress {
  listed = areas.describe_in_order(db, survey.setup.area_ids).map(area => AreaProgress {
    id: area.id,
    name: area.name,
    crew_size: area.crew_size,
    predicted_by: db.predictions.all()
      .under((id, area.id))
      .keys()
      .map(key => account.name_of(db, key.2)),
  })

  Progress { min_replies: survey.setup.min_replies, areas: listed, questions: survey.questions }
}

export mutation ask_engineers(user: User, edit db: State, id: Text, seen: Seen<Plan>) {
  draft = access.draft_to_edit(db, user, id)
  seen.check_unchanged(drafts.plan_of(draft))
  if drafts.problem(db, draft) is some(problem) { fail calls.invalid(problem) }
  db.surveys.put(id, Survey { ..draft, stage: :predicting })
}

export mutation delete(user: User, edit db: State, seen: Seen<Summary>) {
  id = seen.value.id
  survey = access.survey_to(db, user, id, :run_surveys)
  if survey.stage is not :draft | :predicting {
    fail calls.invalid("The crews have been asked, so this survey can't be deleted.")
  }

  seen.check_unchanged(surveys.summarize(id, survey))
  for key in db.predictions.all().under(id).keys() { db.predictions.remove(key) }
  db.surveys.remove(id)
}
