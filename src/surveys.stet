// The list of surveys, and each one's screen.
import server/backend { User }
import ./access
import ./drafts { Editor }
import ./predictions { Sheet }
import ./replies { Turn }
import ./results { Results }
import ./stages { Progress }
import ./state { State }
import ./survey { Stage, Survey }

pub data Summary { key id: Text, title: Text, stage: Stage, question_count: Int, area_count: Int }

// What a survey's screen has for this person, at this stage.
pub type Body =
  | editor(Editor)
  | progress(Progress)
  | sheets(List<Sheet>)
  | turn(Turn)
  | results(Results)

pub data SurveyPage { summary: Summary, body: Body }

// What the list says that there is for this person to do.
pub type Prompt = write | follow | predict(areas_left: Int) | wait | answer | answered | read

pub data Listed { summary: Summary, prompt: Prompt }

export query list(user: User, db: State) -> List<Listed> {
  access.surveys(db, user).map(((id, survey)) => Listed {
    summary: summarize(id, survey),
    prompt: prompt(db, user, id, survey),
  })
}

fn prompt(db: State, user: User, id: Str, survey: Survey) -> Prompt {
  // This saves working out every past survey's results.
  if survey.stage is :closed(_) { return :read }

  match body(db, user, id, survey) {
    :editor(_) => :write
    :progress(_) => :follow
    :sheets(sheets) if survey.stage is :predicting => :predict(sheets.count(it => not it.is_saved))
    :turn(:asked(_)) => :answer
    :turn(:answered) => :answered
    else => :wait
  }
}

export query one(user: User, db: State, id: Text) -> SurveyPage {
  // A closed survey opens for anyone, and no other has any results. `results.of` claims what they
  // are.
  claim if db.surveys.row(id) is some(saved) and saved.stage is :closed(_) {
    succeeds and result.body is :results(shown) and shown == results.of(db, user, id, saved)
  } else {
    fails or result.body is not :results(_)
  }

  // Answers and figures are saved by their position, so each form has just its area's questions, in
  // order.
  claim if succeeds and db.surveys.row(id) is some(saved) {
    match result.body {
      :turn(:asked(ballot)) => replies.is_ballot_for(db, user, saved, ballot)
      :sheets(sheets) => every sheet in sheets { predictions.is_sheet_for(saved, sheet) }
      else => true
    }
  }

  survey = access.survey(db, user, id)
  SurveyPage { summary: summarize(id, survey), body: body(db, user, id, survey) }
}

fn body(db: State, user: User, id: Str, survey: Survey) -> Body {
  match survey.stage {
    :draft => :editor(drafts.editor(db, survey))
    :closed(_) => :results(results.of(db, user, id, survey))
    _ if access.allows(user.role, :run_surveys) => :progress(stages.progress(db, id, survey))
    _ if access.allows(user.role, :predict) => :sheets(predictions.sheets(db, user, id, survey))
    else => :turn(replies.turn(db, user, id, survey))
  }
}

pub fn summarize(id: Str, survey: Survey) -> Summary {
  Summary {
    id,
    title: survey.setup.title,
    stage: survey.stage,
    question_count: survey.questions.size,
    area_count: survey.setup.area_ids.size,
  }
}
