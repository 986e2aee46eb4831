// What the engineers expect the crews to say.
import calls { Edit }
import server/backend { User }
import server/private_rows { Private }
import ./access
import ./areas
import ./facts
import ./state { State }
import ./survey { Percent, Prediction, Question, Survey }

// `percent` is none until the engineer has given one.
pub data Guess { key question_id: Text, percent: Percent? }

// An engineer's form for one area. It has a guess for each question, in the same order.
pub data Sheet {
  key area_id: Text,
  area: Text,
  crew_size: Int,
  questions: List<Question>,
  guesses: List<Guess>,
  is_saved: Bool,
}

pub spec fn is_sheet_for(survey: Survey, sheet: Sheet) -> Bool {
  sheet.questions == survey.questions_in(sheet.area_id)
    and sheet.guesses.size == sheet.questions.size
    and every i, question in sheet.questions { sheet.guesses[i].question_id == question.id }
}

pub fn sheets(db: State, user: User, id: Str, survey: Survey) -> List<Sheet> {
  areas.describe_in_order(db, survey.setup.area_ids).map(area => {
    questions = survey.questions_in(area.id)
    saved = access.own_prediction(db, user, id, area.id)
    Sheet {
      area_id: area.id,
      area: area.name,
      crew_size: area.crew_size,
      guesses: guesses_for(questions, saved),
      questions,
      is_saved: saved is not none,
    }
  })
}

fn guesses_for(questions: [Question], saved: Prediction?) -> List<Guess> {
  var guesses = List<Guess>()
  for i, question in questions {
    guesses.push(Guess { question_id: question.id, percent: saved.map(it => it.percents[i]) })
  }

  guesses
}

export mutation save(
  user: User,
  edit db: State,
  id: Text,
  area_id: Text,
  change: Edit<List<Guess>>,
) -> List<Guess> {
  // Each figure is saved as it was sent, against the question that it was given for.
  claim every seen: List<Guess> {
    every typed: List<Guess> {
      if succeeds and identical(change, Edit.of(seen, typed)) { result == typed }
    }
  }

  claim if succeeds {
    db.predictions.differs_only_at(old db.predictions, (id, area_id, user.id))
      and db.surveys.row(id) is some(saved)
      and facts.prediction(db, id, area_id, user.id) is some(kept)
      and kept.percents.size == saved.questions_in(area_id).size
      and result.size == kept.percents.size
      and every i, question in saved.questions_in(area_id) {
        result[i].question_id == question.id and result[i].percent == kept.percents[i]
      }
  }

  survey = access.survey_to(db, user, id, :predict)
  if survey.stage is not :predicting {
    fail calls.invalid(
      "Predictions are locked, since the crews have been asked. These weren't saved."
    )
  }

  if not survey.setup.area_ids.has(area_id) {
    fail calls.not_found("That area isn't in this survey.")
  }

  questions = survey.questions_in(area_id)
  guesses = change.over(guesses_for(questions, access.own_prediction(db, user, id, area_id)))
  percents = guesses.filter_map(guess => guess.percent)
  is_for_these = guesses.map(it => copy it.question_id) == questions.map(it => copy it.id)
  if not is_for_these or percents.size != questions.size {
    fail calls.invalid("Give a percentage for every question.")
  }

  db.predictions.put((id, area_id, user.id), Private(user.id, Prediction { percents }))
  guesses
}
