// The tests behind `State.invariants`. Each says whether one row is as `facts.is_valid` requires.
import server/private_rows { Private }
import ./facts
import ./state { State }
import ./survey { Prediction, Survey }
import ./tally { Tally }

// This reads every row, so it's only for a start.
pub fn all_rows_are_valid(db: State) -> Bool {
  claim if result { facts.is_valid(db) }

  db.surveys.all()
      .to_list()
      .all(((id, survey)) => is_complete(db, survey) and is_predicted(db, id, survey))
    and db.predictions.all().to_list().all(((key, stored)) => prediction_fits(db, key, stored))
    and db.tallies.all().to_list().all(((key, stored)) => tally_fits(db, key, stored))
}

pub fn is_complete(db: State, survey: Survey) -> Bool {
  survey.has_no_id_twice() and survey.setup.area_ids.all(area_id => {
    db.areas.has(area_id) and (survey.stage is :draft or survey.question_count_in(area_id) > 0)
  })
}

pub fn is_predicted(db: State, id: Str, survey: Survey) -> Bool {
  claim result
    == (survey.stage is :draft | :predicting or facts.are_predicted(db, id, survey.setup.area_ids))

  survey.stage is :draft | :predicting
    or survey.setup.area_ids.all(area_id => db.predictions.count_under((id, area_id)) > 0)
}

pub fn prediction_fits(db: State, key: (Text, Text, Text), stored: Private<Prediction>) -> Bool {
  (id, area_id, engineer_id) = key
  survey = db.surveys.get(id) else return false
  prediction = stored.read(private_rows.read_as(engineer_id)) else return false
  survey.stage is not :draft and has_figure_for_each(survey, area_id, prediction.percents.size)
}

pub fn tally_fits(db: State, key: (Text, Text), stored: Private<Tally>) -> Bool {
  (id, area_id) = key
  survey = db.surveys.get(id) else return false
  tally = stored.read(private_rows.read_as(area_id)) else return false
  survey.stage is :answering(_) | :closed(_)
    and has_figure_for_each(survey, area_id, tally.yes_counts.size)
}

fn has_figure_for_each(survey: Survey, area_id: Str, figure_count: Int) -> Bool {
  survey.setup.area_ids.has(area_id) and figure_count == survey.question_count_in(area_id)
}
