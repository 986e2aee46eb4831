// These tests break each rule in `State.rules` on purpose. The mutations never do, so nothing else
// would notice if a rule were weakened or removed.
import time
import ./survey { Percent, Question, Setup, Stage, Wording }

const last_day = time.Date { year: 2027, month: 3, day: 5 }
const stages: List<Stage> = [:draft, :predicting, :answering(last_day), :closed(last_day)]

fn survey_at(stage: Stage) -> Survey {
  questions: List<Question> = [
    Question { id: "hot", wording: Wording { topic: :heat, text: "Hot?" } },
  ]
  Survey { setup: Setup { title: "March", area_ids: ["north", "south"] }, questions, stage }
}

// Mo is a miner in the north area, and the survey "march" is at this stage.
fn mine(stage: Stage = :draft) -> State {
  var sample = State {}
  for id in ["north", "south"] { sample.areas.insert(id, Area { name: id }) }
  sample.postings.insert("mo", Posting { area_id: "north" })
  sample.surveys.insert("march", survey_at(stage))
  sample
}

table role_of(user_id: Str) -> Role {
  "olive"       => :officer
  "eve" or "ed" => :engineer
  else          => :miner
}

// Returns whether the rules let `user_id` make this edit.
fn is_allowed(before: State, user_id: Str, make_edit: fn(edit State)) -> Bool {
  var after = copy before
  var tx = saved_state.fake_tx(user_id, Moment.epoch(), role_of(user_id).rank())
  make_edit(edit after)
  saved_state.run_rules(before, after, edit tx)
  tx.broken_rule is none
}

test "only a safety officer changes names, work areas or who works where" {
  user = each("olive", "eve", "mo")
  is_officer = user == "olive"
  expect is_allowed(mine(), user, db => db.names.put("mo", "Mo")) == is_officer
  expect is_allowed(mine(), user, db => db.areas.put("east", Area { name: "East" })) == is_officer
  expect is_allowed(mine(), user, db => db.postings.put("mo", Posting { area_id: "south" }))
    == is_officer
}

test "a work area is never removed" {
  expect not is_allowed(mine(), "olive", db => db.areas.remove("south"))
}

test "only a safety officer writes or runs a survey" {
  user = each("olive", "eve", "mo")
  expect is_allowed(mine(), user, db => db.surveys.put("april", survey_at(:draft)))
    == (user == "olive")
  expect is_allowed(mine(), user, db => db.surveys.put("march", survey_at(:predicting)))
    == (user == "olive")
}

test "a survey goes through its stages in order, and stays once the crews have been asked" {
  (from, to) = (each(0..4), each(0..4))
  before = mine(stage: stages[from])
  expect is_allowed(before, "olive", db => db.surveys.put("march", survey_at(stages[to])))
    == (to == from or to == from + 1)
  expect is_allowed(before, "olive", db => db.surveys.put("april", survey_at(stages[to])))
    == (to == 0)
  expect is_allowed(before, "olive", db => db.surveys.remove("march")) == (from < 2)
}

test "only a draft is edited" {
  stage = stages[each(0..4)]
  var edited = survey_at(stage)
  if each(true, false) { edited.setup.min_replies = 3 } else { edited.questions.clear() }
  expect is_allowed(mine(stage: stage), "olive", db => db.surveys.put("march", edited))
    == (stage is :draft)
}

fn predict(edit db: State, engineer_id: Str, percent: Percent, owner: Str? = none) {
  row = Private(owner else engineer_id, Prediction { percents: [percent] })
  db.predictions.put(("march", "north", engineer_id), row)
}

test "only an engineer predicts, and in their own name" {
  var before = mine(stage: :predicting)
  predict(edit before, "eve", 10)
  expect is_allowed(before, "eve", db => predict(edit db, "eve", 20))
  expect not is_allowed(before, "ed", db => predict(edit db, "eve", 20, owner: "ed"))
  expect not is_allowed(before, "ed", db => predict(edit db, "ed", 20, owner: "eve"))
  other = each("olive", "mo")
  expect not is_allowed(before, other, db => predict(edit db, other, 20))
  expect not is_allowed(before, other, db => db.predictions.remove(("march", "north", "eve")))
}

test "predictions lock when the crews are asked" {
  var before = mine(stage: stages[each(2, 3)])
  predict(edit before, "eve", 10)
  engineer = each("eve", "ed")
  expect not is_allowed(before, engineer, db => predict(edit db, engineer, 90))
  expect not is_allowed(before, "eve", db => db.predictions.remove(("march", "north", "eve")))
}
