// These tests break each rule in `State.rules` on purpose. The mutations never do, so nothing else
// would notice if a rule were weakened or removed.
import time
import ./survey { Question, Setup, Stage, Wording }

const last_day = time.Date { year: 2027, month: 3, day: 5 }
const stages: List<Stage> = [:draft, :predicting, :answering(last_day), :closed(last_day)]

fn survey_at(stage: Stage) -> Survey {
  questions: List<Question> = [
    Question { id: "hot", wording: Wording { topic: :heat, text: "Hot?" } },
  ]
  Survey { setup: Setup { title: "March", area_ids: ["north", "south"] }, questions, stage }
}

// Mo is a miner in the north area, and the survey "march" is at this stage.
fn mine(stage: Stage = :draft) -> State {
  var sample = State {}
  for id in ["north", "south"] { sample.areas.insert(id, Area { name: id }) }
  sample.postings.insert("mo", Posting { area_id: "north" })
  sample.surveys.insert("march", survey_at(stage))
  sample
}

table role_of(user_id: Str) -> Role {
  "olive"       => :officer
  "eve" or "ed" => :engineer
  else          => :miner
}

// Returns whether the rules let `user_id` make this edit.
fn is_allowed(before: State, user_id: Str, make_edit: fn(edit State)) -> Bool {
  var after = copy before
  var tx = saved_state.fake_tx(user_id, Moment.epoch(), role_of(user_id).rank())
  make_edit(edit after)
  saved_state.run_rules(before, after, edit tx)
  tx.broken_rule is none
}

test "only a safety officer changes names, work areas or who works where" {
  user = each("olive", "eve", "mo")
  is_officer = user == "olive"
  expect is_allowed(mine(), user, db => db.names.put("mo", "Mo")) == is_officer
  expect is_allowed(mine(), user, db => db.areas.put("east", Area { name: "East" })) == is_officer
  expect is_allowed(mine(), user, db => db.postings.put("mo", Posting { area_id: "south" }))
    == is_officer
}

test "a work area is never removed" {
  expect not is_allowed(mine(), "olive", db => db.areas.remove("south"))
}

test "only a safety officer writes or runs a survey" {
  user = each("olive", "eve", "mo")
  expect is_allowed(mine(), user, db => db.surveys.put("april", survey_at(:draft)))
    == (user == "olive")
  expect is_allowed(mine(), user, db => db.surveys.put("march", survey_at(:predicting)))
    == (user == "olive")
}

test "a survey goes through its stages in order, and stays once the crews have been asked" {
  (from, to) = (each(0..4), each(0..4))
  before = mine(stage: stages[from])
  expect is_allowed(before, "olive", db => db.surveys.put("march", survey_at(stages[to])))
    == (to == from or to == from + 1)
  expect is_allowed(before, "olive", db => db.surveys.put("april", survey_at(stages[to])))
    == (to == 0)
  expect is_allowed(before, "olive", db => db.surveys.remove("march")) == (from < 2)
}

test "only a draft is edited" {
  stage = stages[each(0..4)]
  var edited = survey_at(stage)
  if each(true, false) { edited.setup.min_replies = 3 } else { edited.questions.clear() }
  expect is_allowed(mine(stage: stage), "olive", db => db.surveys.put("march", edited))
    == (stage is :draft)
}
