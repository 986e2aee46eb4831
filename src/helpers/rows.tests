// Rows that are written straight into a State, for tests that run no server.
import server/private_rows { Private }
import ../fix { Assignment, Entry, Event, Fix, Status, Terms }
import ../reading { Reading }
import ../state { Area, Posting, State }
import ../survey { Percent, Prediction, Question, Setup, Stage, Survey, Wording }
import ../tally { Tally }
import ./mine { friday }

pub fn survey_at(stage: Stage) -> Survey {
  questions: List<Question> = [
    Question { id: "hot", wording: Wording { topic: :heat, text: "Hot?" } },
  ]
  Survey { setup: Setup { title: "March", area_ids: ["north", "south"] }, questions, stage }
}

// Mo is a miner in the north area, and the survey "march" is at this stage. Unless it's a draft, Em
// has predicted 50% for both areas.
pub fn sample_rows(stage: Stage = :draft) -> State {
  var sample = State {}
  for id in ["north", "south"] { sample.areas.insert(id, Area { name: id }) }
  sample.names.insert("mo", "Mo")
  sample.postings.insert("mo", Posting { area_id: "north" })
  sample.surveys.insert("march", survey_at(stage))
  if stage is :draft { return sample }
  for id in ["north", "south"] {
    sample.predictions.insert(("march", id, "em"), Private("em", Prediction { percents: [50] }))
  }

  sample
}

pub fn set_tally(edit db: State, area_id: Str, replies: Size, yes: Size) {
  db.tallies.put(("march", area_id), Private(area_id, Tally { replies, yes_counts: [yes] }))
}

// The north has the five replies that it needs, and the south has one fewer.
pub fn with_replies(stage: Stage = :closed(friday)) -> State {
  var sample = sample_rows(stage: stage)
  set_tally(edit sample, "north", 5, 5)
  set_tally(edit sample, "south", 4, 4)
  sample
}

// ## Fixes

pub const eves = Assignment { owner_id: "eve", owner_name: "Eve", due: friday }

pub fn reading_of(survey_id: Str, yes_count: Int) -> Reading {
  Reading { survey_id, question_id: "hot", yes_count, replies: 5, reported: 200 * yes_count }
}

// Eve's, on the north's finding in `with_replies`.
pub fn fix_at(status: Status, revision: Int) -> Fix {
  terms = Terms {
    area_id: "north",
    question: "Hot?",
    topic: :heat,
    original: reading_of("march", 5),
    text: "Mend the cooler",
    target: 40,
  }

  Fix { terms, assignment: eves, status, revision, changed_at: Moment.epoch() }
}

pub fn save_fix(edit db: State, changed: Fix, event: Event) {
  db.fixes.put("fix", changed)
  db.fix_history.put(("fix", changed.revision), Entry { at: changed.changed_at, event })
}

pub fn with_fix(status: Status) -> State {
  var sample = with_replies()
  save_fix(edit sample, fix_at(status, 1), :raised("eve", eves))
  sample
}

// The fix was marked done, and April then asked the north.
pub fn with_second_survey(
  yes_count: Size,
  replies: Size,
  stage: Stage = :closed(friday),
  target: Percent = 40,
) -> State {
  var (sample, done) = (with_fix(:done(0)), fix_at(:done(0), 1))
  done.terms.target = target
  sample.fixes.put("fix", done)
  sample.surveys.put("april", survey_at(stage))
  sample.askings.put("april", 1)
  for id in ["north", "south"] {
    sample.predictions.put(("april", id, "em"), Private("em", Prediction { percents: [50] }))
  }

  tally = Tally { replies, yes_counts: [yes_count] }
  sample.tallies.put(("april", "north"), Private("north", tally))
  sample
}
