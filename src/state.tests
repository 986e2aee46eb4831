// These tests break each rule in `State.rules` and `State.invariants` on purpose. The mutations
// never do, so nothing else would notice if a rule were weakened or removed.
import time
import ../share/mine_time
import ./fix { Assignment, Status }
import ./helpers/mine { friday }
import ./helpers/rows {
  eves, fix_at, reading_of, sample_rows, save_fix, set_tally, survey_at, with_fix, with_replies,
  with_second_survey,
}
import ./reading { Reading }
import ./survey { Percent, Question, Stage, Wording }

const stages: List<Stage> = [:draft, :predicting, :answering(friday), :closed(friday)]

table role_of(user_id: Str) -> Role {
  "admin"            => :admin
  "olive" or "grace" => :officer
  "eve" or "ed"      => :engineer
  else               => :miner
}

// Returns the name of the first rule or invariant that `user_id` would break by this edit.
fn broken_rule(
  before: State,
  user_id: Str,
  now: Moment = Moment.epoch(),
  make_edit: fn(edit State),
) -> Text? {
  var after = copy before
  var tx = saved_state.fake_tx(user_id, now, role_of(user_id).rank())
  make_edit(edit after)
  saved_state.run_rules(before, after, edit tx)
  tx.broken_rule.map(rule => Text(rule.text()))
}

const complete =
  "a survey has real areas, no id twice, and a question for each area once it leaves the draft"

const predicted = "every area has a prediction once the crews are asked"
const prediction_fits = "a prediction has one figure for each of its area's questions"
const tally_fits = "a tally has one figure for each of its area's questions"

// Returns whether the rules let `user_id` make this edit.
fn is_allowed(
  before: State,
  user_id: Str,
  now: Moment = Moment.epoch(),
  make_edit: fn(edit State),
) -> Bool {
  broken = broken_rule(before, user_id, now: now, make_edit) else return true

  // Otherwise an invariant could hide the loss of a rule.
  expect not [complete, predicted, prediction_fits, tally_fits].has(broken)
  false
}

test "only a safety officer changes names, work areas or who works where" {
  user = each("olive", "eve", "mo")
  is_officer = user == "olive"

  // Mo is already waiting, so that no other rule is broken.
  before = with_wait([user])
  expect is_allowed(before, user, db => db.names.put("mo", "Mo Banda")) == is_officer
  expect is_allowed(before, user, db => db.areas.put("east", Area { name: "East" })) == is_officer
  expect is_allowed(before, user, db => db.postings.put("mo", Posting { area_id: "south" }))
    == is_officer
}

test "no work area is given another's name, though two that were saved alike may stay" {
  var before = sample_rows()
  before.areas.put("north", Area { name: "North Face" })
  before.areas.put("south", Area { name: "North  Face" })
  expect not is_allowed(before, "olive", db => db.areas.put(each("east", "south"), Area {
    name: "north\tface",
  }))

  expect is_allowed(before, "olive", db => db.areas.put("south", Area { name: "South Face" }))
  expect is_allowed(before, "olive", db => db.areas.put("south", Area {
    name: "North  Face",
    is_retired: true,
  }))
}

fn wait_after(officer_ids: [Str]) -> Wait {
  Wait { changes: officer_ids.map(id => Change { officer_id: id, deed: :new_slip }), revision: "1" }
}

// Mo is waiting, after a change by each of these.
fn with_wait(officer_ids: [Str], stage: Stage = :draft) -> State {
  var sample = sample_rows(stage: stage)
  sample.waits.put("mo", wait_after(officer_ids))
  sample
}

test "a miner whom an officer adds or moves is waiting, in that officer's name" {
  (user, named, is_new) = (each("olive", "admin"), each("", "olive", "grace"), each(false, true))
  is_kept = is_allowed(sample_rows(), user, db => {
    id = if is_new { "max" } else { "mo" }
    if is_new { db.names.put(id, "Max") } else { db.postings.put(id, Posting { area_id: "south" }) }
    if named != "" { db.waits.put(id, wait_after([named])) }
  })

  expect is_kept == (user == "admin" or named == "olive")
  expect is_allowed(sample_rows(), user, db => db.names.put("mo", "Mo Banda"))
}

test "only a second person ends a wait" {
  user = each("olive", "grace", "admin", "eve", "mo")
  expect is_allowed(with_wait(["grace"]), user, db => db.waits.remove("mo"))
    == (user is "olive" | "admin")

  both = with_wait(["grace", "olive"])
  expect is_allowed(both, user, db => db.waits.remove("mo")) == (user == "admin")
  expect not is_allowed(both, user, db => db.waits.put("mo", wait_after(["olive"])))
}

test "a wait goes with a deleted account, but not if the miner could still answer" {
  keeps_area = each(false, true)
  is_kept = is_allowed(with_wait(["grace"]), "grace", db => {
    db.waits.remove("mo")
    db.names.remove("mo")
    if not keeps_area { db.postings.remove("mo") }
  })

  expect is_kept == not keeps_area
}

test "an account that has been used stays marked" {
  var before = sample_rows()
  before.used_before.put("mo", ())
  expect not is_allowed(before, "olive", db => db.used_before.remove("mo"))
}

test "a work area is never removed" {
  expect not is_allowed(sample_rows(), "olive", db => db.areas.remove("south"))
}

test "only a safety officer writes or runs a survey" {
  user = each("olive", "eve", "mo")
  expect is_allowed(sample_rows(), user, db => db.surveys.put("april", survey_at(:draft)))
    == (user == "olive")
  expect is_allowed(sample_rows(), user, db => db.surveys.put("march", survey_at(:predicting)))
    == (user == "olive")
}

fn move_on(edit db: State, stage: Stage) {
  if db.surveys.get("march")?.stage is some(:predicting) and stage is :answering(_) {
    db.askings.put("march", 1)
  }

  db.surveys.put("march", survey_at(stage))
}

test "a survey goes through its stages in order, and stays once the crews have been asked" {
  (from, to) = (each(0..4), each(0..4))
  before = sample_rows(stage: stages[from])
  expect is_allowed(before, "olive", db => move_on(edit db, stages[to]))
    == (to == from or to == from + 1)
  expect is_allowed(before, "olive", db => db.surveys.put("april", survey_at(stages[to])))
    == (to == 0)
  expect is_allowed(before, "olive", db => db.surveys.remove("march")) == (from < 2)
}

test "only a draft is edited" {
  stage = stages[each(0..4)]
  var edited = survey_at(stage)
  if each(true, false) { edited.setup.min_replies = 3 } else { edited.questions.clear() }
  expect is_allowed(sample_rows(stage: stage), "olive", db => db.surveys.put("march", edited))
    == (stage is :draft)
}

fn predict(edit db: State, engineer_id: Str, percent: Percent, owner: Str? = none) {
  row = Private(owner else engineer_id, Prediction { percents: [percent] })
  db.predictions.put(("march", "north", engineer_id), row)
}

test "only an engineer predicts, and in their own name" {
  var before = sample_rows(stage: :predicting)
  predict(edit before, "eve", 10)
  expect is_allowed(before, "eve", db => predict(edit db, "eve", 20))
  expect not is_allowed(before, "ed", db => predict(edit db, "eve", 20, owner: "ed"))
  expect not is_allowed(before, "ed", db => predict(edit db, "ed", 20, owner: "eve"))
  other = each("olive", "mo")
  expect not is_allowed(before, other, db => predict(edit db, other, 20))
  expect not is_allowed(before, other, db => db.predictions.remove(("march", "north", "eve")))
}

test "predictions lock when the crews are asked" {
  var before = sample_rows(stage: stages[each(2, 3)])
  predict(edit before, "eve", 10)
  engineer = each("eve", "ed")
  expect not is_allowed(before, engineer, db => predict(edit db, engineer, 90))
  expect not is_allowed(before, "eve", db => db.predictions.remove(("march", "north", "eve")))
}

fn reply(edit db: State, miner_id: Str, area_id: Str, replies: Size = 1, yes: Size = 1) {
  db.receipts.put(("march", miner_id), Receipt { area_id })
  set_tally(edit db, area_id, replies, yes)
}

test "a miner answers once, in time, for the area where they work" {
  var open = sample_rows(stage: :answering(friday))
  open.postings.put("eve", Posting { area_id: "north" })
  end = mine_time.end_of(friday)
  expect is_allowed(open, "mo", now: end - 1ms, db => reply(edit db, "mo", "north"))
  expect not is_allowed(open, "mo", now: end, db => reply(edit db, "mo", "north"))
  expect not is_allowed(
    sample_rows(stage: stages[each(0, 1, 3)]),
    "mo",
    db => reply(edit db, "mo", "north"),
  )
  expect not is_allowed(open, "mo", db => reply(edit db, "mo", "south"))
  expect not is_allowed(open, "eve", db => reply(edit db, "eve", "north"))
  expect not is_allowed(open, "max", db => reply(edit db, "mo", "north"))

  reply(edit open, "mo", "north")
  open.postings.put("mo", Posting { area_id: "south" })
  expect not is_allowed(open, "mo", db => reply(edit db, "mo", "south"))
  expect not is_allowed(open, "mo", db => db.receipts.remove(("march", "mo")))
}

test "a waiting miner doesn't answer" {
  open = with_wait(["grace"], stage: :answering(friday))
  expect not is_allowed(open, "mo", db => reply(edit db, "mo", "north"))
}

test "nobody answers a survey that they predicted" {
  var open = sample_rows(stage: :answering(friday))
  (survey_id, area_id) = (each("march", "february"), each("north", "south"))
  open.predictions.put((survey_id, area_id, "mo"), Private("mo", Prediction { percents: [50] }))
  expect is_allowed(open, "mo", db => reply(edit db, "mo", "north")) == (survey_id != "march")
}

test "each reply is counted exactly once" {
  var open = sample_rows(stage: :answering(friday))
  set_tally(edit open, "north", 4, 2)
  (replies, yes) = (each(4..=6), each(1..=4))
  is_one_more = replies == 5 and yes is 2 | 3
  expect is_allowed(open, "mo", db => reply(edit db, "mo", "north", replies, yes)) == is_one_more
  expect not is_allowed(open, "mo", db => set_tally(edit db, "north", 5, 3))
  expect not is_allowed(open, "olive", db => db.tallies.remove(("march", "north")))
}

test "a survey only closes by itself once its last day has ended" {
  (open, end) = (sample_rows(stage: :answering(friday)), mine_time.end_of(friday))
  closed = survey_at(:closed(friday))
  expect is_allowed(open, "", now: end, db => db.surveys.put("march", closed))
  expect not is_allowed(open, "", now: end - 1ms, db => db.surveys.put("march", closed))
}

test "once its last day has ended, a survey only closes, as of that day" {
  (open, end) = (sample_rows(stage: :answering(friday)), mine_time.end_of(friday))
  later_day = friday.plus_days(1) else never
  changed = survey_at(each(Stage.answering(later_day), Stage.closed(later_day)))
  expect is_allowed(open, "olive", now: end - 1ms, db => db.surveys.put("march", changed))
  expect not is_allowed(open, "olive", now: end, db => db.surveys.put("march", changed))
}

test "an engineer only takes on a visit that's free, for themselves" {
  var closed = with_replies()
  expect is_allowed(closed, "eve", db => db.visitors.put(("march", "north"), "eve"))
  expect not is_allowed(closed, "eve", db => db.visitors.put(("march", "south"), "eve"))
  expect not is_allowed(closed, "eve", db => db.visitors.put(("march", "north"), "ed"))
  expect not is_allowed(closed, "mo", db => db.visitors.put(("march", "north"), "mo"))
  expect not is_allowed(
    with_replies(stage: :answering(friday)),
    "eve",
    db => db.visitors.put(("march", "north"), "eve"),
  )

  closed.visitors.put(("march", "north"), "eve")
  expect not is_allowed(closed, "ed", db => db.visitors.put(("march", "north"), "ed"))
  user = each("eve", "olive", "ed")
  expect is_allowed(closed, user, db => db.visitors.remove(("march", "north"))) == (user != "ed")
}

test "a visit is only taken on or recorded for a place on the list" {
  var closed = with_replies()
  yes = each(0..=10)
  set_tally(edit closed, "south", 10, yes)

  // These leave the median at Em's 50%, and raise the mean.
  for (id, percent) in [("eve", 49), ("ed", 100)] {
    closed.predictions.put(("march", "south", id), Private(id, Prediction { percents: [percent] }))
  }

  note = VisitNote { author_id: "eve", day: friday, text: "The duct is torn." }
  expect is_allowed(closed, "eve", db => db.visitors.put(("march", "south"), "eve")) == (yes > 5)
  expect is_allowed(closed, "eve", db => db.visit_notes.put(("march", "south", "1"), note))
    == (yes > 5)
}

test "a visit's note is an engineer's own, and never changes" {
  var closed = with_replies()
  note = VisitNote { author_id: "eve", day: friday, text: "The duct is torn." }
  expect is_allowed(closed, "eve", db => db.visit_notes.put(("march", "north", "1"), note))
  expect not is_allowed(closed, "eve", db => db.visit_notes.put(("march", "south", "1"), note))
  expect not is_allowed(closed, "ed", db => db.visit_notes.put(("march", "north", "1"), note))

  closed.visit_notes.put(("march", "north", "1"), note)
  reworded = VisitNote { ..note, text: "All is well." }
  expect not is_allowed(closed, "eve", db => db.visit_notes.put(("march", "north", "1"), reworded))
  expect not is_allowed(closed, "olive", db => db.visit_notes.remove(("march", "north", "1")))
}

test "an engineer's notes for a survey stay within the limit" {
  var closed = with_replies()
  (note, written) = (VisitNote { author_id: "eve", day: friday, text: "Hot." }, each(499, 500))
  for i in 0..written { closed.visit_notes.put(("march", "north", "{i}"), note) }
  closed.visit_notes.put(("february", "north", "0"), note)
  expect is_allowed(closed, "eve", db => db.visit_notes.put(("march", "north", "new"), note))
    == (written == 499)
}

// ## Fixes

test "an engineer or an officer raises a fix, in their own name and with its history" {
  (user, author, raised) =
    (each("olive", "eve", "mo"), each("olive", "eve", "mo"), fix_at(:open(false), 1))
  expect is_allowed(with_replies(), user, db => save_fix(edit db, raised, :raised(author, eves)))
    == (user == author and user != "mo")
  expect not is_allowed(with_replies(), user, db => db.fixes.put("fix", raised))
}

test "a fix is raised on a finding in the results, with a target below it" {
  var (before, raised) = (with_replies(), fix_at(:open(false), 1))
  match each(0..6) {
    0 => before = with_replies(stage: :answering(friday))
    1 => raised.terms.target = 100
    2 => raised.terms.original = reading_of("march", 4)
    3 => raised.terms.question = "Dusty?"
    4 => raised.terms.original.survey_id = "april"
    else => {
      raised.terms.area_id = "south"
      raised.terms.original = Reading { ..reading_of("march", 5), yes_count: 4, replies: 4 }
    }
  }

  expect not is_allowed(before, "eve", db => save_fix(edit db, raised, :raised("eve", eves)))
}

test "a new fix is its area's only unfinished one for that question" {
  var (before, earlier) = (with_replies(), fix_at(statuses[each(0..statuses.size)], 1))
  earlier.terms.question = " HOT? "
  before.fixes.put("earlier", earlier)
  expect is_allowed(
    before,
    "eve",
    db => save_fix(edit db, fix_at(:open(false), 1), :raised("eve", eves)),
  ) == earlier.is_finished()
}

test "a fix's history is only added to, as the fix changes, and no fix is removed" {
  (before, user) = (with_fix(:open(false)), each("admin", "eve"))
  entry = Entry { at: Moment.epoch(), event: :raised("ed", eves) }
  expect not is_allowed(before, user, db => db.fix_history.put(("fix", each(1, 2)), entry))
  expect not is_allowed(before, user, db => db.fix_history.remove(("fix", 1)))
  expect not is_allowed(before, user, db => db.fixes.remove("fix"))
}

const statuses: List<Status> = [:open(false), :open(true), :done(0), :worked, :dropped]

test "only its owner marks a fix done, and only an open one" {
  (status, user) = (statuses[each(0..statuses.size)], each("eve", "ed", "admin"))
  expect is_allowed(
    with_fix(status),
    user,
    db => save_fix(edit db, fix_at(:done(0), 2), :done(user, "Done")),
  ) == (user == "eve" and status is :open(_))
}

test "only an officer reassigns an open fix, or drops an unfinished one" {
  (status, user) = (statuses[each(0..statuses.size)], each("olive", "eve", "mo"))
  eds = Assignment { ..eves, owner_id: "ed" }
  expect is_allowed(with_fix(status), user, db => {
    save_fix(edit db, Fix { ..fix_at(status, 2), assignment: eds }, :reassigned(user, eves, eds))
  }) == (user == "olive" and status is :open(_))

  expect is_allowed(with_fix(status), user, db => {
    save_fix(edit db, fix_at(:dropped, 2), :dropped(user, "Sealed"))
  }) == (user == "olive" and status is :open(_) | :done(_))
}

test "nothing about a fix changes beyond what its history says" {
  var (changed, author) = (fix_at(:dropped, 2), "olive")
  match each(0..6) {
    0 => changed.terms.target = 99
    1 => changed.terms.text = "Do nothing"
    2 => changed.assignment.owner_id = "ed"
    3 => changed.status = :worked
    4 => changed.revision = 3
    else => author = "grace"
  }

  expect not is_allowed(with_fix(:open(false)), "olive", db => {
    save_fix(edit db, changed, :dropped(author, "Sealed"))
  })
}

test "surveys are numbered in the order that they ask their crews" {
  var before = sample_rows(stage: :predicting)
  before.askings.put("february", 1)
  number = each(0..=3)
  expect is_allowed(before, "olive", db => {
    db.surveys.put("march", survey_at(:answering(friday)))
    if number > 0 { db.askings.put("march", number) }
  }) == (number == 2)

  expect not is_allowed(before, "olive", db => db.askings.put(each("march", "february"), 2))
  expect not is_allowed(before, "olive", db => db.askings.remove("february"))
}

// Closes April, and saves a verdict with these figures.
fn judge(edit db: State, reading: Reading, due_again: time.Date? = none) {
  db.surveys.put("april", survey_at(:closed(friday)))
  judged = if due_again is some(due) {
    Fix { ..fix_at(:open(true), 2), assignment: Assignment { ..eves, due } }
  } else {
    fix_at(:worked, 2)
  }

  save_fix(edit db, judged, :judged(reading, due_again))
}

test "a fix works just if its crew reported no more than its target, or is due in 14 days" {
  (yes, told, days) = (each(2, 3), each(2, 3), each(none, some(13), some(14)))
  before = with_second_survey(yes, 5, stage: :answering(friday))
  due_again = days.map(it => friday.plus_days(it) else never)
  expect is_allowed(before, "olive", db => judge(edit db, reading_of("april", told), due_again))
    == (told == yes and if yes == 2 { days is none } else { days == 14 })
}

test "a verdict is on a done fix, from a survey that asked afterwards and is closing" {
  var before = with_second_survey(0, 5, stage: :answering(friday))
  var reading = reading_of("april", 0)
  match each(0..5) {
    0 => before.fixes.put("fix", fix_at(:done(1), 1))
    1 => before.fixes.put("fix", fix_at(:open(false), 1))
    2 => before.askings.remove("april")
    3 => before = with_second_survey(0, 5)
    else => {
      before = with_second_survey(0, 4, stage: :answering(friday))
      reading.replies = 4
    }
  }

  expect not is_allowed(before, "olive", db => judge(edit db, reading))
}

test "a fix can't be marked done as of before an open survey" {
  var before = with_second_survey(0, 5, stage: :answering(friday))
  before.fixes.put("fix", fix_at(:open(false), 1))
  count = each(0..=2)
  expect is_allowed(
    before,
    "eve",
    db => save_fix(edit db, fix_at(:done(count), 2), :done("eve", "Done")),
  ) == (count == 1)
}

// ## Invariants

test "a survey has real areas, no id twice, and a question for each area" {
  var flawed = survey_at(:predicting)
  match each(0..4) {
    0 => flawed.setup.area_ids.push("nowhere")
    1 => flawed.setup.area_ids.push("north")
    2 => flawed.questions.push(Question {
      id: "hot",
      wording: Wording { topic: :dust, text: "Dusty?" },
    })
    else => flawed.questions[0].wording.only_in = ["north"]
  }

  expect broken_rule(sample_rows(), "olive", db => db.surveys.put("march", flawed)) == complete
}

test "a draft needn't have its questions yet" {
  expect is_allowed(sample_rows(), "olive", db => db.surveys.put("march", Survey {
    ..survey_at(:draft),
    questions: [],
  }))
}

test "every area has a prediction once the crews are asked" {
  var before = sample_rows(stage: :predicting)
  before.predictions.remove(("march", each("north", "south"), "em"))
  expect broken_rule(before, "olive", db => move_on(edit db, :answering(friday))) == predicted
}

test "a prediction has one figure for each of its area's questions" {
  (area_id, size) = (each("north", "nowhere"), each(0..=2))
  row = Private("eve", Prediction { percents: List<Percent>.filled(size, 10) })
  is_draft = each(false, true)
  before = sample_rows(stage: if is_draft { :draft } else { :predicting })
  broken = broken_rule(before, "eve", db => db.predictions.put(("march", area_id, "eve"), row))
  expect broken
    == if area_id == "north" and size == 1 and not is_draft {
      none
    } else {
      some(Text(prediction_fits))
    }
}

test "a tally has one figure for each of its area's questions" {
  (owner, size) = (each("north", "mo"), each(0..=2))
  broken = broken_rule(sample_rows(stage: :answering(friday)), "mo", db => {
    db.receipts.put(("march", "mo"), Receipt { area_id: "north" })
    db.tallies.put(("march", "north"), Private(owner, Tally {
      replies: 1,
      yes_counts: List<Size>.filled(size, 1),
    }))
  })

  expect broken == if owner == "north" and size == 1 { none } else { some(Text(tally_fits)) }
}

test "a server starts on valid rows, and on no others" {
  var saved = with_replies()
  expect invariants.all_rows_are_valid(saved) and invariants.all_rows_are_valid(State {})
  match each(0..5) {
    0 => saved.areas.remove("south")
    1 => saved.predictions.remove(("march", "south", "em"))
    2 => saved.surveys.remove("march")
    3 => saved.surveys.put("march", survey_at(:predicting))
    else => set_tally(edit saved, "nowhere", 5, 5)
  }

  expect not invariants.all_rows_are_valid(saved)
}
