// Writing a survey.
import calls { Edit, Seen }
import server/backend { Tx, User }
import ../share/text_key
import ./access
import ./areas { ListedArea }
import ./state { State }
import ./survey { Question, Setup, Survey, Wording }

// A miner answers on a phone at the change of shift, so a survey has to be short.
const max_questions = 40

pub data Plan { setup: Setup, questions: List<Question> }

pub fn plan_of(survey: Survey) -> Plan { Plan { setup: survey.setup, questions: survey.questions } }

// `problem` is what stops the draft from going to the engineers.
pub data Editor { plan: Plan, areas: List<ListedArea>, problem: Text? }

pub fn editor(db: State, survey: Survey) -> Editor {
  Editor {
    plan: plan_of(survey),
    areas: areas.describe_in_order(db, survey.setup.area_ids),
    problem: problem(db, survey),
  }
}

pub fn problem(db: State, survey: Survey) -> Text? {
  claim if result is none {
    every area_id in survey.setup.area_ids { survey.question_count_in(area_id) > 0 }
  }

  claim if result is none {
    survey.questions.all_distinct(it => text_key.of(it.wording.text))
  }

  if survey.questions.is_empty() { return "Add a question first." }

  // A draft may have been saved with twins, or copied from a survey that was (older_data.stet).
  keys = survey.questions.map(it => text_key.of(it.wording.text))
  for i, key in keys {
    if keys[..i].has(key) {
      return "“{survey.questions[i].wording.text}” is in this survey twice. Remove or reword one."
    }
  }

  for area in areas.describe_in_order(db, survey.setup.area_ids) {
    if area.is_retired {
      return "{area.name} has been retired. Take it out of this survey."
    }

    if survey.questions_in(area.id).is_empty() {
      return "{area.name} has no questions. Add one, or take it out of this survey."
    }
  }

  none
}

export mutation create(user: User, edit db: State, edit tx: Tx, setup: Setup) -> Text {
  access.permit(user.role, :run_surveys)
  check_areas(db, setup.area_ids)
  id = tx.new_id()
  db.surveys.insert(id, Survey { setup })
  id
}

// Starts a draft with another survey's questions and areas, and returns its id.
export mutation make_copy(user: User, edit db: State, edit tx: Tx, id: Text) -> Text {
  original = access.survey_to(db, user, id, :run_surveys)
  title = survey.Title.of("Copy of {original.setup.title}") else original.setup.title
  copy_id = tx.new_id()
  db.surveys.insert(copy_id, Survey {
    setup: Setup { ..original.setup, title },
    questions: original.questions,
  })

  copy_id
}

export mutation update_setup(user: User, edit db: State, id: Text, change: Edit<Setup>) -> Setup {
  var draft = access.draft_to_edit(db, user, id)
  setup = change.over(draft.setup)
  check_areas(db, setup.area_ids)
  for edit question in draft.questions { keep_within(edit question.wording, setup.area_ids) }
  draft.setup = setup
  db.surveys.put(id, draft)
  setup
}

export mutation add_question(user: User, edit db: State, edit tx: Tx, id: Text, wording: Wording) {
  var draft = access.draft_to_edit(db, user, id)
  check_question_count(draft.questions.size + 1)
  question = Question { id: tx.new_id(), wording }
  if draft.questions.any(it => it.id == question.id) { panic("a new id is never in use") }
  check_question(draft, question)
  draft.questions.push(question)
  draft.questions.sort_by(it => Int(it.wording.topic))
  db.surveys.put(id, draft)
}

export mutation update_question(
  user: User,
  edit db: State,
  id: Text,
  question_id: Text,
  change: Edit<Wording>,
) -> Wording {
  var draft = access.draft_to_edit(db, user, id)
  position = draft.questions.find_where(it => it.id == question_id)
    else fail calls.not_found("Someone has removed that question.")
  wording = change.over(draft.questions[position].wording)
  check_question(draft, Question { id: question_id, wording })
  draft.questions[position].wording = wording
  draft.questions.sort_by(it => Int(it.wording.topic))
  db.surveys.put(id, draft)
  wording
}

export mutation remove_question(user: User, edit db: State, id: Text, seen: Seen<Question>) {
  var draft = access.draft_to_edit(db, user, id)
  position = draft.questions.find_where(it => it.id == seen.value.id) else return
  seen.check_unchanged(draft.questions.remove(position))
  db.surveys.put(id, draft)
}

pub fn check_question_count(count: Int) {
  if count > max_questions {
    fail calls.invalid("A survey can have up to {max_questions} questions.")
  }
}

pub fn check_areas(db: State, ids: [Text]) {
  if ids.is_empty() { fail calls.invalid("Choose at least one work area.") }
  check_none_twice(ids)
  for id in ids { areas.check_in_use(db, id) }
}

fn check_none_twice(area_ids: [Text]) {
  if Set.of(area_ids).size < area_ids.size {
    fail calls.invalid("Choose each work area only once.")
  }
}

fn check_question(draft: Survey, question: Question) {
  Question { id, wording } = question
  check_none_twice(wording.only_in)
  if not wording.only_in.all(area_id => draft.setup.area_ids.has(area_id)) {
    fail calls.invalid("One of those work areas isn't in this survey.")
  }

  key = text_key.of(wording.text)
  if draft.questions.any(it => it.id != id and text_key.of(it.wording.text) == key) {
    fail calls.invalid("This survey already has that question.")
  }
}

// Emptying a question's list of areas would have it asked everywhere, so that's refused.
fn keep_within(edit wording: Wording, area_ids: [Text]) {
  if wording.only_in.is_empty() { return }
  wording.only_in.retain(id => area_ids.has(id))
  if wording.only_in.is_empty() {
    fail calls.invalid("“{wording.text}” would be asked nowhere. Change or remove it first.")
  }
}
