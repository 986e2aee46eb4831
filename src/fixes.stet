// What engineers and safety officers do to a fix.
import calls { Seen }
import time
import extra/text_order
import server/backend { Tx, User }
import ../share/figures { percent }
import ../share/text_key
import ./access
import ./account
import ./facts
import ./fix { Assignment, Entry, Fix, FixText, NewNote, NewReason, Terms }
import ./readings
import ./stages
import ./state { State, database }
import ./survey { Percent }
import ./verdicts

pub data Proposal { text: FixText, owner_id: Text, due: time.Date, target: Percent }

pub data Engineer { key id: Text, name: Text }

// Returns those who can be given a fix.
export query owners(user: User) -> List<Engineer> {
  access.permit(user.role, :raise_fix)
  db = database.state()
  var engineers = database.members()
    .list().items
    .filter(member => access.may_own_fix(member))
    .map(member => Engineer { id: member.id, name: account.name_of(db, member.id) })
  text_order.sort_by(edit engineers, it => it.name)
  engineers
}

// A fix as someone saw it. Every change gives it a new revision.
pub data Version { id: Text, revision: Int }

// Returns the new fix's id.
export mutation raise(
  user: User,
  edit db: State,
  edit tx: Tx,
  survey_id: Text,
  area_id: Text,
  question_id: Text,
  proposal: Proposal,
) -> Text {
  // What's saved is what was sent, on the finding that it was sent for, and no other fix changes.
  claim if succeeds {
    db.fixes.differs_only_at(old db.fixes, result)
      and db.fixes.row(result) is some(saved)
      and saved.terms.area_id == area_id
      and saved.terms.original.survey_id == survey_id
      and saved.terms.original.question_id == question_id
      and (any asked in (old db).surveys.row(survey_id)?.questions else [] {
        asked.id == question_id and asked.wording.text == saved.terms.question
      })
      and saved.terms.text == proposal.text
      and saved.terms.target == proposal.target
      and saved.assignment.owner_id == proposal.owner_id
      and saved.assignment.due == proposal.due
  }

  survey = access.survey_to(db, user, survey_id, :raise_fix)

  // This doesn't say why, or it would tell an area that was left out from one that wasn't asked.
  not_there = calls.not_found("That finding isn't in this survey's results.")
  question = survey.questions.first_where(it => it.id == question_id) else fail not_there
  original = readings.of_finding(db, survey_id, survey, area_id, question) else fail not_there
  wording = question.wording
  if original.yes_count == 0 {
    fail calls.invalid("Nobody there said yes to that, so there's nothing to fix.")
  }

  Proposal { text, owner_id, due, target } = proposal
  if 10 * target >= original.reported {
    fail calls.invalid(
      "Choose a target below the {percent(original.reported)} that the crew reported.",
      field: "target",
    )
  }

  check_owner(tx, owner_id)
  stages.check_within_a_year(due, tx.now, "due")
  if db.fixes.count_by(it => it.unfinished, (area_id, text_key.of(wording.text))) > 0 {
    fail calls.invalid("That area already has an unfinished fix for this question.")
  }

  id = tx.new_id()
  if db.fixes.has(id) { panic("a new id is never in use") }
  terms = Terms { area_id, question: wording.text, topic: wording.topic, original, text, target }
  assignment = Assignment { owner_id, owner_name: account.name_of(db, owner_id), due }
  fix = Fix { terms, assignment, status: :open(false), revision: 0, changed_at: tx.now }
  record(edit db, id, fix, Entry { at: tx.now, event: :raised(user.id, assignment) })
  id
}

export mutation mark_done(
  user: User,
  edit db: State,
  edit tx: Tx,
  seen: Seen<Version>,
  note: NewNote,
) {
  claim if succeeds { is_current(old db, seen.value) }

  access.permit(user.role, :own_fix)
  var fix = as_seen(db, seen)
  access.permit_owner(user, fix)
  check_open(fix)
  fix.status = :done(db.askings.size())
  record(edit db, seen.value.id, fix, Entry { at: tx.now, event: :done(user.id, note) })
}

// Only what's changed has to be within the limits, so an overdue fix can keep its day.
export mutation reassign(
  user: User,
  edit db: State,
  edit tx: Tx,
  seen: Seen<Version>,
  owner_id: Text,
  due: time.Date,
) {
  claim if succeeds { is_current(old db, seen.value) }

  access.permit(user.role, :manage_fixes)
  var fix = as_seen(db, seen)
  check_open(fix)
  was = copy fix.assignment
  if owner_id != was.owner_id {
    check_owner(tx, owner_id)
    fix.assignment.owner_id = owner_id
    fix.assignment.owner_name = account.name_of(db, owner_id)
  }

  if due != was.due {
    stages.check_within_a_year(due, tx.now, "due")
    fix.assignment.due = due
  }

  if fix.assignment == was { return }
  entry = Entry { at: tx.now, event: :reassigned(user.id, was, fix.assignment) }
  record(edit db, seen.value.id, fix, entry)
}

export mutation drop(
  user: User,
  edit db: State,
  edit tx: Tx,
  seen: Seen<Version>,
  reason: NewReason,
) {
  claim if succeeds { is_current(old db, seen.value) }

  // Nobody gets in ahead of a verdict, though the job that closes its survey may be late.
  claim if succeeds and (old db).fixes.row(seen.value.id) is some(was) {
    every id: Text {
      not (stages.has_ended(old db, old tx.now, id)
        and facts.is_asked_since_done(old db, id, was)
        and (old db).surveys.row(id) is some(ended)
        and ended.setup.area_ids.has(was.terms.area_id))
    }
  }

  access.permit(user.role, :manage_fixes)
  var fix = as_seen(db, seen)
  if fix.is_finished() {
    fail calls.invalid("That fix is finished, so it can't be dropped.")
  }

  if verdicts.may_be_owed(db, tx.now, fix) {
    fail calls.invalid("A survey that may judge that fix has just ended. Look again in a moment.")
  }

  fix.status = :dropped
  record(edit db, seen.value.id, fix, Entry { at: tx.now, event: :dropped(user.id, reason) })
}

// Saves the fix, with the next entry in its history.
pub fn record(edit db: State, id: Str, changed: Fix, entry: Entry) {
  revision = changed.revision + 1
  db.fix_history.insert((id, revision), entry)
  db.fixes.put(id, Fix { ..changed, revision, changed_at: entry.at })
}

pub fn find(db: State, id: Str) -> Fix {
  db.fixes.get(id) else fail calls.not_found("There's no such fix.")
}

spec fn is_current(db: State, version: Version) -> Bool {
  db.fixes.row(version.id)?.revision == version.revision
}

fn as_seen(db: State, seen: Seen<Version>) -> Fix {
  fix = find(db, seen.value.id)
  seen.check_unchanged(
    Version { id: seen.value.id, revision: fix.revision },
    message: "That fix has changed since you looked, so nothing was saved. Look again.",
  )

  fix
}

fn check_open(fix: Fix) {
  if fix.status is not :open(_) { fail calls.invalid("That fix isn't open.") }
}

fn check_owner(tx: Tx, owner_id: Str) {
  if not access.may_own_fix(tx.members.get(owner_id)) {
    fail calls.invalid("Choose a ventilation engineer who isn't disabled.", field: "owner_id")
  }
}
