// What engineers and safety officers do to a fix.
import calls
import time
import unicode
import server/backend { Tx, User }
import ../share/figures { percent }
import ./access
import ./account
import ./fix { Assignment, Entry, Fix, FixText, Terms }
import ./readings
import ./stages
import ./state { State }
import ./survey { Percent }

pub data Proposal { text: FixText, owner_id: Text, due: time.Date, target: Percent }

// Returns the new fix's id.
export mutation raise(
  user: User,
  edit db: State,
  edit tx: Tx,
  survey_id: Text,
  area_id: Text,
  question_id: Text,
  proposal: Proposal,
) -> Text {
  survey = access.survey_to(db, user, survey_id, :raise_fix)

  // This doesn't say why, or it would tell an area that was left out from one that wasn't asked.
  not_there = calls.not_found("That finding isn't in this survey's results.")
  wording = survey.questions.first_where(it => it.id == question_id)?.wording else fail not_there
  original = readings.find(db, survey_id, survey, area_id, wording.text) else fail not_there
  if original.yes_count == 0 {
    fail calls.invalid("Nobody there said yes to that, so there's nothing to fix.")
  }

  Proposal { text, owner_id, due, target } = proposal
  if 10 * target >= original.reported {
    fail calls.invalid(
      "Choose a target below the {percent(original.reported)} that the crew reported.",
      field: "target",
    )
  }

  check_owner(tx, owner_id)
  stages.check_within_a_year(due, tx.now, "due")
  if db.fixes.count_by(it => it.unfinished, (area_id, unicode.name_key(wording.text))) > 0 {
    fail calls.invalid("That area already has an unfinished fix for this question.")
  }

  id = tx.new_id()
  terms = Terms { area_id, question: wording.text, topic: wording.topic, original, text, target }
  assignment = Assignment { owner_id, owner_name: account.name_of(db, owner_id), due }
  db.fixes.insert(id, Fix {
    terms,
    assignment,
    status: :open(false),
    revision: 1,
    changed_at: tx.now,
  })

  db.fix_history.insert((id, 1), Entry { at: tx.now, event: :raised(user.id, assignment) })
  id
}

fn check_owner(tx: Tx, owner_id: Str) {
  if not access.may_own_fix(tx.members.get(owner_id)) {
    fail calls.invalid("Choose a ventilation engineer who isn't disabled.", field: "owner_id")
  }
}
