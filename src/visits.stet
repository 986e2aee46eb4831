// Who is going to each place on the list, and what the engineers found there.
import calls
import time
import server/backend { Tx, User }
import ../share/mine_time
import ./access
import ./account
import ./facts
import ./results
import ./roles { Role }
import ./state { State }
import ./survey { NoteText, VisitNote, max_notes }

pub data Visitor { id: Text, name: Text, may_release: Bool }
pub data Note { key id: Text, author: Text, day: time.Date, text: Text }

// `notes` has the oldest first.
pub data Visit { visitor: Visitor?, notes: List<Note>, may_visit: Bool }

pub fn describe(db: State, user: User, id: Str, area_id: Str) -> Visit {
  visitor = db.visitors.get((id, area_id)).map(engineer_id => Visitor {
    id: engineer_id,
    name: account.name_of(db, engineer_id),
    may_release: access.may_release_visit(user, engineer_id),
  })

  notes = db.visit_notes.all().under((id, area_id)).to_list().map(((key, note)) => Note {
    id: key.2,
    author: account.name_of(db, note.author_id),
    day: note.day,
    text: note.text,
  })

  Visit { visitor, notes, may_visit: access.allows(user.role, :visit) }
}

export mutation take_on(user: User, edit db: State, id: Text, area_id: Text) {
  // An engineer is never kept from a place on the list, unless another has taken it on.
  claim if facts.is_valid(old db) {
    succeeds
      == (user.role == Role.engineer.rank()
        and facts.needs_visit(old db, id, area_id)
        and ((old db).visitors.row((id, area_id)) else user.id) == user.id)
  }

  check_may_visit(db, user, id, area_id)
  if db.visitors.get((id, area_id)) is some(other) and other != user.id {
    fail calls.invalid("{account.name_of(db, other)} has just taken on that visit.")
  }

  db.visitors.put((id, area_id), user.id)
}

// This names the engineer, so a screen that's out of date can't release whoever came after them.
export mutation release(user: User, edit db: State, id: Text, area_id: Text, engineer_id: Text) {
  if not access.may_release_visit(user, engineer_id) {
    fail calls.forbidden(
      "Only the engineer who took on a visit, or a safety officer, can release it."
    )
  }

  if db.visitors.get((id, area_id)) == engineer_id { db.visitors.remove((id, area_id)) }
}

export mutation record(
  user: User,
  edit db: State,
  edit tx: Tx,
  id: Text,
  area_id: Text,
  text: NoteText,
) {
  check_may_visit(db, user, id, area_id)
  if db.visit_notes.count_by(it => it.author, (id, user.id)) >= max_notes {
    fail calls.invalid(
      "You've written {max_notes} notes for this survey, which is the most that one engineer can."
    )
  }

  note = VisitNote { author_id: user.id, day: mine_time.date_at(tx.now), text }
  db.visit_notes.insert((id, area_id, tx.new_id()), note)
  if db.visitors.get((id, area_id)) == user.id { db.visitors.remove((id, area_id)) }
}

fn check_may_visit(db: State, user: User, id: Str, area_id: Str) {
  survey = access.survey_to(db, user, id, :visit)
  if not results.is_place_to_visit(db, user, id, survey, area_id) {
    fail calls.not_found("That area isn't on this survey's list of places to visit.")
  }
}
