// Who may see and do what. Queries and mutations ask these functions, and don't test the user
// themselves.
import calls
import server/backend { Staff, Tx, User }
import server/members { Member }
import server/private_rows { Private }
import ./facts
import ./fix { Fix }
import ./ranking { Tenths }
import ./roles { Role }
import ./state { State, Wait }
import ./survey { Prediction, Stage, Survey }
import ./tally { Tally }

pub type Action =
  | keep_roster
  | give_roles
  | run_surveys
  | predict
  | visit
  | answer
  | raise_fix
  | own_fix
  | manage_fixes

pub table may(role: Role, action: Action) -> Bool {
  :admin             | :give_roles                  => true
  :officer or :admin | :keep_roster or :run_surveys => true
  :officer or :admin | :raise_fix or :manage_fixes  => true
  :engineer          | :predict or :visit           => true
  :engineer          | :raise_fix or :own_fix       => true
  :miner             | :answer                      => true
  _                  | _                            => false
}

table refusal(action: Action) -> Str {
  :keep_roster  => "Only a safety officer can manage people and work areas."
  :give_roles   => "Only an admin can give roles, or change an account that isn't a miner's."
  :run_surveys  => "Only a safety officer can write or run a survey."
  :predict      => "Only a ventilation engineer can predict."
  :visit        => "Only a ventilation engineer can take on or record a visit."
  :answer       => "Only a miner can answer."
  :raise_fix    => "Only a ventilation engineer or a safety officer can raise a fix."
  :own_fix      => "Only the engineer who owns a fix can mark it done."
  :manage_fixes => "Only a safety officer can change a fix or drop it."
}

// A rank that isn't any role's may do nothing.
pub fn allows(rank: Int, action: Action) -> Bool {
  role = roles.with_rank(rank)
  role.rank() == rank and may(role, action)
}

pub fn permit(rank: Int, action: Action) {
  if not allows(rank, action) { fail calls.forbidden(refusal(action)) }
}

// ## Accounts

// Whoever hands out a slip could use it, so only an admin may do that for an engineer or an
// officer.
pub fn action_to_manage(role: Role) -> Action {
  if role is :miner { :keep_roster } else { :give_roles }
}

// Such a slip would open whatever role its account was given next.
pub fn officer_may_hold_slip(member: Member) -> Bool {
  member.invited and roles.with_rank(member.role) is :miner
}

pub fn may_manage(staff: Staff, member: Member) -> Bool {
  member.id != staff.id and allows(staff.role, action_to_manage(roles.with_rank(member.role)))
}

pub fn member_to_manage(staff: Staff, tx: Tx, id: Str) -> Member {
  // Nobody manages their own account, and only an admin manages one that isn't a miner's.
  claim if succeeds {
    id != staff.id
      and identical(tx.members.get(id), some(result))
      and (staff.role == Role.admin.rank()
        or (staff.role == Role.officer.rank() and roles.with_rank(result.role) is :miner))
  }

  member = tx.members.get(id) else fail calls.not_found("That account has been deleted.")
  if id == staff.id {
    fail calls.forbidden("Ask another admin to change your own account.")
  }

  if not may_manage(staff, member) { fail calls.forbidden(refusal(:give_roles)) }
  member
}

// Whether a miner has to wait once someone of this rank has added them, moved them or made them a
// slip.
pub fn needs_confirming(rank: Int) -> Bool { rank != Role.admin.rank() }

// For an officer or an admin. An officer who has since been made an admin is still not a second
// person.
pub fn may_confirm(staff_id: Str, wait: Wait) -> Bool {
  wait.changes.all(change => change.officer_id != staff_id)
}

// ## Surveys

table may_see(role: Role, stage: Stage) -> Bool {
  :officer or :admin | _                           => true
  :engineer          | :predicting                 => true
  _                  | :answering(_) or :closed(_) => true
  _                  | _                           => false
}

// Only an officer sees a draft, and a miner sees nothing until the crews are asked.
spec fn is_open_to(user: User, stage: Stage) -> Bool {
  is_officer = user.role == Role.officer.rank() or user.role == Role.admin.rank()
  match stage {
    :draft => is_officer
    :predicting => is_officer or user.role == Role.engineer.rank()
    :answering(_) | :closed(_) => true
  }
}

// Returns the surveys that the user may see, with their ids, newest first.
pub fn surveys(db: State, user: User) -> List<(Text, Survey)> {
  claim every (id, listed) in result {
    db.surveys.row(id) == listed and is_open_to(user, listed.stage)
  }

  role = roles.with_rank(user.role)
  db.surveys.all().reversed().to_list().filter(((_, survey)) => may_see(role, survey.stage))
}

pub fn survey(db: State, user: User, id: Str) -> Survey {
  claim succeeds == (db.surveys.row(id) is some(saved) and is_open_to(user, saved.stage))
  claim if succeeds { db.surveys.row(id) == result }

  if db.surveys.get(id) is some(found) and may_see(roles.with_rank(user.role), found.stage) {
    return found
  }

  fail calls.not_found("That survey has been deleted, or isn't open to you yet.")
}

pub fn survey_to(db: State, user: User, id: Str, action: Action) -> Survey {
  permit(user.role, action)
  survey(db, user, id)
}

pub fn draft_to_edit(db: State, user: User, id: Str) -> Survey {
  found = survey_to(db, user, id, :run_surveys)
  if found.stage is not :draft {
    fail calls.invalid(
      "This survey has gone to the engineers, so it can't be changed. Make a copy instead."
    )
  }

  found
}

// ## Predictions

// Only an admin can make an engineer a slip, but any officer could get into a former one's account.
pub fn own_prediction(db: State, user: User, survey_id: Str, area_id: Str) -> Prediction? {
  claim if result is not none {
    user.role == Role.engineer.rank()
      and db.predictions.row((survey_id, area_id, user.id))?.owner == user.id
      and result == facts.prediction(db, survey_id, area_id, user.id)
  }

  if not allows(user.role, :predict) { return none }
  stored = try db.predictions.get((survey_id, area_id, user.id))
  copy try stored.read(private_rows.read_as(user.id))
}

pub fn has_predicted(db: State, user: User, survey_id: Str, survey: Survey) -> Bool {
  survey.setup.area_ids.any(area_id => db.predictions.has((survey_id, area_id, user.id)))
}

// ## Replies

pub fn has_replied(db: State, user: User, survey_id: Str) -> Bool {
  db.receipts.has((survey_id, user.id))
}

// This looks inside a tally, but returns nothing of it.
pub fn add_to_tally(edit db: State, survey_id: Str, area_id: Str, answers: [Bool]) {
  claim identical(db, State { ..old db, tallies: db.tallies })
  claim facts.adds_reply(old db, db, survey_id, area_id, answers)

  stored = db.tallies.get((survey_id, area_id)) else Private(area_id, tally.empty(answers.size))
  so_far = stored.read(private_rows.read_as(area_id)) else panic("a tally is owned by its area")
  db.tallies.put((survey_id, area_id), Private(area_id, so_far.with_reply(answers)))
}

// ## Results

// This is the only way to see what a crew has said.
pub fn published_tally(db: State, survey_id: Str, area_id: Str) -> Tally? {
  claim if result is some(shown) {
    db.surveys.row(survey_id) is some(saved)
      and saved.stage is :closed(_)
      and shown.replies >= saved.setup.min_replies
  }

  claim if result is not none { result == facts.tally(db, survey_id, area_id) }

  // A crew that has replied in enough numbers is never silenced.
  claim if db.surveys.row(survey_id) is some(saved)
      and saved.stage is :closed(_)
      and db.tallies.row((survey_id, area_id)) is some(row)
      and row.read(private_rows.read_as(area_id)) is some(counted)
      and counted.replies >= saved.setup.min_replies {
    result == counted
  }

  found = try db.surveys.get(survey_id)
  if found.stage is not :closed(_) { return none }
  stored = try db.tallies.get((survey_id, area_id))
  said = try stored.read(private_rows.read_as(area_id))
  if said.replies >= found.setup.min_replies { copy said } else { none }
}

// This is the only way to learn anything of another person's prediction. `position` is the
// question's, among those of this area.
pub inline fn published_median(db: State, survey_id: Str, area_id: Str, position: Size) -> Tenths? {
  claim if result is not none { facts.is_published(db, survey_id, area_id) }
  claim if result is some(median) {
    ranking.median_of(facts.percents(db, survey_id, area_id, position)) == median
  }

  claim if facts.is_valid(db) and facts.is_published(db, survey_id, area_id) { result is not none }

  if published_tally(db, survey_id, area_id) is none { return none }
  percents = db.predictions.keys_in(:under((survey_id, area_id))).map(key => {
    stored = db.predictions.get(key) else never
    prediction = stored.read(private_rows.read_as(stored.owner)) else never
    prediction.percents[position]
  })

  if percents.is_empty() { none } else { ranking.median(percents) }
}

// ## Visits

pub fn may_release_visit(user: User, engineer_id: Str) -> Bool {
  allows(user.role, :run_surveys) or (allows(user.role, :visit) and user.id == engineer_id)
}

// ## Fixes

// `member` is none if their account has been deleted.
pub fn may_own_fix(member: Member?) -> Bool {
  member is some(found) and not found.disabled and allows(found.role, :own_fix)
}

pub fn owns(user: User, fix: Fix) -> Bool {
  allows(user.role, :own_fix) and fix.assignment.owner_id == user.id
}

pub fn permit_owner(user: User, fix: Fix) {
  if not owns(user, fix) { fail calls.forbidden(refusal(:own_fix)) }
}
