// How a miner answers.
import calls
import server/backend { Tx, User }
import ../share/mine_time
import ./access
import ./areas
import ./facts
import ./roles { Role }
import ./state { Receipt, State }
import ./survey { Question, Survey }

pub data Ballot { area_id: Text, area: Text, questions: List<Question>, min_replies: Int }

// Where a miner stands while the crews are being asked.
pub type Turn = asked(Ballot) | waiting | answered | predicted | no_area | not_surveyed(area: Text)

// It's about the area where the miner works, and promises the minimum that the results will keep.
pub spec fn is_ballot_for(db: State, user: User, survey: Survey, ballot: Ballot) -> Bool {
  db.postings.row(user.id)?.area_id == ballot.area_id
    and db.areas.row(ballot.area_id)?.name == ballot.area
    and ballot.questions == survey.questions_in(ballot.area_id)
    and ballot.min_replies == survey.setup.min_replies
}

pub fn turn(db: State, user: User, id: Str, survey: Survey) -> Turn {
  // This comes first, since it may be an officer who is signed in as them.
  if db.waits.has(user.id) { return :waiting }
  if access.has_replied(db, user, id) { return :answered }
  if access.has_predicted(db, user, id, survey) { return :predicted }
  area_id = db.postings.get(user.id)?.area_id else return :no_area
  area = areas.name_of(db, area_id)
  if not survey.setup.area_ids.has(area_id) { return :not_surveyed(area) }
  questions = survey.questions_in(area_id)
  :asked(Ballot { area_id, area, questions, min_replies: survey.setup.min_replies })
}

// In a small crew, a count under the minimum would tell who had replied.
pub fn count_if_enough(db: State, id: Str, survey: Survey, area_id: Str) -> Int? {
  count = db.receipts.count_by(it => it.area, (id, area_id))
  if count >= survey.setup.min_replies { count } else { none }
}

// `area_id` is the area that the miner was asked about, and `answers` is true for each yes.
export mutation send(
  user: User,
  edit db: State,
  edit tx: Tx,
  id: Text,
  area_id: Text,
  answers: List<Bool>,
) {
  // A miner who is being asked, and answers every question, is never turned away.
  claim succeeds
    == (user.role == Role.miner.rank()
      and (old db).surveys.row(id) is some(saved)
      and saved.stage is :answering(last_day)
      and old tx.now < mine_time.end_of(last_day)
      and saved.setup.area_ids.has(area_id)
      and (old db).postings.row(user.id)?.area_id == area_id
      and (old db).waits.row(user.id) is none
      and (old db).receipts.row((id, user.id)) is none
      and (every surveyed in saved.setup.area_ids {
        (old db).predictions.row((id, surveyed, user.id)) is none
      })
      and answers.size == saved.questions_in(area_id).size)

  claim if succeeds { facts.adds_reply(old db, db, id, area_id, answers) }

  // Nothing else of the reply is kept in the tables, apart from a receipt.
  claim identical(db, State { ..old db, receipts: db.receipts, tallies: db.tallies })

  survey = access.survey_to(db, user, id, :answer)
  is_open = survey.stage is :answering(last_day) and tx.now < mine_time.end_of(last_day)
  if not is_open {
    fail calls.invalid("This survey has closed, so your answers weren't counted.")
  }

  ballot = match turn(db, user, id, survey) {
    :asked(offered) if offered.area_id == area_id => offered
    :waiting => fail calls.forbidden(
      "A second safety officer or an admin must confirm you before you can answer."
    )
    :answered => fail calls.invalid("You've already answered this survey.")
    :predicted =>
      fail calls.forbidden("You predicted this survey as an engineer, so you can't answer it.")
    else => fail calls.forbidden("You can only answer for the area where you work now.")
  }

  if answers.size != ballot.questions.size { fail calls.invalid("Answer every question.") }
  db.receipts.insert((id, user.id), Receipt { area_id })
  access.add_to_tally(edit db, id, area_id, answers)
}
