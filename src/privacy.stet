// Proves that what's hidden makes no difference to what a reader is sent. Nothing calls this code.
// Each proof asks for a screen, replaces a secret with any other value, and asks again.
import server/backend { Tx, User }
import server/private_rows { Private }
import ./replies
import ./roles { Role }
import ./state { Receipt, State }
import ./survey { Prediction }
import ./surveys
import ./tally { Tally }

type Outcome<T, E> = replied(T) | refused(E)

fn outcome<T, E>(ask: fn() -> T fails E) -> Outcome<T, E> {
  :replied(ask() catch refusal { return :refused(refusal) })
}

// Until a survey closes, its screen shows nobody anything of any crew's answers.
pub fn answers_are_hidden(
  edit db: State,
  user: User,
  id: Text,
  key: (Text, Text),
  other: Private<Tally>,
) -> ProofOnly<Bool> fails nothing {
  claim result

  if db.surveys.get(id)?.stage is some(:closed(_)) { return proof_only(true) }
  before = outcome(() => surveys.one(user, db, id))
  db.tallies.put(key, other)
  after = outcome(() => surveys.one(user, db, id))
  proof_only(identical(before, after))
}

// Until a survey closes, its screen shows an engineer or a miner nothing of another's prediction.
// An officer's lists who has predicted, by a walk that a proof can't compare.
pub fn predictions_are_hidden(
  edit db: State,
  user: User,
  id: Text,
  key: (Text, Text, Text),
  other: Private<Prediction>,
) -> ProofOnly<Bool> fails nothing {
  claim result

  if db.surveys.get(id)?.stage is some(:closed(_)) { return proof_only(true) }
  if key.2 == user.id or user.role >= Role.officer.rank() { return proof_only(true) }
  before = outcome(() => surveys.one(user, db, id))
  db.predictions.put(key, other)
  after = outcome(() => surveys.one(user, db, id))
  proof_only(identical(before, after))
}

// A survey's screen doesn't show an engineer or a miner whether someone else has replied. An
// officer's has a count, once there are enough.
pub fn replying_is_hidden(
  edit db: State,
  user: User,
  id: Text,
  key: (Text, Text),
  other: Receipt?,
) -> ProofOnly<Bool> fails nothing {
  claim result

  if key.1 == user.id or user.role >= Role.officer.rank() { return proof_only(true) }
  before = outcome(() => surveys.one(user, db, id))
  if other is some(receipt) { db.receipts.put(key, receipt) } else { db.receipts.remove(key) }
  after = outcome(() => surveys.one(user, db, id))
  proof_only(identical(before, after))
}

// Nor does it show anyone, even an officer, whether another reply has come from an area that still
// has too few.
pub fn short_counts_are_hidden(
  edit db: State,
  user: User,
  id: Text,
  miner_id: Text,
  receipt: Receipt,
) -> ProofOnly<Bool> fails nothing {
  claim result

  survey = db.surveys.get(id) else return proof_only(true)
  if miner_id == user.id or db.receipts.has((id, miner_id)) { return proof_only(true) }
  before = outcome(() => surveys.one(user, db, id))
  spec earlier = db
  db.receipts.put((id, miner_id), receipt)
  count = db.receipts.count_by(it => it.area, (id, receipt.area_id))
  if count >= survey.setup.min_replies { return proof_only(true) }
  prove every area_id: Text {
    replies.count_if_enough(db, id, survey, area_id)
      == replies.count_if_enough(earlier, id, survey, area_id)
  }

  after = outcome(() => surveys.one(user, db, id))
  proof_only(identical(before, after))
}

// Whoever is signed in as a waiting miner may be an officer. Neither a survey's screen nor the list
// shows them whether that miner has replied.
pub fn waiting_hides_own_reply(
  edit db: State,
  user: User,
  id: Text,
  key: (Text, Text),
  other: Receipt?,
) -> ProofOnly<Bool> fails nothing {
  claim result

  if not db.waits.has(user.id) or user.role != Role.miner.rank() { return proof_only(true) }
  before = (outcome(() => surveys.one(user, db, id)), outcome(() => surveys.list(user, db)))
  if other is some(receipt) { db.receipts.put(key, receipt) } else { db.receipts.remove(key) }
  after = (outcome(() => surveys.one(user, db, id)), outcome(() => surveys.list(user, db)))
  proof_only(identical(before, after))
}

// Nor does the refusal of a reply.
pub fn refusal_hides_own_reply(
  edit db: State,
  edit tx: Tx,
  user: User,
  id: Text,
  area_id: Text,
  answers: List<Bool>,
  other: Receipt?,
) -> ProofOnly<Bool> fails nothing {
  claim result

  if not db.waits.has(user.id) { return proof_only(true) }
  before = outcome(() => replies.send(user, edit db, edit tx, id, area_id, answers))
  key = (id, user.id)
  if other is some(receipt) { db.receipts.put(key, receipt) } else { db.receipts.remove(key) }
  after = outcome(() => replies.send(user, edit db, edit tx, id, area_id, answers))
  proof_only(before is :refused(_) and identical(before, after))
}
