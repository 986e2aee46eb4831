// What the saved rows say, in the words that the claims use. None of this is built into the server,
// so it can look inside private rows. The code never calls it, and it calls none of the code that
// it's used to judge.
import server/private_rows
import ./state { State }
import ./survey { Prediction }
import ./tally { Tally }

// ## Predictions

pub spec fn prediction(db: State, id: Str, area_id: Str, engineer_id: Str) -> Prediction? {
  stored = try db.predictions.row((id, area_id, engineer_id))
  try stored.read(private_rows.read_as(stored.owner))
}

// ## Replies

pub spec fn tally(db: State, id: Str, area_id: Str) -> Tally? {
  stored = try db.tallies.row((id, area_id))
  try stored.read(private_rows.read_as(stored.owner))
}

pub spec fn replies(db: State, id: Str, area_id: Str) -> Int {
  tally(db, id, area_id)?.replies else 0
}

// `position` is the question's, among those of this area.
pub spec fn yeses(db: State, id: Str, area_id: Str, position: Int) -> Int {
  counted = tally(db, id, area_id) else return 0
  if 0 <= position < counted.yes_counts.size { counted.yes_counts[position] } else { 0 }
}

// The area has one more reply, and one more yes for just those questions that got one. No other
// area's totals have changed, in this survey or another.
pub spec fn adds_reply(
  before: State,
  after: State,
  id: Str,
  area_id: Str,
  answers: [Bool],
) -> Bool {
  after.tallies.differs_only_at(before.tallies, (id, area_id))
    and tally(after, id, area_id)?.yes_counts.size == answers.size
    and replies(after, id, area_id) == replies(before, id, area_id) + 1
    and every i, is_yes in answers {
      yeses(after, id, area_id, i) == yeses(before, id, area_id, i) + (if is_yes { 1 } else { 0 })
    }
}
