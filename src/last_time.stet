// What each crew said the last time that it was asked a question.
import ../share/text_key
import ./facts
import ./ranking { Tenths }
import ./reading { LastTime, Said }
import ./readings
import ./state { State }
import ./survey { Survey }

// Unnumbered surveys (older_data.stet) come first, by closing day, and then the rest by number.
type Turn = (Bool, Int)

// A closed survey. `question_keys` saves looking in it for a question that it didn't ask.
pub data Earlier { id: Text, survey: Survey, turn: Turn, question_keys: Set<Text> }

// Returns the closed surveys that asked their crews before this one did, latest first. Of two that
// tie, the one that was written last is first.
pub fn surveys_before(db: State, id: Str) -> List<Earlier> {
  claim is_past_of(db, id, result)

  own_turn = turn_of(db, id) else return []
  ids = db.surveys.keys_in(:all)
  var earlier = List<Earlier>()
  for done, other_id in ids {
    invariant every it in earlier {
      facts.asked_before(db, it.id, id) and is_as_saved(db, it) and turn_of(db, it.id) == it.turn
    }

    invariant every passed in ids[..done] {
      if facts.asked_before(db, passed, id) {
        any it in earlier { it.id == passed }
      }
    }

    turn = turn_of(db, other_id) else continue
    if turn >= own_turn { continue }
    survey = db.surveys.get(other_id) else never
    question_keys = Set.of(survey.questions.map(it => text_key.of(it.wording.text)))
    earlier.push(Earlier { id: other_id, survey, turn, question_keys })
  }

  earlier.sort_by(it => it.turn)
  earlier.reverse()
  earlier
}

// Only a closed survey has one.
fn turn_of(db: State, id: Str) -> Turn? {
  some(:closed(day)) = db.surveys.get(id)?.stage else return none
  if db.askings.get(id) is some(number) { (true, number) } else { (false, day.start_of_day().ms()) }
}

// `reported` is what the crew says now. A survey that left the area out is passed over, just like
// one that didn't ask it, or this would tell which area that was.
pub fn find(
  db: State,
  earlier: [Earlier],
  area_id: Str,
  question: Str,
  reported: Tenths,
) -> LastTime? {
  claim every id: Text {
    if facts.is_valid(db) and is_past_of(db, id, earlier) {
      facts.is_last_time(db, id, area_id, question, reported, result)
    }
  }

  key = text_key.of(question)
  for done, it in earlier {
    invariant every passed in earlier[..done] {
      if facts.is_valid(db) and is_as_saved(db, passed) {
        not facts.has_finding(db, passed.id, area_id, question)
      }
    }

    if not it.question_keys.has(key) or not it.survey.setup.area_ids.has(area_id) { continue }
    reading = readings.find(db, it.id, it.survey, area_id, question) else continue
    return LastTime {
      change: Int(reported) - reading.reported,
      said: Said { title: it.survey.setup.title, reading },
    }
  }

  none
}

// ## What the claims above say

// These are just the closed surveys that asked before `id`, latest first.
pub spec fn is_past_of(db: State, id: Str, earlier: [Earlier]) -> Bool {
  opaque
  (every it in earlier { facts.asked_before(db, it.id, id) and is_as_saved(db, it) })
    and (every other_id: Text {
      if facts.asked_before(db, other_id, id) {
        any it in earlier { it.id == other_id }
      }
    })
    and every i in 0..earlier.size {
      every j in i..earlier.size { not facts.asked_before(db, earlier[i].id, earlier[j].id) }
    }
}

spec fn is_as_saved(db: State, earlier: Earlier) -> Bool {
  db.surveys.row(earlier.id) == earlier.survey and every question in earlier.survey.questions {
    earlier.question_keys.has(text_key.of(question.wording.text))
  }
}
