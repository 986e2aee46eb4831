// What each crew said the last time that it was asked a question.
import unicode
import ./ranking { LastTime, Tenths }
import ./readings
import ./state { State }
import ./survey { Survey }

// Surveys with no number come first, by closing day, and then the rest by their numbers.
type Turn = (Bool, Int)

// A closed survey. `question_keys` saves looking in it for a question that it didn't ask.
pub data Earlier { id: Text, survey: Survey, turn: Turn, question_keys: Set<Text> }

// Returns the closed surveys that asked their crews before this one did, latest first. Of two that
// tie, the one that was written last is first.
pub fn surveys_before(db: State, id: Str) -> List<Earlier> {
  own_turn = turn_of(db, id) else return []
  var earlier = db.surveys.keys_in(:all).filter_map(other_id => {
    turn = try turn_of(db, other_id)
    if turn >= own_turn { return none }
    survey = try db.surveys.get(other_id)
    question_keys = Set.of(survey.questions.map(it => unicode.name_key(it.wording.text)))
    Earlier { id: other_id, survey, turn, question_keys }
  })

  earlier.sort_by(it => it.turn)
  earlier.reversed()
}

// Only a closed survey has one.
fn turn_of(db: State, id: Str) -> Turn? {
  some(:closed(day)) = db.surveys.get(id)?.stage else return none
  if db.askings.get(id) is some(number) { (true, number) } else { (false, day.start_of_day().ms()) }
}

// `reported` is what the crew says now. A survey that left the area out is passed over, just like
// one that didn't ask it, or this would tell which area that was.
pub fn find(
  db: State,
  earlier: [Earlier],
  area_id: Str,
  question: Str,
  reported: Tenths,
) -> LastTime? {
  key = unicode.name_key(question)
  for it in earlier {
    if not it.question_keys.has(key) or not it.survey.setup.area_ids.has(area_id) { continue }
    reading = readings.find(db, it.id, it.survey, area_id, question) else continue
    return LastTime {
      title: it.survey.setup.title,
      change: Int(reported) - reading.reported,
      reading,
    }
  }

  none
}
