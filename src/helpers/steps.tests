// The steps of a survey, as the page would send them, for any scene.
import calls { Edit, ExportCall, Seen }
import server/scenarios { TestClient }
import ../../share/figures { percent }
import ../drafts { Plan }
import ../predictions { Guess, Sheet }
import ../reading { Reading, Said }
import ../results { Results }
import ../stages
import ../survey { Percent, Setup, Wording }
import ../surveys { Body, Summary }

// Returns the message of the call's refusal, or "" if it works.
pub fn refusal<T: Owned>(sender: TestClient, call: ExportCall<T>) -> Text {
  _ = sender.send(call) catch e { return e.message }
  ""
}

// ## What a person is sent

pub fn body_for(person: TestClient, id: Str) -> Body { person.send(Server.surveys.one(id)).body }

pub fn plan_for(officer: TestClient, id: Str) -> Plan {
  :editor(editor) = body_for(officer, id) else panic("it isn't a draft")
  editor.plan
}

pub fn sheet_for(engineer: TestClient, id: Str, area_id: Str) -> Sheet {
  :sheets(sheets) = body_for(engineer, id) else panic("they aren't being asked to predict")
  sheets.first_where(sheet => sheet.area_id == area_id) else panic("that area isn't surveyed")
}

pub fn results_for(person: TestClient, id: Str) -> Results {
  :results(results) = body_for(person, id) else panic("it hasn't closed")
  results
}

pub fn figures_of(said: Said) -> Text {
  Reading { reported, yes_count, replies, .. } = said.reading
  "{percent(reported)} ({yes_count} of {replies})"
}

// The survey as it is now, for Close or Delete to send.
pub fn seen_by(officer: TestClient, id: Str) -> Seen<Summary> {
  Seen.of(officer.send(Server.surveys.one(id)).summary)
}

// ## What they do

// Returns the new draft's id.
pub fn write_draft(officer: TestClient, setup: Setup, questions: [Wording]) -> Text {
  id = officer.send(Server.drafts.create(setup))
  for wording in questions { officer.send(Server.drafts.add_question(id, wording)) }
  id
}

pub fn send_to_engineers(officer: TestClient, id: Str) {
  officer.send(Server.stages.ask_engineers(id, Seen.of(plan_for(officer, id))))
}

// Returns the call that would save these figures over what the engineer sees now.
pub fn prediction(
  engineer: TestClient,
  id: Str,
  area_id: Str,
  percents: [Percent],
) -> ExportCall<List<Guess>> {
  seen = sheet_for(engineer, id, area_id).guesses
  var guesses = copy seen
  for i, figure in percents { guesses[i].percent = figure }
  Server.predictions.save(id, area_id, Edit.of(seen, guesses))
}

pub fn predict(engineer: TestClient, id: Str, area_id: Str, percents: [Percent]) {
  _ = engineer.send(prediction(engineer, id, area_id, percents))
}

pub fn close_survey(officer: TestClient, id: Str) {
  officer.send(Server.stages.close(seen_by(officer, id)))
}
