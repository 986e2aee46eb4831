// The mine in which fixes are tried. It's 1 March 2027.
import calls { ExportCall, Seen }
import time
import server/scenarios { TestClient }
import ../share/figures { percent }
import ./areas
import ./fix_list { ListedFix }
import ./fixes { Proposal, Version }
import ./helpers/accounts { added }
import ./helpers/steps {
  close_survey, plan_for, predict, results_for, send_to_engineers, sheet_for, write_draft,
}
import ./replies
import ./stages
import ./survey { MinReplies, Percent, Setup, Wording }

pub const air = "Does the air feel still?"
pub const heat = "Is it too hot?"

pub fn march(day: Int) -> time.Date { time.Date { year: 2027, month: 3, day } }

pub data Crew { area_id: Text, miners: List<TestClient> }

// Grace is a safety officer, and Joseph and Natasha are engineers. `february` is a closed survey:
//
//           air      predicted   heat
//   North   8 of 9   20%         0 of 9
//   South   5 of 5   100%        0 of 5
//   Pump Chamber had 2 replies.
pub data Trial {
  grace: TestClient,
  joseph: TestClient,
  joseph_id: Text,
  natasha: TestClient,
  natasha_id: Text,
  north: Crew,
  south: Crew,
  pump: Crew,
  february: Text = "",
}

// The same people and areas, with no survey yet.
pub fn before_february() -> Trial {
  grace = added("Grace", :officer).0
  (joseph, joseph_id) = added("Joseph", :engineer)
  (natasha, natasha_id) = added("Natasha", :engineer)
  Trial {
    north: new_crew(grace, "North", 10),
    south: new_crew(grace, "South", 5),
    pump: new_crew(grace, "Pump Chamber", 2),
    grace,
    joseph,
    joseph_id,
    natasha,
    natasha_id,
  }
}

pub fn new_trial() -> Trial {
  var trial = before_february()
  id = trial.predicted("February", [trial.north, trial.south, trial.pump], [air, heat])
  predict(trial.joseph, id, trial.south.area_id, [100, 100])
  trial.grace.send(Server.stages.ask_crews(id, march(5)))
  for (crew, yeses, count) in [(trial.north, 8, 9), (trial.south, 5, 5), (trial.pump, 2, 2)] {
    for seat in 0..count {
      crew.miners[seat].send(Server.replies.send(id, crew.area_id, [seat < yeses, false]))
    }
  }

  trial.close(id)
  trial.february = id
  trial
}

fn new_crew(officer: TestClient, name: Str, size: Int) -> Crew {
  area_id = officer.send(Server.areas.add(name))
  Crew {
    miners: List.filled_by(size, seat => added("{name.cut(' ').0}-{seat}", area_id: area_id).0),
    area_id,
  }
}

// Returns a survey for which Joseph has predicted 20% throughout. Its questions stay in this order.
pub fn Trial.predicted(
  self,
  title: Str,
  crews: [Crew],
  questions: [Str],
  min_replies: MinReplies = 3,
  south_only: Str? = none,
) -> Text {
  area_ids = crews.map(it => copy it.area_id)
  var wordings = questions.map(text => Wording { topic: :airflow, text })
  if south_only is some(text) {
    wordings.push(Wording { topic: :airflow, text, only_in: [@south.area_id] })
  }

  id = write_draft(@grace, Setup { title, area_ids, min_replies }, wordings)
  @send_to_joseph(id)
  id
}

// Has Joseph predict 20% throughout this draft.
pub fn Trial.send_to_joseph(self, id: Str) {
  area_ids = plan_for(@grace, id).setup.area_ids
  send_to_engineers(@grace, id)
  for area_id in area_ids {
    predict(@joseph, id, area_id, sheet_for(@joseph, id, area_id).questions.map(_ => Percent(20)))
  }
}

// Returns a survey that's still open, in which `yeses` of `count` have said yes to every question.
pub fn Trial.answered(
  self,
  title: Str,
  crew: Crew,
  yeses: Int,
  count: Int,
  questions: [Str] = [air],
  last_day: time.Date = march(12),
  min_replies: MinReplies = 3,
) -> Text {
  id = @predicted(title, [crew], questions, min_replies: min_replies)
  @grace.send(Server.stages.ask_crews(id, last_day))
  for seat in 0..count {
    crew.miners[seat].send(Server.replies.send(id, crew.area_id, questions.map(_ => seat < yeses)))
  }

  id
}

pub fn Trial.close(self, id: Str) { close_survey(@grace, id) }

pub fn Trial.duct(self) -> Proposal {
  Proposal { text: "Extend the duct", owner_id: @joseph_id, due: march(10), target: 30 }
}

// Returns the call that would raise a fix on this question of a closed survey.
pub fn Trial.raising(
  self,
  id: Str,
  area_id: Str,
  question: Str,
  proposal: Proposal,
) -> ExportCall<Text> {
  finding = results_for(@grace, id).findings.first_where(it => it.question == question)
    else panic("no area has that finding")
  Server.fixes.raise(id, area_id, finding.question_id, proposal)
}

// Returns the id of the fix that the ticket calls F.
pub fn Trial.raise_duct(self) -> Text {
  @grace.send(@raising(@february, @north.area_id, air, @duct()))
}

pub fn Trial.fix(self, id: Str) -> ListedFix { @grace.send(Server.fix_list.one(id)) }

// The fix as it is now, for an action to send.
pub fn Trial.seen(self, id: Str) -> Seen<Version> { Seen.of(@fix(id).version) }

pub fn Trial.mark_done(self, id: Str, note: Str = "It's extended") {
  @joseph.send(Server.fixes.mark_done(@seen(id), note))
}

pub fn Trial.history(self, id: Str) -> List<Text> {
  @fix(id).history.map(line => match line.step {
    :raised(author, to) => "{author} raised it for {to.owner} {to.due}"
    :reassigned(author, from, to) =>
      "{author} changed {from.owner} {from.due} to {to.owner} {to.due}"
    :done(author, note) => "{author} did it: {note}"
    :dropped(author, reason) => "{author} dropped it: {reason}"
    :judged(said, due_again) => {
      outcome = if due_again is some(due) { "it's due {due}" } else { "it worked" }
      "{said.survey} said {percent(said.reported)} ({said.yes_count} of {said.replies}), so {outcome}"
    }
  })
}
