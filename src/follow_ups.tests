import calls { ExportCall }
import server/scenarios
import ./areas
import ./helpers/accounts { id_of }
import ./helpers/steps { plan_for, predict, refusal, send_to_engineers }
import ./main { play }
import ./people
import ./stages
import ./trial { Crew, Trial, air, march, new_trial }

with scenarios

const dust = "Can you see dust?"

// Returns a fix that's done.
fn done_on(trial: Trial, survey_id: Str, crew: Crew, question: Str) -> Text {
  id = trial.grace.send(trial.raising(survey_id, crew.area_id, question, trial.duct()))
  trial.mark_done(id)
  id
}

fn asking_again(trial: Trial, ids: [Text]) -> ExportCall<Text> {
  Server.follow_ups.ask_again(Seen.of(ids.map(id => trial.fix(id).version)))
}

test "the draft asks each question once, in its fixes' areas, with the highest minimum" {
  play(() => {
    trial = new_trial()
    (north, south) = (copy trial.north.area_id, copy trial.south.area_id)
    dusty = trial.answered("Dust", trial.north, 5, 5, questions: [dust], min_replies: 5)
    trial.close(dusty)
    ids = [
      done_on(trial, trial.february, trial.north, air),
      done_on(trial, dusty, trial.north, dust),
      done_on(trial, trial.february, trial.south, air),
    ]

    before = ids.map(id => trial.fix(id))
    id = trial.grace.send(asking_again(trial, ids))
    plan = plan_for(trial.grace, id)
    expect plan.setup.area_ids == [north, south] and plan.setup.min_replies == 5
    expect plan.questions.map(it => (copy it.wording.text, copy it.wording.only_in))
      == [(air, [north, south]), (dust, [north])]
    expect ids.map(it => trial.fix(it)) == before

    send_to_engineers(trial.grace, id)
    predict(trial.joseph, id, north, [20, 20])
    expect refusal(trial.grace, Server.stages.ask_crews(id, march(12)))
      == "No engineer has predicted South yet."
    predict(trial.joseph, id, south, [20])
    trial.grace.send(Server.stages.ask_crews(id, march(12)))
  })
}

test "a question is asked once however it's spelled or ticked, and in order of topic" {
  terms = state.fix_at(:worked, 1).terms
  wordings = wordings_for([
    Terms { ..terms, question: "Still?", topic: :airflow },
    Terms { ..terms, question: "STILL? ", topic: :dust, area_id: "south" },
    terms,
    terms,
  ])

  expect wordings == [
    Wording { topic: :heat, text: "Hot?", only_in: ["north"] },
    Wording { topic: :airflow, text: "Still?", only_in: ["north", "south"] },
  ]
}

test "only an officer asks again, about fixes that are done and haven't changed" {
  play(() => {
    trial = new_trial()
    (open_id, done_id) = (trial.raise_duct(), done_on(trial, trial.february, trial.south, air))
    expect trial.joseph.send(asking_again(trial, [done_id])) fails e and e.kind is :forbidden
    expect refusal(trial.grace, asking_again(trial, [])) == "Tick at least one fix."
    expect refusal(trial.grace, asking_again(trial, [done_id, open_id]))
      == "The crews can only be asked again about a fix that's done."

    as_seen = asking_again(trial, [done_id])
    trial.close(trial.answered("March", trial.south, 3, 3))
    trial.mark_done(done_id)
    expect trial.grace.send(as_seen) fails e and e.code == "changed_elsewhere"
  })
}

test "asking again is refused for a retired area" {
  play(() => {
    trial = new_trial()
    id = done_on(trial, trial.february, trial.south, air)
    miner_ids = List.filled_by(5, seat => id_of(trial.grace, "South-{seat}"))
    trial.grace.send(Server.people.move(miner_ids, trial.north.area_id))
    trial.grace.send(Server.areas.set_retired(trial.south.area_id, true))
    expect refusal(trial.grace, asking_again(trial, [id])) == "South has been retired."
  })
}

test "asking again takes 40 questions, and no more" {
  set_time_limit(2m)
  play(() => {
    trial = new_trial()
    questions = List.filled_by(40, i => "Trouble {i}?")
    long = trial.answered("Long", trial.north, 3, 3, questions: questions.map(it => it[..]))
    trial.close(long)
    ids = questions.map(question => done_on(trial, long, trial.north, question))
    expect plan_for(trial.grace, trial.grace.send(asking_again(trial, ids))).questions.size == 40
    extra = done_on(trial, trial.february, trial.north, air)
    expect refusal(trial.grace, asking_again(trial, ids + [extra]))
      == "A survey can have up to 40 questions."
  })
}
