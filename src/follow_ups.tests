import calls { ExportCall }
import server/scenarios
import ./areas
import ./helpers/accounts { id_of }
import ./helpers/mine { Mine, air, march, mine_after_february }
import ./helpers/rows { fix_at }
import ./helpers/steps { plan_for, predict, refusal, send_to_engineers }
import ./main { play }
import ./people
import ./stages

with scenarios

const dust = "Can you see dust?"

// Returns a fix that's done.
fn done_on(mine: Mine, survey_id: Str, area_id: Str, question: Str) -> Text {
  id = mine.grace.send(mine.raising(survey_id, area_id, question, mine.duct()))
  mine.mark_done(id)
  id
}

fn asking_again(mine: Mine, ids: [Text]) -> ExportCall<Text> {
  Server.follow_ups.ask_again(Seen.of(ids.map(id => mine.fix(id).version)))
}

test "the draft asks each question once, in its fixes' areas, with the highest minimum" {
  play(() => {
    mine = mine_after_february()
    (north, south) = (copy mine.north, copy mine.south)
    dusty = mine.answered("Dust", mine.north, 5, 5, questions: [dust], min_replies: 5)
    mine.close(dusty)
    ids = [
      done_on(mine, mine.february, mine.north, air),
      done_on(mine, dusty, mine.north, dust),
      done_on(mine, mine.february, mine.south, air),
    ]

    before = ids.map(id => mine.fix(id))
    id = mine.grace.send(asking_again(mine, ids))
    plan = plan_for(mine.grace, id)
    expect plan.setup.area_ids == [north, south] and plan.setup.min_replies == 5
    expect plan.questions.map(it => (copy it.wording.text, copy it.wording.only_in))
      == [(air, [north, south]), (dust, [north])]
    expect ids.map(it => mine.fix(it)) == before

    send_to_engineers(mine.grace, id)
    predict(mine.joseph, id, north, [20, 20])
    expect refusal(mine.grace, Server.stages.ask_crews(id, march(12)))
      == "No engineer has predicted South yet."
    predict(mine.joseph, id, south, [20])
    mine.ask_crews(id, march(12))
  })
}

test "a question is asked once however it's spelled or ticked, and in order of topic" {
  terms = fix_at(:worked, 1).terms
  wordings = wordings_for([
    Terms { ..terms, question: "Still?", topic: :airflow },
    Terms { ..terms, question: "STILL? ", topic: :dust, area_id: "south" },
    terms,
    terms,
  ])

  expect wordings == [
    Wording { topic: :heat, text: "Hot?", only_in: ["north"] },
    Wording { topic: :airflow, text: "Still?", only_in: ["north", "south"] },
  ]
}

test "only an officer asks again, about fixes that are done and haven't changed" {
  play(() => {
    mine = mine_after_february()
    (open_id, done_id) = (mine.raise_duct(), done_on(mine, mine.february, mine.south, air))
    expect mine.joseph.send(asking_again(mine, [done_id])) fails e and e.kind is :forbidden
    expect refusal(mine.grace, asking_again(mine, [])) == "Tick at least one fix."
    expect refusal(mine.grace, asking_again(mine, [done_id, open_id]))
      == "The crews can only be asked again about a fix that's done."

    as_seen = asking_again(mine, [done_id])
    mine.close(mine.answered("March", mine.south, 3, 3))
    mine.mark_done(done_id)
    expect mine.grace.send(as_seen) fails e and e.code == "changed_elsewhere"
  })
}

test "asking again is refused for a retired area" {
  play(() => {
    mine = mine_after_february()
    id = done_on(mine, mine.february, mine.south, air)
    miner_ids = List.filled_by(5, seat => id_of(mine.grace, "South-{seat}"))
    mine.grace.send(Server.people.move(miner_ids, mine.north))
    mine.grace.send(Server.areas.set_retired(mine.south, true))
    expect refusal(mine.grace, asking_again(mine, [id])) == "South has been retired."
  })
}

test "asking again takes 40 questions, and no more" {
  set_time_limit(2m)
  play(() => {
    mine = mine_after_february()
    questions = List.filled_by(40, i => "Trouble {i}?")
    long = mine.answered("Long", mine.north, 3, 3, questions: questions.map(it => it[..]))
    mine.close(long)
    ids = questions.map(question => done_on(mine, long, mine.north, question))
    expect plan_for(mine.grace, mine.grace.send(asking_again(mine, ids))).questions.size == 40
    extra = done_on(mine, mine.february, mine.north, air)
    expect refusal(mine.grace, asking_again(mine, ids + [extra]))
      == "A survey can have up to 40 questions."
  })
}
