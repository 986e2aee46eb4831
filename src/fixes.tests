import tasks
import server/scenarios { TestClient }
import ./account { signed_in }
import ./areas
import ./main { play }
import ./mine { results_for }
import ./people { id_of }
import ./trial { air, heat, march, new_trial }

with scenarios

// Returns the message of the call's refusal, or "" if it works.
pub fn refusal<T: Owned>(person: TestClient, call: calls.ExportCall<T>) -> Text {
  _ = person.send(call) catch e { return e.message }
  ""
}

test "a target is below the reported percentage, whatever the surprise" {
  play(() => {
    trial = new_trial()
    for (crew, reported, highest) in [(trial.north, "88.9%", 88), (trial.south, "100%", 99)] {
      too_high = Proposal { ..trial.duct(), target: highest + 1 }
      expect refusal(trial.joseph, trial.raising(trial.february, crew.area_id, air, too_high))
        == "Choose a target below the {reported} that the crew reported."
      just_under = Proposal { ..trial.duct(), target: highest }
      _ = trial.joseph.send(trial.raising(trial.february, crew.area_id, air, just_under))
    }

    expect results_for(trial.grace, trial.february).places.map(it => copy it.area) == ["North"]
  })
}

test "a fix needs a yes, an engineer who isn't disabled, and a due day within a year" {
  play(() => {
    trial = new_trial()
    (id, north, duct) = (copy trial.february, copy trial.north.area_id, trial.duct())
    expect refusal(trial.grace, trial.raising(id, north, heat, duct))
      == "Nobody there said yes to that, so there's nothing to fix."
    expect trial.north.miners[0].send(trial.raising(id, north, air, duct)) fails e
      and e.kind is :forbidden

    signed_in("admin").send(Server.people.set_disabled(trial.natasha_id, true))
    for owner_id in [id_of(trial.grace, "Grace"), copy trial.natasha_id, "nobody"] {
      expect refusal(trial.grace, trial.raising(id, north, air, Proposal { ..duct, owner_id }))
        == "Choose a ventilation engineer who isn't disabled."
    }

    last = each(0, 365)
    for (days, answer) in [
      (-1, "That day has already passed."),
      (366, "Choose a day within a year."),
      (last, ""),
    ] {
      due = march(1).plus_days(days) else never
      expect refusal(trial.grace, trial.raising(id, north, air, Proposal { ..duct, due })) == answer
    }
  })
}

test "a fix says what will be done in up to 500 characters" {
  expect FixText.of("é".repeat(500)) is not none
  expect FixText.of("e".repeat(501)) is none and FixText.of(" ") is none
}

test "an area that was left out, one that wasn't asked and an open survey get the same refusal" {
  play(() => {
    trial = new_trial()
    (east, open_id) =
      (trial.grace.send(Server.areas.add("East")), trial.answered("March", trial.north, 5, 5))
    :progress(progress) = mine.body_for(trial.grace, open_id) else never
    for call in [
      trial.raising(trial.february, trial.pump.area_id, air, trial.duct()),
      trial.raising(trial.february, trial.pump.area_id, heat, trial.duct()),
      trial.raising(trial.february, east, air, trial.duct()),
      Server.fixes.raise(open_id, trial.north.area_id, progress.questions[0].id, trial.duct()),
    ] {
      expect trial.grace.send(call) fails e
        and e.kind is :not_found
        and e.message == "That finding isn't in this survey's results."
    }
  })
}

test "an area has one unfinished fix for a question, across surveys and however it's spelled" {
  play(() => {
    (trial, respelled) = (new_trial(), "does the AIR feel still?")
    other = trial.answered("January", trial.north, 3, 3, questions: [respelled])
    trial.close(other)
    _ = trial.raise_duct()
    for (id, question) in [(copy trial.february, air), (other, respelled)] {
      expect refusal(trial.natasha, trial.raising(id, trial.north.area_id, question, trial.duct()))
        == "That area already has an unfinished fix for this question."
    }
  })
}
