import calls { Edit }
import tasks
import server/scenarios { move_clock }
import ./areas
import ./helpers/accounts { id_of, person, signed_in }
import ./helpers/steps { body_for, refusal, results_for }
import ./main { play }
import ./people { Details }
import ./trial { air, heat, march, new_trial }

with scenarios

test "a target is below the reported percentage, whatever the surprise" {
  play(() => {
    trial = new_trial()
    for (crew, reported, highest) in [(trial.north, "88.9%", 88), (trial.south, "100%", 99)] {
      too_high = Proposal { ..trial.duct(), target: highest + 1 }
      expect refusal(trial.joseph, trial.raising(trial.february, crew.area_id, air, too_high))
        == "Choose a target below the {reported} that the crew reported."
      just_under = Proposal { ..trial.duct(), target: highest }
      _ = trial.joseph.send(trial.raising(trial.february, crew.area_id, air, just_under))
    }

    expect results_for(trial.grace, trial.february).places.map(it => copy it.area) == ["North"]
  })
}

test "a fix needs a yes, an engineer who isn't disabled, and a due day within a year" {
  play(() => {
    trial = new_trial()
    (id, north, duct) = (copy trial.february, copy trial.north.area_id, trial.duct())
    expect refusal(trial.grace, trial.raising(id, north, heat, duct))
      == "Nobody there said yes to that, so there's nothing to fix."
    expect trial.north.miners[0].send(trial.raising(id, north, air, duct)) fails e
      and e.kind is :forbidden

    signed_in("admin").send(Server.people.set_disabled(trial.natasha_id, true))
    for owner_id in [id_of(trial.grace, "Grace"), copy trial.natasha_id, "nobody"] {
      expect refusal(trial.grace, trial.raising(id, north, air, Proposal { ..duct, owner_id }))
        == "Choose a ventilation engineer who isn't disabled."
    }

    last = each(0, 365)
    for (days, answer) in [
      (-1, "That day has already passed."),
      (366, "Choose a day within a year."),
      (last, ""),
    ] {
      due = march(1).plus_days(days) else never
      expect refusal(trial.grace, trial.raising(id, north, air, Proposal { ..duct, due })) == answer
    }
  })
}

test "a fix says what will be done in up to 500 characters" {
  expect FixText.of("é".repeat(500)) is not none
  expect FixText.of("e".repeat(501)) is none and FixText.of(" ") is none
}

test "an area that was left out, one that wasn't asked and an open survey get the same refusal" {
  play(() => {
    trial = new_trial()
    (east, open_id) =
      (trial.grace.send(Server.areas.add("East")), trial.answered("March", trial.north, 5, 5))
    :progress(progress) = body_for(trial.grace, open_id) else never
    for call in [
      trial.raising(trial.february, trial.pump.area_id, air, trial.duct()),
      trial.raising(trial.february, trial.pump.area_id, heat, trial.duct()),
      trial.raising(trial.february, east, air, trial.duct()),
      Server.fixes.raise(open_id, trial.north.area_id, progress.questions[0].id, trial.duct()),
    ] {
      expect trial.grace.send(call) fails e
        and e.kind is :not_found
        and e.message == "That finding isn't in this survey's results."
    }
  })
}

test "an area has one unfinished fix for a question, across surveys and however it's spelled" {
  play(() => {
    (trial, respelled) = (new_trial(), "does the AIR feel still?")
    other = trial.answered("January", trial.north, 3, 3, questions: [respelled])
    trial.close(other)
    _ = trial.raise_duct()
    for (id, question) in [(copy trial.february, air), (other, respelled)] {
      expect refusal(trial.natasha, trial.raising(id, trial.north.area_id, question, trial.duct()))
        == "That area already has an unfinished fix for this question."
    }
  })
}

test "a dropped fix keeps its reason, and of two that are then raised at once, one is saved" {
  play(() => {
    trial = new_trial()
    id = trial.raise_duct()
    trial.grace.send(Server.fixes.drop(trial.seen(id), "The stope is being sealed"))
    expect trial.fix(id).outline.state is :dropped and trial.fix(id).offers.is_empty()
    expect trial.history(id)
      == ["Grace raised it for Joseph 2027-03-10", "Grace dropped it: The stope is being sealed"]

    raising = trial.raising(trial.february, trial.north.area_id, air, trial.duct())
    engineers = [copy trial.joseph, copy trial.natasha]
    simulate(only: [], () => {
      sent = tasks.map_index(2, i => engineers[i].post_call(raising))
      expect sent.map(reply => reply.status()).sorted() == [200, 400]
      expect scenarios.stored_rows("fixes").size == 2
    })
  })
}

test "only its owner marks a fix done, and it can then only be dropped" {
  play(() => {
    trial = new_trial()
    id = trial.raise_duct()
    for other in [trial.natasha, trial.grace, signed_in("admin")] {
      expect other.send(Server.fixes.mark_done(trial.seen(id), "Done")) fails e
        and e.kind is :forbidden
    }

    trial.mark_done(id)
    expect trial.fix(id).outline.state is :done
    for (sender, call) in [
      (trial.joseph, Server.fixes.mark_done(trial.seen(id), "Again")),
      (trial.grace, Server.fixes.reassign(trial.seen(id), trial.natasha_id, march(20))),
    ] {
      expect refusal(sender, call) == "That fix isn't open."
    }

    trial.grace.send(Server.fixes.drop(trial.seen(id), "Sealed"))
    expect refusal(trial.grace, Server.fixes.drop(trial.seen(id), "Again"))
      == "That fix is finished, so it can't be dropped."
  })
}

test "an officer changes a fix's owner or due day within the limits, and it can stay overdue" {
  play(() => {
    trial = new_trial()
    id = trial.raise_duct()
    move_clock(10 * 24h)
    for (owner_id, due, answer) in [
      (id_of(trial.grace, "Grace"), march(20), "Choose a ventilation engineer who isn't disabled."),
      (copy trial.natasha_id, march(9), "That day has already passed."),
      (copy trial.natasha_id, march(11).plus_days(366) else never, "Choose a day within a year."),
      (copy trial.joseph_id, march(10), ""),
      (copy trial.natasha_id, march(10), ""),
    ] {
      expect refusal(trial.grace, Server.fixes.reassign(trial.seen(id), owner_id, due)) == answer
      expect trial.fix(id).outline.is_overdue
    }

    trial.grace.send(Server.fixes.reassign(trial.seen(id), trial.natasha_id, march(11)))
    expect not trial.fix(id).outline.is_overdue
    expect trial.history(id)[1..] == [
      "Grace changed Joseph 2027-03-10 to Natasha 2027-03-10",
      "Grace changed Natasha 2027-03-10 to Natasha 2027-03-11",
    ]
  })
}

test "an open fix needs an owner while theirs is disabled or isn't an engineer" {
  play(() => {
    (trial, admin) = (new_trial(), signed_in("admin"))
    id = trial.raise_duct()
    for is_disabled in [true, false] {
      admin.send(Server.people.set_disabled(trial.joseph_id, is_disabled))
      expect trial.fix(id).outline.needs_owner == is_disabled
    }

    was = person(admin, "Joseph").details
    now = Details { ..was, role: each(:miner, :officer) }
    _ = admin.send(Server.people.update(trial.joseph_id, Edit.of(was, now)))
    expect trial.fix(id).outline.needs_owner
    expect signed_in("Joseph").send(Server.fixes.mark_done(trial.seen(id), "Done")) fails e
      and e.kind is :forbidden
    trial.grace.send(Server.fixes.drop(trial.seen(id), "Sealed"))
    expect not trial.fix(id).outline.needs_owner
  })
}

test "an owner whose unused account is deleted keeps their name in the history" {
  play(() => {
    (trial, admin) = (new_trial(), signed_in("admin"))
    _ = admin.send(Server.people.add("peter", Details { name: "Peter", role: :engineer }))
    owner_id = id_of(admin, "peter")
    id = admin.send(trial.raising(trial.february, trial.north.area_id, air, Proposal {
      ..trial.duct(),
      owner_id,
    }))

    admin.send(Server.people.withdraw(owner_id))
    expect trial.fix(id).outline.needs_owner
    expect trial.history(id) == ["Admin raised it for Peter 2027-03-10"]
  })
}

test "an action on a fix that has changed is refused, even if it has changed back" {
  play(() => {
    (trial, admin) = (new_trial(), signed_in("admin"))
    id = trial.raise_duct()
    seen = trial.seen(id)
    for owner_id in [trial.natasha_id, trial.joseph_id] {
      trial.grace.send(Server.fixes.reassign(trial.seen(id), owner_id, march(10)))
    }

    for (sender, call) in [
      (trial.joseph, Server.fixes.mark_done(seen, "Done")),
      (admin, Server.fixes.reassign(seen, trial.natasha_id, march(20))),
      (admin, Server.fixes.drop(seen, "Sealed")),
    ] {
      expect sender.send(call) fails e and e.code == "changed_elsewhere"
    }
  })
}

test "of three who act on a fix at once, one does" {
  play(() => {
    trial = new_trial()
    id = trial.raise_duct()
    actions = [
      (trial.joseph, Server.fixes.mark_done(trial.seen(id), "Done")),
      (trial.grace, Server.fixes.reassign(trial.seen(id), trial.natasha_id, march(20))),
      (signed_in("admin"), Server.fixes.drop(trial.seen(id), "Sealed")),
    ]

    simulate(only: [], () => {
      sent = tasks.map_index(3, i => actions[i].0.post_call(actions[i].1))
      expect sent.count(reply => reply.status() == 200) == 1 and trial.history(id).size == 2
    })
  })
}

test "the server refuses a note or a reason of over 2,000 characters, whatever the page does" {
  play(() => {
    trial = new_trial()
    id = trial.raise_duct()
    longest = "e".repeat(2_000)
    for is_note in [true, false] {
      (sender, call) = if is_note {
        (copy trial.joseph, Server.fixes.mark_done(trial.seen(id), longest))
      } else {
        (copy trial.grace, Server.fixes.drop(trial.seen(id), longest))
      }

      before = trial.fix(id)
      expect sender.post(call.path, call.body.replace(longest, "{longest}e")).status() == 400
      expect trial.fix(id) == before
      expect sender.post(call.path, call.body).status() == 200
    }
  })
}
