import calls { Edit }
import tasks
import server/scenarios { move_clock }
import ./areas
import ./helpers/accounts { id_of, person, signed_in }
import ./helpers/mine { air, heat, march, mine_after_february }
import ./helpers/steps { body_for, refusal, results_for }
import ./main { play }
import ./people { Details }

with scenarios

test "a target is below the reported percentage, whatever the surprise" {
  play(() => {
    mine = mine_after_february()
    for (area_id, reported, highest) in [(mine.north, "88.9%", 88), (mine.south, "100%", 99)] {
      too_high = Proposal { ..mine.duct(), target: highest + 1 }
      expect refusal(mine.joseph, mine.raising(mine.february, area_id, air, too_high))
        == "Choose a target below the {reported} that the crew reported."
      just_under = Proposal { ..mine.duct(), target: highest }
      _ = mine.joseph.send(mine.raising(mine.february, area_id, air, just_under))
    }

    expect results_for(mine.grace, mine.february).places.map(it => copy it.area) == ["North"]
  })
}

test "a fix needs a yes, an engineer who isn't disabled, and a due day within a year" {
  play(() => {
    mine = mine_after_february()
    (id, north, duct) = (copy mine.february, copy mine.north, mine.duct())
    expect refusal(mine.grace, mine.raising(id, north, heat, duct))
      == "Nobody there said yes to that, so there's nothing to fix."
    expect mine.crew(mine.north)[0].send(mine.raising(id, north, air, duct)) fails e
      and e.kind is :forbidden

    signed_in("admin").send(Server.people.set_disabled(mine.natasha_id, true))
    for owner_id in [id_of(mine.grace, "Grace"), copy mine.natasha_id, "nobody"] {
      expect refusal(mine.grace, mine.raising(id, north, air, Proposal { ..duct, owner_id }))
        == "Choose a ventilation engineer who isn't disabled."
    }

    last = each(0, 365)
    for (days, answer) in [
      (-1, "That day has already passed."),
      (366, "Choose a day within a year."),
      (last, ""),
    ] {
      due = march(1).plus_days(days) else never
      expect refusal(mine.grace, mine.raising(id, north, air, Proposal { ..duct, due })) == answer
    }
  })
}

test "a fix says what will be done in up to 500 characters" {
  expect FixText.of("é".repeat(500)) is not none
  expect FixText.of("e".repeat(501)) is none and FixText.of(" ") is none
}

test "an area that was left out, one that wasn't asked and an open survey get the same refusal" {
  play(() => {
    mine = mine_after_february()
    (east, open_id) =
      (mine.grace.send(Server.areas.add("East")), mine.answered("March", mine.north, 5, 5))
    :progress(progress) = body_for(mine.grace, open_id) else never
    for call in [
      mine.raising(mine.february, mine.pump, air, mine.duct()),
      mine.raising(mine.february, mine.pump, heat, mine.duct()),
      mine.raising(mine.february, east, air, mine.duct()),
      Server.fixes.raise(open_id, mine.north, progress.questions[0].id, mine.duct()),
    ] {
      expect mine.grace.send(call) fails e
        and e.kind is :not_found
        and e.message == "That finding isn't in this survey's results."
    }
  })
}

test "an area has one unfinished fix for a question, across surveys and however it's spelled" {
  play(() => {
    (mine, respelled) = (mine_after_february(), "does the AIR feel still?")
    other = mine.answered("January", mine.north, 3, 3, questions: [respelled])
    mine.close(other)
    _ = mine.raise_duct()
    for (id, question) in [(copy mine.february, air), (other, respelled)] {
      expect refusal(mine.natasha, mine.raising(id, mine.north, question, mine.duct()))
        == "That area already has an unfinished fix for this question."
    }
  })
}

test "a dropped fix keeps its reason, and of two that are then raised at once, one is saved" {
  play(() => {
    mine = mine_after_february()
    id = mine.raise_duct()
    mine.grace.send(Server.fixes.drop(mine.seen(id), "The stope is being sealed"))
    expect mine.fix(id).outline.state is :dropped and mine.fix(id).offers.is_empty()
    expect mine.history(id)
      == ["Grace raised it for Joseph 2027-03-10", "Grace dropped it: The stope is being sealed"]

    raising = mine.raising(mine.february, mine.north, air, mine.duct())
    engineers = [copy mine.joseph, copy mine.natasha]
    simulate(only: [], () => {
      sent = tasks.map_index(2, i => engineers[i].post_call(raising))
      expect sent.map(reply => reply.status()).sorted() == [200, 400]
      expect scenarios.stored_rows("fixes").size == 2
    })
  })
}

test "only its owner marks a fix done, and it can then only be dropped" {
  play(() => {
    mine = mine_after_february()
    id = mine.raise_duct()
    for other in [mine.natasha, mine.grace, signed_in("admin")] {
      expect other.send(Server.fixes.mark_done(mine.seen(id), "Done")) fails e
        and e.kind is :forbidden
    }

    mine.mark_done(id)
    expect mine.fix(id).outline.state is :done
    for (sender, call) in [
      (mine.joseph, Server.fixes.mark_done(mine.seen(id), "Again")),
      (mine.grace, Server.fixes.reassign(mine.seen(id), mine.natasha_id, march(20))),
    ] {
      expect refusal(sender, call) == "That fix isn't open."
    }

    mine.grace.send(Server.fixes.drop(mine.seen(id), "Sealed"))
    expect refusal(mine.grace, Server.fixes.drop(mine.seen(id), "Again"))
      == "That fix is finished, so it can't be dropped."
  })
}

test "an officer changes a fix's owner or due day within the limits, and it can stay overdue" {
  play(() => {
    mine = mine_after_february()
    id = mine.raise_duct()
    move_clock(10 * 24h)
    for (owner_id, due, answer) in [
      (id_of(mine.grace, "Grace"), march(20), "Choose a ventilation engineer who isn't disabled."),
      (copy mine.natasha_id, march(9), "That day has already passed."),
      (copy mine.natasha_id, march(11).plus_days(366) else never, "Choose a day within a year."),
      (copy mine.joseph_id, march(10), ""),
      (copy mine.natasha_id, march(10), ""),
    ] {
      expect refusal(mine.grace, Server.fixes.reassign(mine.seen(id), owner_id, due)) == answer
      expect mine.fix(id).outline.is_overdue
    }

    mine.grace.send(Server.fixes.reassign(mine.seen(id), mine.natasha_id, march(11)))
    expect not mine.fix(id).outline.is_overdue
    expect mine.history(id)[1..] == [
      "Grace changed Joseph 2027-03-10 to Natasha 2027-03-10",
      "Grace changed Natasha 2027-03-10 to Natasha 2027-03-11",
    ]
  })
}

test "an open fix needs an owner while theirs is disabled or isn't an engineer" {
  play(() => {
    (mine, admin) = (mine_after_february(), signed_in("admin"))
    id = mine.raise_duct()
    for is_disabled in [true, false] {
      admin.send(Server.people.set_disabled(mine.joseph_id, is_disabled))
      expect mine.fix(id).outline.needs_owner == is_disabled
    }

    was = person(admin, "Joseph").details
    now = Details { ..was, role: each(:miner, :officer) }
    _ = admin.send(Server.people.update(mine.joseph_id, Edit.of(was, now)))
    expect mine.fix(id).outline.needs_owner
    expect signed_in("Joseph").send(Server.fixes.mark_done(mine.seen(id), "Done")) fails e
      and e.kind is :forbidden
    mine.grace.send(Server.fixes.drop(mine.seen(id), "Sealed"))
    expect not mine.fix(id).outline.needs_owner
  })
}

test "an owner whose unused account is deleted keeps their name in the history" {
  play(() => {
    (mine, admin) = (mine_after_february(), signed_in("admin"))
    _ = admin.send(Server.people.add("peter", Details { name: "Peter", role: :engineer }))
    owner_id = id_of(admin, "peter")
    id = admin.send(mine.raising(mine.february, mine.north, air, Proposal {
      ..mine.duct(),
      owner_id,
    }))

    admin.send(Server.people.withdraw(owner_id))
    expect mine.fix(id).outline.needs_owner
    expect mine.history(id) == ["Admin raised it for Peter 2027-03-10"]
  })
}

test "an action on a fix that has changed is refused, even if it has changed back" {
  play(() => {
    (mine, admin) = (mine_after_february(), signed_in("admin"))
    id = mine.raise_duct()
    seen = mine.seen(id)
    for owner_id in [mine.natasha_id, mine.joseph_id] {
      mine.grace.send(Server.fixes.reassign(mine.seen(id), owner_id, march(10)))
    }

    for (sender, call) in [
      (mine.joseph, Server.fixes.mark_done(seen, "Done")),
      (admin, Server.fixes.reassign(seen, mine.natasha_id, march(20))),
      (admin, Server.fixes.drop(seen, "Sealed")),
    ] {
      expect sender.send(call) fails e and e.code == "changed_elsewhere"
    }
  })
}

test "of three who act on a fix at once, one does" {
  play(() => {
    mine = mine_after_february()
    id = mine.raise_duct()
    actions = [
      (mine.joseph, Server.fixes.mark_done(mine.seen(id), "Done")),
      (mine.grace, Server.fixes.reassign(mine.seen(id), mine.natasha_id, march(20))),
      (signed_in("admin"), Server.fixes.drop(mine.seen(id), "Sealed")),
    ]

    simulate(only: [], () => {
      sent = tasks.map_index(3, i => actions[i].0.post_call(actions[i].1))
      expect sent.count(reply => reply.status() == 200) == 1 and mine.history(id).size == 2
    })
  })
}

test "the server refuses a note or a reason of over 2,000 characters, whatever the page does" {
  play(() => {
    mine = mine_after_february()
    id = mine.raise_duct()
    longest = "e".repeat(2_000)
    for is_note in [true, false] {
      (sender, call) = if is_note {
        (copy mine.joseph, Server.fixes.mark_done(mine.seen(id), longest))
      } else {
        (copy mine.grace, Server.fixes.drop(mine.seen(id), longest))
      }

      before = mine.fix(id)
      expect sender.post(call.path, call.body.replace(longest, "{longest}e")).status() == 400
      expect mine.fix(id) == before
      expect sender.post(call.path, call.body).status() == 200
    }
  })
}
