import tasks
import test_tabs { css }
import server/scenarios { becomes_true, kill, move_clock, start, wait }
import ./helpers/accounts { added, signed_in }
import ./helpers/mine { friday, new_mine }
import ./helpers/steps { body_for, predict, prediction, results_for, seen_by, sheet_for }
import ./main { play }
import ./people

with scenarios

test "a draft only goes to the engineers as it was seen, and if each area has a question" {
  play(() => {
    mine = new_mine()
    id = mine.draft()
    seen = mine.saved_draft(id)
    for question in seen.questions[..2] {
      mine.grace.send(Server.drafts.remove_question(id, Seen.of(question)))
    }

    expect mine.grace.send(Server.stages.ask_engineers(id, Seen.of(seen))) fails e
      and e.code == "changed_elsewhere"
    expect mine.grace.send(Server.stages.ask_engineers(id, Seen.of(mine.saved_draft(id)))) fails e
      and e.message == "South has no questions. Add one, or take it out of this survey."
  })
}

test "once the engineers are asked, the questions are fixed, and miners still can't see them" {
  play(() => {
    mine = new_mine()
    id = mine.predicting()
    expect mine.grace.send(Server.drafts.add_question(id, survey.Wording {
      topic: :heat,
      text: "Late?",
    })) fails e and e.message.contains("can't be changed")

    expect body_for(added("mo", area_id: mine.north).0, id) fails e and e.kind is :not_found
  })
}

test "deleting a survey deletes its predictions, and no other survey's" {
  play(() => {
    mine = new_mine()
    (first, second) = (mine.predicting(), mine.predicting())
    for id in [copy first, copy second] { predict(mine.joseph, id, mine.south, [10, 20]) }
    late = prediction(mine.joseph, first, mine.north, [1, 2, 3])
    mine.grace.send(Server.stages.delete(seen_by(mine.grace, first)))
    expect mine.joseph.send(late) fails e and e.message.contains("has been deleted")
    expect scenarios.stored_rows("predictions").size == 1
      and sheet_for(mine.joseph, second, mine.south).is_saved
  })
}

test "the crews aren't asked until every area has a prediction, and then those are locked" {
  play(() => {
    mine = new_mine()
    id = mine.predicting()
    predict(mine.joseph, id, mine.north, [10, 20, 30])
    expect mine.grace.send(Server.stages.ask_crews(id, friday)) fails e
      and e.message == "No engineer has predicted South yet."

    predict(mine.joseph, id, mine.south, [10, 20])
    late = prediction(mine.joseph, id, mine.south, [90, 90])
    mine.ask_crews(id)
    expect mine.joseph.send(late) fails e and e.message.starts_with("Predictions are locked")
    deleting = Server.stages.delete(seen_by(mine.grace, id))
    expect mine.grace.send(deleting) fails e and e.message.contains("can't be deleted")
  })
}

test "the last day can be today, but not one that has passed or is years away" {
  play(() => {
    mine = new_mine()
    id = mine.answering()
    days = each(-5, -4, 400)
    moving = Server.stages.set_last_day(id, Edit.of(friday, friday.plus_days(days) else never))
    expect (mine.grace.send(moving) fails e and e.field == "last_day") == (days != -4)
  })
}

test "a survey closes by itself at midnight in Zambia, even if the server was down then" {
  play(() => {
    mine = new_mine()
    (id, (mo, _), (max, _)) =
      (mine.answering(), added("mo", area_id: mine.south), added("max", area_id: mine.south))
    move_clock(4 * 24h + 12h + 55m)
    mo.send(Server.replies.send(id, mine.south, [true, true]))

    is_down = each(false, true)
    if is_down { kill() }
    move_clock(5m)
    if is_down { start([]) }
    expect max.send(Server.replies.send(id, mine.south, [true, true])) fails e
      and e.message.starts_with("This survey has closed")
    expect becomes_true(
      10s,
      () => max.send(Server.surveys.one(id)).summary.stage == :closed(friday),
    )
    expect mine.grace.send(
      Server.stages.set_last_day(id, Edit.of(friday, friday.plus_days(7) else never))
    ) fails e and e.kind is :invalid
  })
}

// The job that closes it can be late, as when the server has just started or its clock has jumped.
test "a survey whose last day has ended isn't reopened, even before the job has closed it" {
  play(() => {
    mine = new_mine()
    id = mine.answering()
    closing = Server.stages.close(seen_by(mine.grace, id))
    move_clock(6 * 24h)
    extending = Server.stages.set_last_day(id, Edit.of(friday, friday.plus_days(7) else never))
    if each(true, false) {
      expect mine.grace.send(extending) fails e and e.message == "The crews aren't being asked now."
    }

    mine.grace.send(closing)
    expect mine.grace.send(Server.surveys.one(id)).summary.stage == :closed(friday)
  })
}

test "an officer doesn't close a survey that another has just extended, unless they've seen that" {
  play(() => {
    mine = new_mine()
    id = mine.answering()
    seen = seen_by(mine.grace, id)
    _ = signed_in("admin")
      .send(Server.stages.set_last_day(id, Edit.of(friday, friday.plus_days(7) else never)))
    expect mine.grace.send(Server.stages.close(seen)) fails e and e.code == "changed_elsewhere"
    move_clock(7 * 24h)
    expect not becomes_true(10s, () => body_for(mine.grace, id) is :results(_))
  })
}

test "a reply that races the close is either in the results or refused" {
  play(() => {
    mine = new_mine()
    (id, (mo, _)) = (mine.answering(), added("mo", area_id: mine.south))
    mine.crew_answers(id, mine.south, ["nn", "nn", "nn"])
    closing = Server.stages.close(seen_by(mine.grace, id))
    simulate(only: [], () => {
      (reply, _) = tasks.all(
        () => mo.post_call(Server.replies.send(id, mine.south, [true, true])),
        () => mine.grace.post_call(closing),
      )
      expect results_for(mo, id).reply_count == (if reply.status() == 200 { 4 } else { 3 })
    })
  })
}

// ## Through the page

test "an officer copies a survey, and deletes the copy" with test_tabs {
  play(() => {
    mine = new_mine()
    tab = mine.grace.open_tab("/surveys/{mine.predicting()}")
    tab.click("More")
    tab.click("Copy as a new draft")
    expect tab.texts(css("h1")) == ["Copy of March"]
    tab.click("More")
    tab.click("Delete survey")
    tab.click("Delete")
    expect tab.address() == "/" and tab.texts(css(".survey h2")) == ["March"]
  })
}

test "an engineer who is still typing when the crews are asked keeps what they had saved"
    with test_tabs {
  play(() => {
    mine = new_mine()
    id = mine.predicting()
    office = mine.grace.open_tab("/surveys/{id}")
    expect office.is_disabled("Ask the crews")
    predict(mine.joseph, id, mine.north, [10, 20, 30])
    predict(mine.joseph, id, mine.south, [40, 50])
    tab = mine.joseph.open_tab("/surveys/{id}")
    tab.type("North: Is it dusty?", "99")

    expect becomes_true(15s, () => office.is_enabled("Ask the crews"))
    office.click("Ask the crews")
    expect office.value("Last day to answer") == "2027-03-08"
    office.type("Last day to answer", "2027-02-28")
    office.click("Lock predictions and ask")
    expect office.is_visible("That day has already passed.")
    office.type("Last day to answer", "2027-03-05")
    tab.set_network(:late_request(2s))
    tab.click("Save North")
    office.click("Lock predictions and ask")
    wait(15s)
    expect tab.is_visible("Predictions are locked")
      and tab.has_text(css("body"), "These weren't saved.")
    expect tab.texts(css(".locked b")) == ["10%", "20%", "30%"]

    office.click("Change the last day")
    office.type("Last day to answer", "2027-03-12")
    office.click("Save")
    expect office.has_text(css("hgroup"), "Last day Mar 12, 2027")
  })
}

test "an officer is sent nothing of an area's replies until it has enough" with test_tabs {
  play(() => {
    mine = new_mine()
    (id, staff) = (mine.answering(), [copy mine.grace, signed_in("admin")])
    crew = ["1", "2", "3", "4", "5", "6"].map(number => added(number, area_id: mine.north).0)
    with_none = body_for(mine.grace, id)
    for miner in crew[..2] {
      miner.send(Server.replies.send(id, mine.north, [true, true, false]))
      for person in staff { expect body_for(person, id) == with_none }
    }

    office = mine.grace.open_tab("/surveys/{id}")
    expect office.texts(css(".progress small")) == ["A crew of 6", "A crew of 0"]
    expect office.texts(css(".progress .badge")) == ["Not enough yet", "Crew too small"]
    expect office.count(css("progress")) == 0

    crew[2].send(Server.replies.send(id, mine.north, [true, true, false]))
    office.reload()
    expect office.texts(css(".progress small")) == ["3 replies from a crew of 6", "A crew of 0"]
    expect office.texts(css(".progress .badge")) == ["Enough", "Crew too small"]
    expect office.attribute(css("progress"), "value") == "3"
      and office.attribute(css("progress"), "max") == "6"
  })
}

test "a crew of just the minimum isn't too small, and nor is one that shrinks once it has replied"
    with test_tabs {
  play(() => {
    mine = new_mine()
    id = mine.answering()
    mine.crew_answers(id, mine.south, ["yy", "yy", "yy"])
    crew = mine.grace.send(Server.people.list()).filter(it => it.area == "South")
    mine.grace.send(Server.people.move(crew.map(it => copy it.id), mine.north))
    office = mine.grace.open_tab("/surveys/{id}")
    expect office.texts(css(".progress small")) == ["A crew of 3", "3 replies from a crew of 0"]
    expect office.texts(css(".progress .badge")) == ["Not enough yet", "Enough"]
  })
}
