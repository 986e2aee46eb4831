import calls { Edit, Seen }
import tasks
import test_tabs { css }
import server/scenarios { anonymous, as_user, becomes_true, wait, kill, start }
import ./account
import ./account
import ./helpers/accounts { added, confirm_all, signed_in }
import ./main { play }
import ./mine { body_for, friday, new_mine, predict, prediction, results_for }
import ./people
import ./people { Details }
import ./stages
import ./surveys

with scenarios

test "the crews aren't asked until every area has a prediction, and then those are locked" {
  play(() => {
    mine = new_mine()
    (id, (eve, _)) = (mine.predicting(), added("eve", :engineer))
    predict(eve, id, mine.north, [10, 20, 30])
    expect mine.olive.send(Server.stages.ask_crews(id, friday)) fails e
      and e.message == "No engineer has predicted South yet."

    predict(eve, id, mine.south, [10, 20])
    late = prediction(eve, id, mine.south, [90, 90])
    mine.olive.send(Server.stages.ask_crews(id, friday))
    expect eve.send(late) fails e and e.message.starts_with("Predictions are locked")
    deleting = Server.stages.delete(Seen.of(mine.olive.send(Server.surveys.one(id)).summary))
    expect mine.olive.send(deleting) fails e and e.message.contains("can't be deleted")
  })
}

test "the last day can be today, but not one that has passed or is years away" {
  play(() => {
    mine = new_mine()
    id = mine.answering()
    days = each(-5, -4, 400)
    moving = Server.stages.set_last_day(id, Edit.of(friday, friday.plus_days(days) else never))
    expect (mine.olive.send(moving) fails e and e.field == "last_day") == (days != -4)
  })
}

test "a miner answers every question, for their own area, and only once even if they move" {
  play(() => {
    mine = new_mine()
    (id, (mo, mo_id)) = (mine.answering(), added("mo", area_id: mine.north))
    expect mo.send(Server.replies.send(id, mine.south, [true, true])) fails e
      and e.kind is :forbidden
    expect mo.send(Server.replies.send(id, mine.north, [true, true])) fails e
      and e.message == "Answer every question."
    mo.send(Server.replies.send(id, mine.north, [true, true, false]))

    mine.olive.send(Server.people.move([mo_id], mine.south))
    confirm_all(signed_in("admin"))
    expect mo.send(Server.replies.send(id, mine.south, [true, true])) fails e
      and e.message == "You've already answered this survey."
    expect mine.reply_counts(id) == [1, 0]
  })
}

test "a miner who has no area, or whose area isn't surveyed, is told so and can't answer" {
  play(() => {
    mine = new_mine()
    (id, east) = (mine.answering(), mine.olive.send(Server.areas.add("East")))
    ((mo, _), (max, _)) = (added("mo"), added("max", area_id: east))
    expect body_for(mo, id) is :turn(:no_area) and body_for(max, id) is :turn(:not_surveyed("East"))
    expect mo.send(Server.replies.send(id, mine.south, [true, true])) fails e
      and e.kind is :forbidden
    expect max.send(Server.replies.send(id, east, [true, true])) fails e and e.kind is :forbidden
  })
}

test "an officer who uses a miner's new slip is only told to wait, and locks the miner out" {
  play(() => {
    mine = new_mine()
    (id, (mo, mo_id)) = (mine.answering(), added("mo", area_id: mine.south))
    mo.send(Server.replies.send(id, mine.south, [true, false]))
    code = mine.olive.send(Server.people.new_slip(mo_id))
    anonymous().send(Server.account.use_slip(code, "olives-password"))
    signing_in = anonymous().post_call(Server.account.sign_in("mo", "olives-password"))
    expect body_for(as_user("mo").with_login(signing_in), id) is :turn(:waiting)
    expect mo.send(Server.surveys.one(id)) fails e and e.kind is :signed_out
    expect anonymous().post_call(Server.account.sign_in("mo", "a-password")).status() != 200
  })
}

test "a crew that answers all at once, each from two phones, is counted once each" {
  play(() => {
    mine = new_mine()
    id = mine.answering()
    names = ["mo", "max", "meg"]
    phones = names.map(name => added(name, area_id: mine.south).0) + names.map(signed_in)
    simulate(only: [], () => {
      sent = tasks.map_index(6, i => phones[i].post_call(Server.replies.send(id, mine.south, [
        true, false,
      ])))
      expect sent.count(reply => reply.status() == 200) == 3
    })

    kill()
    start([])
    expect mine.reply_counts(id) == [0, 3]
  })
}

test "a reply is counted once, even if the server crashes or its disk fails" {
  play(() => {
    mine = new_mine()
    (id, (mo, _)) = (mine.answering(), added("mo", area_id: mine.south))
    same_call = mo.with_header("idempotency-key", "mos-reply")
    _ = simulate(() => same_call.post_call(Server.replies.send(id, mine.south, [true, false])))
    same_call.send(Server.replies.send(id, mine.south, [true, false]))
    expect mine.reply_counts(id) == [0, 1]
  })
}

// ## Through the page

test "an engineer who is still typing when the crews are asked keeps what they had saved"
    with test_tabs {
  play(() => {
    mine = new_mine()
    (id, (eve, _)) = (mine.predicting(), added("eve", :engineer))
    office = mine.olive.open_tab("/surveys/{id}")
    expect office.is_disabled("Ask the crews")
    predict(eve, id, mine.north, [10, 20, 30])
    predict(eve, id, mine.south, [40, 50])
    tab = eve.open_tab("/surveys/{id}")
    tab.type("North: Is it dusty?", "99")

    expect becomes_true(15s, () => office.is_enabled("Ask the crews"))
    office.click("Ask the crews")
    expect office.value("Last day to answer") == "2027-03-08"
    office.type("Last day to answer", "2027-02-28")
    office.click("Lock predictions and ask")
    expect office.is_visible("That day has already passed.")
    office.type("Last day to answer", "2027-03-05")
    tab.set_network(:late_request(2s))
    tab.click("Save North")
    office.click("Lock predictions and ask")
    wait(15s)
    expect tab.is_visible("Predictions are locked")
      and tab.has_text(css("body"), "These weren't saved.")
    expect tab.texts(css(".locked b")) == ["10%", "20%", "30%"]

    office.click("Change the last day")
    office.type("Last day to answer", "2027-03-12")
    office.click("Save")
    expect office.has_text(css("hgroup"), "Last day Mar 12, 2027")
  })
}

test "a miner answers once, whatever the network does, and the officer isn't told" with test_tabs {
  play(() => {
    mine = new_mine()
    (id, (mo, _), _) =
      (mine.answering(), added("mo", area_id: mine.south), added("max", area_id: mine.south))
    tab = mo.open_tab("/")
    tab.click("Open March")
    expect tab.texts(css(".yes-or-no p")) == ["Is it too hot?", "Is it dusty?"]
    expect tab.has_text(css(".next-step"), "only if at least 3 of you reply")
    tab.click("No: Is it dusty?")
    expect tab.is_disabled("Send my answers")
    tab.click("Yes: Is it too hot?")
    tab.set_network(each(:lost_request(1), :lost_reply(1), :repeat(5s)))
    tab.click("Send my answers")
    wait(45s)
    expect tab.is_visible("Thank you. Your answers are counted.")
    expect mine.reply_counts(id) == [0, 1]

    office = mine.olive.open_tab("/surveys/{id}")
    expect office.texts(css(".progress small")) == ["A crew of 0", "A crew of 2"]
    expect office.texts(css(".progress .badge")) == ["Crew too small", "Crew too small"]
    expect office.has_text(css(".next-step"), "Areas with enough replies: 0 of 2.")
  })
}

test "an engineer who is made a miner can't answer a survey that they predicted" with test_tabs {
  play(() => {
    mine = new_mine()
    (id, later_id) = (mine.predicting(), mine.predicting())
    ((joseph, joseph_id), (eve, _)) = (added("joseph", :engineer), added("eve", :engineer))
    for survey_id in [copy id, copy later_id] {
      predict(eve, survey_id, mine.north, [10, 10, 10])
      predict(eve, survey_id, mine.south, [10, 10])
    }

    // He goes to work in the area that he predicted, or in the other.
    predict(joseph, id, mine.south, [30, 50])
    (area_id, answers) = if each(true, false) {
      (copy mine.south, List.filled(2, true))
    } else {
      (copy mine.north, List.filled(3, true))
    }

    for survey_id in [copy id, copy later_id] {
      mine.olive.send(Server.stages.ask_crews(survey_id, friday))
    }

    was = Details { name: "joseph", role: :engineer }
    demoting = Edit.of(was, Details { ..was, role: :miner, area_id })
    _ = signed_in("admin").send(Server.people.update(joseph_id, demoting))

    why = "You predicted this survey as an engineer, so you can't answer it."
    expect joseph.send(Server.replies.send(id, area_id, answers)) fails e and e.message == why
    tab = joseph.open_tab("/surveys/{id}")
    expect tab.has_text(css(".empty"), why) and tab.count(css(".ballot")) == 0
    expect joseph.send(Server.replies.send(later_id, area_id, answers)) succeeds

    mine.crew_answers(id, mine.south, ["yy", "yy", "yy"])
    mine.close(id)
    expect results_for(eve, id).findings.map(it => Int(it.predicted)) == [200, 300]
  })
}

test "an officer is sent nothing of an area's replies until it has enough" with test_tabs {
  play(() => {
    mine = new_mine()
    (id, staff) = (mine.answering(), [copy mine.olive, signed_in("admin")])
    crew = ["1", "2", "3", "4", "5", "6"].map(number => added(number, area_id: mine.north).0)
    with_none = body_for(mine.olive, id)
    for miner in crew[..2] {
      miner.send(Server.replies.send(id, mine.north, [true, true, false]))
      for person in staff { expect body_for(person, id) == with_none }
    }

    office = mine.olive.open_tab("/surveys/{id}")
    expect office.texts(css(".progress small")) == ["A crew of 6", "A crew of 0"]
    expect office.texts(css(".progress .badge")) == ["Not enough yet", "Crew too small"]
    expect office.count(css("progress")) == 0

    crew[2].send(Server.replies.send(id, mine.north, [true, true, false]))
    office.reload()
    expect office.texts(css(".progress small")) == ["3 replies from a crew of 6", "A crew of 0"]
    expect office.texts(css(".progress .badge")) == ["Enough", "Crew too small"]
    expect office.attribute(css("progress"), "value") == "3"
      and office.attribute(css("progress"), "max") == "6"
  })
}

test "a crew of just the minimum isn't too small, and nor is one that shrinks once it has replied"
    with test_tabs {
  play(() => {
    mine = new_mine()
    id = mine.answering()
    mine.crew_answers(id, mine.south, ["yy", "yy", "yy"])
    crew = mine.olive.send(Server.people.list()).filter(it => it.area == "South")
    mine.olive.send(Server.people.move(crew.map(it => copy it.id), mine.north))
    office = mine.olive.open_tab("/surveys/{id}")
    expect office.texts(css(".progress small")) == ["A crew of 3", "3 replies from a crew of 0"]
    expect office.texts(css(".progress .badge")) == ["Not enough yet", "Enough"]
  })
}

test "a miner who is moved while answering starts again, with their new area's questions"
    with test_tabs {
  play(() => {
    mine = new_mine()
    (id, (mo, mo_id)) = (mine.answering(), added("mo", area_id: mine.south))
    tab = mo.open_tab("/surveys/{id}")
    tab.click("Yes: Is it dusty?")
    signed_in("admin").send(Server.people.move([mo_id], mine.north))
    expect becomes_true(15s, () => tab.is_visible("How is it in North?"))
    expect tab.has_text(css(".ballot"), "0 of 3 answered.")
  })
}
