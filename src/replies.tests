import calls { Edit }
import tasks
import test_tabs { css, open_tab }
import server/scenarios { anonymous, as_user, becomes_true, wait, kill, start }
import ./account
import ./helpers/accounts { added, added_by, confirm_all, sign_in_by_form, signed_in }
import ./helpers/mine { air, mine_with_crews, new_mine }
import ./helpers/steps { body_for, predict, results_for }
import ./main { play }
import ./people { Details }
import ./surveys

with scenarios

test "a miner answers every question, for their own area, and only once even if they move" {
  play(() => {
    mine = new_mine()
    (id, (mo, mo_id)) = (mine.answering(), added("mo", area_id: mine.north))
    expect mo.send(Server.replies.send(id, mine.south, [true, true])) fails e
      and e.kind is :forbidden
    expect mo.send(Server.replies.send(id, mine.north, [true, true])) fails e
      and e.message == "Answer every question."
    mo.send(Server.replies.send(id, mine.north, [true, true, false]))

    mine.grace.send(Server.people.move([mo_id], mine.south))
    confirm_all(signed_in("admin"))
    expect mo.send(Server.replies.send(id, mine.south, [true, true])) fails e
      and e.message == "You've already answered this survey."
    expect mine.reply_counts(id) == [1, 0]
  })
}

test "a miner who has no area, or whose area isn't surveyed, is told so and can't answer" {
  play(() => {
    mine = new_mine()
    (id, east) = (mine.answering(), mine.grace.send(Server.areas.add("East")))
    ((mo, _), (max, _)) = (added("mo"), added("max", area_id: east))
    expect body_for(mo, id) is :turn(:no_area) and body_for(max, id) is :turn(:not_surveyed("East"))
    expect mo.send(Server.replies.send(id, mine.south, [true, true])) fails e
      and e.kind is :forbidden
    expect max.send(Server.replies.send(id, east, [true, true])) fails e and e.kind is :forbidden
  })
}

test "an officer who uses a miner's new slip is only told to wait, and locks the miner out" {
  play(() => {
    mine = new_mine()
    (id, (mo, mo_id)) = (mine.answering(), added("mo", area_id: mine.south))
    mo.send(Server.replies.send(id, mine.south, [true, false]))
    code = mine.grace.send(Server.people.new_slip(mo_id))
    anonymous().send(Server.account.use_slip(code, "graces-password"))
    signing_in = anonymous().post_call(Server.account.sign_in("mo", "graces-password"))
    expect body_for(as_user("mo").with_login(signing_in), id) is :turn(:waiting)
    expect mo.send(Server.surveys.one(id)) fails e and e.kind is :signed_out
    expect anonymous().post_call(Server.account.sign_in("mo", "a-password")).status() != 200
  })
}

test "a crew that answers all at once, each from two phones, is counted once each" {
  play(() => {
    mine = new_mine()
    id = mine.answering()
    (admin, names) = (signed_in("admin"), ["mo", "max", "meg"])
    crew =
      names.map(name => added_by(admin, name, Details { name, role: :miner, area_id: mine.south }))
    phones = crew + names.map(signed_in)
    simulate(only: [], () => {
      sent = tasks.map_index(6, i => phones[i].post_call(Server.replies.send(id, mine.south, [
        true, false,
      ])))
      expect sent.count(reply => reply.status() == 200) == 3
    })

    kill()
    start([])
    expect mine.reply_counts(id) == [0, 3]
  })
}

test "a reply is counted once, even if the server crashes or its disk fails" {
  play(() => {
    mine = new_mine()
    (id, (mo, _)) = (mine.answering(), added("mo", area_id: mine.south))
    same_call = mo.with_header("idempotency-key", "mos-reply")
    _ = simulate(() => same_call.post_call(Server.replies.send(id, mine.south, [true, false])))
    same_call.send(Server.replies.send(id, mine.south, [true, false]))
    expect mine.reply_counts(id) == [0, 1]
  })
}

// ## Through the page

test "a miner answers once, whatever the network does, and the officer isn't told" with test_tabs {
  play(() => {
    mine = new_mine()
    (id, (mo, _), _) =
      (mine.answering(), added("mo", area_id: mine.south), added("max", area_id: mine.south))
    tab = mo.open_tab("/")
    tab.click("Open March")
    expect tab.texts(css(".yes-or-no p")) == ["Is it too hot?", "Is it dusty?"]
    expect tab.has_text(css(".next-step"), "only if at least 3 of you reply")
    tab.click("No: Is it dusty?")
    expect tab.is_disabled("Send my answers")
    tab.click("Yes: Is it too hot?")
    tab.set_network(each(:lost_request(1), :lost_reply(1), :repeat(5s)))
    tab.click("Send my answers")
    wait(45s)
    expect tab.is_visible("Thank you. Your answers are counted.")
    expect mine.reply_counts(id) == [0, 1]

    office = mine.grace.open_tab("/surveys/{id}")
    expect office.texts(css(".progress small")) == ["A crew of 0", "A crew of 2"]
    expect office.texts(css(".progress .badge")) == ["Crew too small", "Crew too small"]
    expect office.has_text(css(".next-step"), "Areas with enough replies: 0 of 2.")
  })
}

test "an engineer who is made a miner can't answer a survey that they predicted" with test_tabs {
  play(() => {
    mine = new_mine()
    (id, later_id) = (mine.predicting(), mine.predicting())
    for survey_id in [copy id, copy later_id] {
      predict(mine.natasha, survey_id, mine.north, [10, 10, 10])
      predict(mine.natasha, survey_id, mine.south, [10, 10])
    }

    // He goes to work in the area that he predicted, or in the other.
    predict(mine.joseph, id, mine.south, [30, 50])
    (area_id, answers) = if each(true, false) {
      (copy mine.south, List.filled(2, true))
    } else {
      (copy mine.north, List.filled(3, true))
    }

    for survey_id in [copy id, copy later_id] { mine.ask_crews(survey_id) }

    was = Details { name: "Joseph", role: :engineer }
    demoting = Edit.of(was, Details { ..was, role: :miner, area_id })
    _ = signed_in("admin").send(Server.people.update(mine.joseph_id, demoting))

    why = "You predicted this survey as an engineer, so you can't answer it."
    expect mine.joseph.send(Server.replies.send(id, area_id, answers)) fails e and e.message == why
    tab = mine.joseph.open_tab("/surveys/{id}")
    expect tab.has_text(css(".empty"), why) and tab.count(css(".ballot")) == 0
    expect mine.joseph.send(Server.replies.send(later_id, area_id, answers)) succeeds

    mine.crew_answers(id, mine.south, ["yy", "yy", "yy"])
    mine.close(id)
    expect results_for(mine.natasha, id).findings.map(it => Int(it.predicted)) == [200, 300]
  })
}

test "a miner who is moved while answering starts again, with their new area's questions"
    with test_tabs {
  play(() => {
    mine = new_mine()
    (id, (mo, mo_id)) = (mine.answering(), added("mo", area_id: mine.south))
    tab = mo.open_tab("/surveys/{id}")
    tab.click("Yes: Is it dusty?")
    signed_in("admin").send(Server.people.move([mo_id], mine.north))
    expect becomes_true(15s, () => tab.is_visible("How is it in North?"))
    expect tab.has_text(css(".ballot"), "0 of 3 answered.")
  })
}

test "the next miner on a phone that's passed on gets an empty form" with test_tabs {
  play(() => {
    mine = mine_with_crews()
    _ = mine.answered("March", mine.north, 0, 0)
    phone = open_tab("/")
    sign_in_by_form(phone, "North-0", "a-password")
    phone.click("Open March")
    phone.click("Yes: {air}")
    phone.click("Send my answers")
    phone.click("Sign out and pass the phone on")

    sign_in_by_form(phone, "North-1", "a-password")
    phone.click("Open March")
    expect phone.has_text(css(".ballot"), "0 of 1 answered")
    for answer in ["Yes", "No"] {
      expect phone.attribute("{answer}: {air}", "aria-pressed") == "false"
    }
  })
}
