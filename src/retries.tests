// A phone that never hears whether a save worked keeps its retry key, even after Sign out. These
// try what someone could learn with that key.
import calls { Edit }
import test_tabs { BrowserTab, css }
import server/scenarios { Reply, TestClient, kill, start, wait }
import ./helpers/accounts { added, confirm_all, id_of, signed_in, taken_over, with_kept_key }
import ./helpers/mine { Mine, march, mine_with_crews, new_mine }
import ./helpers/steps { prediction, results_for }
import ./main { play }
import ./people { Details }
import ./replies
import ./roles { Role }
import ./survey { Percent }
import ./visits
import ./waits

with scenarios

fn response(reply: Reply) -> Text { "{reply.status()} {reply.body}" }

// Nine answers, one for each of the number's bits.
fn nine_answers(number: Int) -> List<Bool> { List.filled_by(9, bit => (number >> bit) & 1 == 1) }

// Sends all 512 lists under the kept key, and returns the different responses.
fn guess_all(mine: Mine, id: Str, phone: TestClient) -> List<Text> {
  guesses = List.filled_by(512, it => Server.replies.send(id, mine.north, nine_answers(it)))
  Set.of(guesses.map(guess => response(with_kept_key(phone).post_call(guess)))).keys()
}

test "a saved reply can't be found by guessing under its retry key" {
  set_time_limit(3m)
  play(() => {
    mine = mine_with_crews()
    id = mine.predicted(
      "March",
      [mine.north],
      ["1?", "2?", "3?", "4?", "5?", "6?", "7?", "8?", "9?"],
    )
    mine.ask_crews(id, march(12))
    for seat, miner in mine.crew(mine.north)[..3] {
      answers = nine_answers(if seat < 2 { 0b100110001 } else { 0 })
      with_kept_key(miner).send(Server.replies.send(id, mine.north, answers))
    }

    // The second miner stays signed in, and the fourth's reply never arrived.
    still_signed_in = copy mine.crew(mine.north)[1]
    expect guess_all(mine, id, still_signed_in).size == 1
    (replied, silent) = (taken_over(mine.grace, "North-0"), taken_over(mine.grace, "North-3"))
    for round in 0..3 {
      if round == 1 {
        kill()
        start([])
      }

      if round == 2 { mine.close(id) }
      refusal =
        with_kept_key(silent).post_call(Server.replies.send(id, mine.north, nine_answers(0)))
      expect refusal.status() == (if round < 2 { 403 } else { 400 })
      expect guess_all(mine, id, replied) == [response(refusal)]
      if round > 0 { expect guess_all(mine, id, still_signed_in).size == 1 }
    }

    findings = results_for(mine.grace, id).findings.sorted_by(it => copy it.question)
    expect findings.map(it => Int(it.yes_count)) == [2, 0, 0, 0, 2, 2, 0, 0, 2]
    expect findings.all(it => it.replies == 3)
  })
}

type Step = officers_move | admins_move | officers_slip | confirm | restart | close

// Mo and Max replied in different ways, and Meg's reply never arrived. Each step is done to all.
test "whatever happens next, a kept key tells nothing of the answers, nor a waiting account of the reply" (
  said: [Bool; 2],
  steps: [Step; 4],
) {
  set_time_limit(3m)
  play(() => {
    (mine, names) = (new_mine(), ["mo", "max", "meg"])
    (id, admin) = (mine.answering(), signed_in("admin"))
    var phones = names.map(name => with_kept_key(added(name, area_id: mine.south).0))
    ids = names.map(name => id_of(admin, name))
    phones[0].send(Server.replies.send(id, mine.south, said[..]))
    phones[1].send(Server.replies.send(id, mine.south, [not said[0], said[1]]))

    for step in steps {
      match step {
        :officers_move => mine.grace.send(Server.people.move(ids, mine.north))
        :admins_move => admin.send(Server.people.move(ids, mine.south))
        :officers_slip => phones = names.map(name => with_kept_key(taken_over(mine.grace, name)))
        :confirm => confirm_all(admin)
        :restart => {
          kill()
          start([])
        }
        :close => mine.close(id)
      }

      // A key belongs to an account and not to an export, so it can be tried on any other.
      is_waiting = not admin.send(Server.waits.list()).is_empty()
      told = phones[..if is_waiting { 3 } else { 2 }].map(
        phone => (
          response(phone.post_call(Server.replies.send(id, mine.south, said[..]))),
          response(phone.post_call(Server.visits.take_on(id, mine.south))),
        )
      )
      for other in told[1..] { expect other == told[0] }
    }

    expect mine.reply_counts(id) == [0, 2]
  })
}

test "a kept key confirms no guess at a prediction, once its account isn't an engineer's" {
  play(() => {
    (mine, role) = (new_mine(), each(Role.miner, Role.officer, Role.admin))
    id = mine.predicting()
    guesses =
      [Percent(77), 76].map(percent => prediction(mine.joseph, id, mine.south, [percent, percent]))
    _ = with_kept_key(mine.joseph).send(guesses[0])

    was = Details { name: "Joseph", role: :engineer }
    _ = signed_in("admin")
      .send(Server.people.update(mine.joseph_id, Edit.of(was, Details { ..was, role })))
    phone = if role is :miner and each(false, true) {
      taken_over(mine.grace, "Joseph")
    } else {
      mine.joseph
    }

    for guess in guesses {
      expect with_kept_key(phone).send(guess) fails e
        and e.message == "Only a ventilation engineer can predict."
    }
  })
}

// ## Through the page

// Sends a reply, and loses the signal for a minute before any response has come.
fn reply_unheard(miner: TestClient, id: Str, is_saved: Bool = true) -> BrowserTab {
  tab = miner.open_tab("/surveys/{id}")
  tab.click("Yes: Is it too hot?")
  tab.click("No: Is it dusty?")
  tab.set_network(if is_saved { :lost_reply(1) } else { :lost_request(1) })
  tab.click("Send my answers")
  tab.set_network(:offline)
  wait(1m)
  tab
}

test "a miner whose signal comes back is thanked, and counted once" with test_tabs {
  play(() => {
    mine = new_mine()
    (id, (mo, _)) = (mine.answering(), added("mo", area_id: mine.south))
    tab = reply_unheard(mo, id)
    if each(false, true) {
      kill()
      start([])
    }

    tab.set_network(:ok)
    wait(1m)
    expect tab.is_visible("Thank you. Your answers are counted.")
    expect tab.has_text(css("#notices"), "was saved after all")
    expect mine.reply_counts(id) == [0, 1]
  })
}

test "a page that checks on a waiting miner's reply says the same, whether or not it was saved"
    with test_tabs {
  play(() => {
    mine = new_mine()
    id = mine.answering()
    ((mo, mo_id), (meg, meg_id)) =
      (added("mo", area_id: mine.south), added("meg", area_id: mine.south))
    tabs = [reply_unheard(mo, id), reply_unheard(meg, id, is_saved: false)]
    mine.grace.send(Server.people.move([mo_id, meg_id], mine.north))
    for tab in tabs { tab.set_network(:ok) }
    wait(1m)
    expect tabs[0].texts(css("main, #notices")) == tabs[1].texts(css("main, #notices"))
    expect mine.reply_counts(id) == [0, 1]
  })
}

test "a phone that's waiting for its signal doesn't show the answers, unless they never arrived"
    with test_tabs {
  play(() => {
    (mine, is_saved) = (new_mine(), each(true, false))
    (id, (mo, _)) = (mine.answering(), added("mo", area_id: mine.south))
    tab = reply_unheard(mo, id, is_saved: is_saved)
    expect not tab.is_visible("Yes: Is it too hot?")

    tab.set_network(:ok)
    wait(1m)
    if not is_saved {
      expect tab.attribute("Yes: Is it too hot?", "aria-pressed") == "true"
      tab.click("Send my answers")
    }

    expect tab.is_visible("Thank you. Your answers are counted.")
    expect mine.reply_counts(id) == [0, 1]
  })
}

test "a page that can't find out whether a reply was saved forgets its answers" with test_tabs {
  play(() => {
    mine = new_mine()
    (id, (mo, mo_id)) = (mine.answering(), added("mo", area_id: mine.south))
    tab = reply_unheard(mo, id)

    // This ends the session. The screen is then only hidden, and comes back for whoever has the
    // slip.
    _ = mine.grace.send(Server.people.new_slip(mo_id))
    tab.set_network(:ok)
    wait(1m)
    expect tab.is_visible("Your session has ended.")
    expect tab.attribute(css(".ballot"), "aria-busy") is none
    expect tab.count(css("[aria-pressed=true]")) == 0
  })
}
