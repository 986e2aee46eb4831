// These write rows as earlier releases did, and then start the server on them. Long notes are
// tested in fix_list.tests, and unnumbered surveys in last_time.tests.
import test_tabs { css }
import server/http
import server/saved_state
import server/scenarios { kill, start }
import ./helpers/accounts { added, person, signed_in, use_slip, with_kept_key }
import ./helpers/mine { heat, mine_with_crews, new_mine }
import ./helpers/steps { predict }
import ./main { play }
import ./people { Details }
import ./replies
import ./roles { Role }
import ./state { Wait }
import ./survey { Question, Setup, Survey, Wording }

with scenarios

// ## Unmarked accounts

// Clears a password as a new slip did before accounts were marked.
fn clear_password_unmarked(id: Text) {
  with saved_state.Store = database.open(state.store_options) {
    database.change(server_rules.no_caller(), (_, tx) => {
      members.set_password(edit tx, id, members.no_password(), members.allowed_by_app(), database)
    })
  }
}

test "a start finds the used accounts in an earlier release's data, and deletes no other" {
  play(() => {
    (admin, (_, used_id)) = (signed_in("admin"), added("used"))
    code = admin.send(Server.people.add("new", Details { name: "new", role: :miner }))
    kill()
    scenarios.main_host().run_function(() => clear_password_unmarked(used_id))
    start([])

    (used, new) = (person(admin, "used"), person(admin, "new"))
    expect used.status is :invited and not used.is_unused and new.is_unused
    expect use_slip(code) succeeds
  })
}

// ## Kept keys

// Leaves a miner waiting and keeps their retry keys.
fn wait_with_keys_kept(miner_id: Text) {
  with saved_state.Store = database.open(state.store_options) {
    http.as_staff(Role.officer.rank(), officer => {
      database.change(officer, (db, _) => db.waits.put(miner_id, Wait {
        changes: [],
        revision: "1",
      }))
    })
  }
}

test "a start forgets the key of a reply whose miner an earlier release left waiting" {
  play(() => {
    mine = new_mine()
    (id, (mo, mo_id)) = (mine.answering(), added("mo", area_id: mine.south))
    with_kept_key(mo).send(Server.replies.send(id, mine.south, [true, false]))
    kill()
    scenarios.main_host().run_function(() => wait_with_keys_kept(mo_id))
    start([])
    expect with_kept_key(mo).send(Server.replies.send(id, mine.south, [true, false])) fails e
      and e.message.starts_with("A second safety officer")
  })
}

// ## Twins
// test/saved_twins.py has the rest, on data that the last release to allow twins wrote itself.

const heat_twin = "Is it  too hot?"

// Sends the engineers the survey "twins", which the editor would now refuse.
fn save_twins(area_id: Text) {
  survey = Survey {
    setup: Setup { title: "February", area_ids: [area_id], min_replies: 3 },
    questions: [heat, heat_twin].map(text => Question {
      id: text,
      wording: Wording { topic: :heat, text },
    }),
  }

  with saved_state.Store = database.open(state.store_options) {
    http.as_staff(Role.officer.rank(), officer => {
      database.change(officer, (db, _) => db.surveys.put("twins", survey))
      database.change(officer, (db, _) => db.surveys.put("twins", Survey {
        ..survey,
        stage: :predicting,
      }))
    })
  }
}

test "a fix on one twin starts from its own figures, and the other twin points to it"
    with test_tabs {
  play(() => {
    mine = mine_with_crews()
    north = copy mine.north
    kill()
    scenarios.main_host().run_function(() => save_twins(north))
    start([])
    predict(mine.joseph, "twins", north, [20, 20])
    mine.ask_crews("twins")
    mine.crew_answers("twins", north, ["yy", "yy", "yn", "yn"])
    mine.close("twins")
    (question, yeses) = each((heat, 4), (heat_twin, 2))
    id = mine.grace.send(mine.raising("twins", north, question, mine.duct()))
    expect mine.fix(id).original.reading.yes_count == yeses
    tab = mine.grace.open_tab("/surveys/twins")
    expect tab.texts(css(".finding-fix > a")) == ["Extend the duct"]
    expect tab.texts(css(".raise")) == ["Asked twice, and the other has a fix"]
    expect tab.attribute(css(".raise"), "href") == "/fixes/{id}"
  })
}
