import server/access_test { Customer }
import server/scenarios
import ./areas
import ./fix_list
import ./fixes
import ./helpers/accounts { added, confirm_all, signed_in }
import ./helpers/mine { friday }
import ./helpers/rows { with_replies }
import ./helpers/steps { close_survey, predict, results_for, send_to_engineers, write_draft }
import ./main { play }
import ./people
import ./replies
import ./stages
import ./survey { Setup, Wording }
import ./visits

// Everyone works on the same mine's data, so this tests the roles. It finds each export by itself,
// and each role is refused whatever isn't listed for it, including what's added later.
test "each role is refused what isn't its work" with scenarios {
  set_time_limit(5m)
  access_test.run(play, set_up_users, [:shared("/*")])
}

const all_but_reading = "/_calls/* except /_calls/account/* /_calls/surveys/* /_calls/fix_list/* /_calls/session /_calls/sign_out /_calls/changes"

// This is called twice, on one server, and gives the test an example of each call.
fn set_up_users(name: Str) -> Customer {
  admin = signed_in("admin")
  area_id = admin.send(Server.areas.add("Level {name}"))
  (miner, miner_id) = added(name)
  details = people.Details { name, role: :miner }
  _ = admin.send(Server.people.update(miner_id, calls.Edit.of(details, people.Details {
    ..details,
    area_id,
  })))

  (engineer, engineer_id) = added("engineer-{name}", :engineer)
  (officer, _) = added("officer-{name}", :officer)
  (leaver, leaver_id) = added("left-{name}", :officer)
  admin.send(Server.people.set_disabled(leaver_id, true))
  (signed_out, _) = added("old-{name}")
  expect signed_out.post("/_calls/sign_out", "").status() == 204

  _ = officer.send(Server.people.new_slip(added("lost-{name}", area_id: area_id).1))
  confirm_all(admin)

  setup = Setup { title: "Survey {name}", area_ids: [area_id], min_replies: 3 }
  id = write_draft(officer, setup, [Wording { topic: :heat, text: "Hot, {name}?" }])
  send_to_engineers(officer, id)
  predict(engineer, id, area_id, [30])
  officer.send(Server.stages.ask_crews(id, friday))
  miner.send(Server.replies.send(id, area_id, [true]))
  for number in 1..=2 {
    added("{name}-{number}", area_id: area_id).0.send(Server.replies.send(id, area_id, [true]))
  }

  close_survey(officer, id)
  engineer.send(Server.visits.take_on(id, area_id))
  engineer.send(Server.visits.record(id, area_id, "Seen by {name}"))
  question_id = results_for(engineer, id).question_ids[0]
  proposal = fixes.Proposal { text: "Cool {name}", owner_id: engineer_id, due: friday, target: 30 }

  fix_id = engineer.send(Server.fixes.raise(id, area_id, question_id, proposal))
  version = miner.send(Server.fix_list.one(fix_id)).version
  officer.send(Server.fixes.reassign(calls.Seen.of(version), engineer_id, friday))
  Customer {
    people: [copy miner, copy engineer],
    staff: [admin, copy officer],
    staff_only: [
      "/_calls/people/*", "/_calls/waits/*", "/_calls/areas/*", "/_calls/drafts/*",
      "/_calls/stages/*", "/_calls/fixes/reassign", "/_calls/fixes/drop", "/_calls/follow_ups/*",
    ],
    refused: [
      (signed_out, "/_calls/account/me /_calls/surveys/* /_calls/fix_list/* /_calls/fixes/*"),
      (
        leaver,
        "/_calls/account/me /_calls/surveys/* /_calls/fix_list/* /_calls/fixes/* /_calls/people/* /_calls/waits/*",
      ),
      (miner, "{all_but_reading} /_calls/replies/*"),
      (
        engineer,
        "{all_but_reading} /_calls/predictions/* /_calls/visits/* /_calls/fixes/owners /_calls/fixes/raise /_calls/fixes/mark_done",
      ),
      (
        officer,
        "/_calls/predictions/* /_calls/replies/* /_calls/fixes/mark_done /_calls/visits/* except /_calls/visits/release",
      ),
    ],
  }
}

test "an area's median is only given out after the close, and only if it had enough replies" {
  expect published_median(with_replies(), "march", "north", 0) == 500
  expect published_median(with_replies(), "march", "south", 0) is none
  expect published_median(with_replies(stage: :answering(friday)), "march", "north", 0) is none
}
