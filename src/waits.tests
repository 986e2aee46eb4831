// No safety officer can get at a miner's answers alone.
import calls { Edit }
import server/scenarios { TestClient, anonymous }
import ./account { signed_in }
import ./main { play }
import ./mine { Mine, body_for, confirm_all, confirmation, new_mine, results_for }
import ./people { Details, added, id_of, person }
import ./replies
import ./surveys

with scenarios

// Grace is a second safety officer. The admin has added miners 41001 to 41006 to the north, the
// south is empty, and the survey `id` is being answered.
data Scene { mine: Mine, grace: TestClient, id: Text }

fn new_scene() -> Scene {
  mine = new_mine()
  for number in 41_001..=41_006 { _ = added("{number}", area_id: mine.north) }
  Scene { grace: added("grace", :officer).0, id: mine.answering(), mine }
}

fn account_id(number: Str) -> Text { id_of(signed_in("admin"), number) }

fn sign_in_with(code: Str, number: Str) -> TestClient {
  anonymous().send(Server.account.use_slip(code, "a-password"))
  signed_in(number)
}

// Grace adds a miner to the south, and signs in with their slip.
fn Scene.make_up(self, number: Str) -> TestClient {
  details = Details { name: number, role: :miner, area_id: @mine.south }
  sign_in_with(@grace.send(Server.people.add(number, details)), number)
}

// Grace makes a miner a new slip, and signs in with it.
fn Scene.take_over(self, number: Str) -> TestClient {
  sign_in_with(@grace.send(Server.people.new_slip(account_id(number))), number)
}

// Returns each waiting miner's number, and what was done to them.
fn waiting() -> List<Text> {
  listed = signed_in("admin").send(Server.waits.list())
  listed.map(miner => "{miner.username}: {miner.changes.join(", ")}")
}

test "an officer can't read a miner's answers by putting them in a made-up crew" {
  play(() => {
    scene = new_scene()
    Scene { mine, grace, id } = scene
    grace.send(Server.people.move([account_id("41001")], mine.south))
    for miner in [signed_in("41001"), scene.make_up("90001"), scene.make_up("90002")] {
      expect miner.send(Server.replies.send(id, mine.south, [true, false])) fails e
        and e.kind is :forbidden
    }

    expect grace.send(confirmation(grace)) fails e and e.message.starts_with("You made a change")
    expect signed_in("eve").send(confirmation(mine.olive)) fails e and e.kind is :forbidden
    expect waiting() == [
      "41001: Moved from North to South by grace",
      "90001: Added by grace",
      "90002: Added by grace",
    ]

    mine.close(id)
    expect results_for(grace, id).findings.is_empty()
  })
}

test "a new slip doesn't tell an officer whether a miner has replied, or let them answer" {
  play(() => {
    scene = new_scene()
    replying = Server.replies.send(scene.id, scene.mine.north, [true, true, false])
    signed_in("41002").send(replying)

    (replied, silent) = (scene.take_over("41002"), scene.take_over("41003"))
    expect replied.send(Server.surveys.list()) == silent.send(Server.surveys.list())
    expect replied.send(Server.surveys.one(scene.id)) == silent.send(Server.surveys.one(scene.id))
    expect replied.send(replying) fails first
      and silent.send(replying) fails second
      and first == second

    confirm_all(scene.mine.olive)
    expect body_for(replied, scene.id) is :turn(:answered)
    expect replied.send(replying) fails e and e.message == "You've already answered this survey."
    expect body_for(silent, scene.id) is :turn(:asked(_))
  })
}

test "a waiting miner reads the results, in which their earlier reply still counts" {
  play(() => {
    scene = new_scene()
    for number in ["41001", "41002", "41003"] {
      signed_in(number).send(Server.replies.send(scene.id, scene.mine.north, [true, true, true]))
    }

    miner = scene.take_over("41001")
    scene.mine.close(scene.id)
    expect results_for(miner, scene.id).reply_count == 3
  })
}

test "if both officers have changed a miner, only the admin can confirm, and moving them doesn't" {
  play(() => {
    Scene { mine, grace, id } = new_scene()
    (admin, miner_id) = (signed_in("admin"), account_id("41004"))
    grace.send(Server.people.move([miner_id], mine.south))
    miner = sign_in_with(mine.olive.send(Server.people.new_slip(miner_id)), "41004")
    for officer in [copy grace, copy mine.olive] {
      expect officer.send(confirmation(officer)) fails e and e.kind is :forbidden
    }

    admin.send(Server.people.move([miner_id], mine.north))
    expect waiting() == ["41004: Moved from North to South by grace, New slip made by olive"]
    expect body_for(miner, id) is :turn(:waiting)
    confirm_all(admin)
    miner.send(Server.replies.send(id, mine.north, [true, true, true]))
  })
}

test "a miner whose name is corrected can answer at once" {
  play(() => {
    Scene { mine, grace, id } = new_scene()
    was = person(grace, "41005")
    _ = grace.send(Server.people.update(was.id, Edit.of(was.details, Details {
      ..was.details,
      name: "Lombe Phiri",
    })))

    expect signed_in("41005").send(Server.replies.send(id, mine.north, [true, true, true])) succeeds
  })
}

test "nobody is confirmed if one of them has had a new slip since the confirmer looked" {
  play(() => {
    Scene { mine, grace, .. } = new_scene()
    grace.send(Server.people.move([account_id("41005"), account_id("41006")], mine.south))
    as_seen = confirmation(mine.olive)
    _ = grace.send(Server.people.new_slip(account_id("41006")))
    expect mine.olive.send(as_seen) fails e and e.code == "changed_elsewhere"
    expect waiting().size == 2
    confirm_all(mine.olive)
    expect waiting().is_empty()
  })
}
