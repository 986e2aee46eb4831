// No safety officer can get at a miner's answers alone.
import server/scenarios { TestClient, anonymous }
import ./account { signed_in }
import ./main { play }
import ./mine { Mine, new_mine, results_for }
import ./people { Details, added, id_of }
import ./replies
import ./surveys

with scenarios

// Grace is a second safety officer. The admin has added miners 41001 to 41006 to the north, the
// south is empty, and the survey `id` is being answered.
data Scene { mine: Mine, grace: TestClient, id: Text }

fn new_scene() -> Scene {
  mine = new_mine()
  for number in 41_001..=41_006 { _ = added("{number}", area_id: mine.north) }
  Scene { grace: added("grace", :officer).0, id: mine.answering(), mine }
}

fn account_id(number: Str) -> Text { id_of(signed_in("admin"), number) }

fn sign_in_with(code: Str, number: Str) -> TestClient {
  anonymous().send(Server.account.use_slip(code, "a-password"))
  signed_in(number)
}

// Grace adds a miner to the south, and signs in with their slip.
fn Scene.make_up(self, number: Str) -> TestClient {
  details = Details { name: number, role: :miner, area_id: @mine.south }
  sign_in_with(@grace.send(Server.people.add(number, details)), number)
}

// Grace makes a miner a new slip, and signs in with it.
fn Scene.take_over(self, number: Str) -> TestClient {
  sign_in_with(@grace.send(Server.people.new_slip(account_id(number))), number)
}

test "an officer can't read a miner's answers by putting them in a made-up crew" {
  play(() => {
    scene = new_scene()
    Scene { mine, grace, id } = scene
    grace.send(Server.people.move([account_id("41001")], mine.south))
    for miner in [signed_in("41001"), scene.make_up("90001"), scene.make_up("90002")] {
      expect miner.send(Server.replies.send(id, mine.south, [true, false])) fails e
        and e.kind is :forbidden
    }

    mine.close(id)
    expect results_for(grace, id).findings.is_empty()
  })
}

test "a new slip doesn't tell an officer whether a miner has replied, or let them answer" {
  play(() => {
    scene = new_scene()
    replying = Server.replies.send(scene.id, scene.mine.north, [true, true, false])
    signed_in("41002").send(replying)

    (replied, silent) = (scene.take_over("41002"), scene.take_over("41003"))
    expect replied.send(Server.surveys.list()) == silent.send(Server.surveys.list())
    expect replied.send(Server.surveys.one(scene.id)) == silent.send(Server.surveys.one(scene.id))
    expect replied.send(replying) fails first
      and silent.send(replying) fails second
      and first == second
  })
}
