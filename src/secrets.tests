// Each of these plays a scene twice, changing only a secret, and fails if any route then sends an
// outsider something different. That includes routes that are added later.
import server/scenarios { Reply, TestClient, anonymous }
import server/two_worlds
import ./account { signed_in }
import ./main { play }
import ./mine { Mine, friday, new_mine, predict, prediction }
import ./people { added }
import ./survey { Percent }
import ./stages
import ./replies

with scenarios

test "only a safety officer can tell what someone's username is" {
  set_time_limit(5m)
  two_worlds.run(play, worlds => {
    (admin, (bo, _)) = (signed_in("admin"), added("bo"))
    newcomer = people.Details { name: "Ann", role: :miner }
    _ = worlds.secretly_either(
      owner: admin,
      outsiders: [bo, anonymous()],
      () => admin.post_call(Server.people.add("ann", newcomer)),
      () => admin.post_call(Server.people.add("amy", newcomer)),
    )
  })
}

test "nobody else can tell what an engineer predicted, beyond the median" {
  set_time_limit(5m)
  is_closed = each(false, true)
  two_worlds.run(play, worlds => {
    mine = new_mine()
    id = mine.predicting()
    (eve, ed, em) = (added("eve", :engineer).0, added("ed", :engineer).0, added("em", :engineer).0)
    predict(ed, id, mine.north, [10, 10, 10])
    predict(ed, id, mine.south, [10, 10])
    predict(em, id, mine.south, [20, 20])
    _ = worlds.secretly_either(
      owner: eve,
      outsiders: [copy ed, signed_in("admin"), added("mo", area_id: mine.north).0],
      () => eve.post_call(prediction(eve, id, mine.south, [30, 40])),
      () => eve.post_call(prediction(eve, id, mine.south, [90, 100])),
    )

    if is_closed {
      mine.olive.send(Server.stages.ask_crews(id, friday))
      mine.crew_answers(id, mine.south, ["yy", "yn", "nn"])
      mine.close(id)
    }
  })
}

test "nobody can tell what a crew said before the close, or ever if too few replied" {
  set_time_limit(5m)
  is_closed = each(false, true)
  two_worlds.run(
    play,
    worlds => {
      scene = new_scene()
      scene.mine.crew_answers(
        scene.id,
        scene.mine.south,
        if is_closed { ["yn"] } else { ["yn", "yn", "yn"] },
      )
      _ = worlds.secretly_either(
        owner: scene.witness,
        outsiders: [copy scene.mo, signed_in("eve"), signed_in("admin")],
        () => {
          scene.answer(scene.mo, true)
          scene.mark(1)
        },
        () => {
          scene.answer(scene.mo, false)
          scene.mark(2)
        },
      )

      if is_closed { scene.mine.close(scene.id) }
    },
    except: ["POST /_calls/stages/close"],
  )
}

test "the results don't tell which miner said what" {
  set_time_limit(5m)
  two_worlds.run(play, worlds => {
    scene = new_scene()
    scene.mine.crew_answers(scene.id, scene.mine.south, ["yn"])
    _ = worlds.secretly_either(
      owner: scene.witness,
      outsiders: [copy scene.mo, signed_in("eve"), signed_in("admin")],
      () => {
        scene.answer(scene.mo, true)
        scene.answer(scene.max, false)
        scene.mark(1)
      },
      () => {
        scene.answer(scene.mo, false)
        scene.answer(scene.max, true)
        scene.mark(2)
      },
    )

    scene.mine.close(scene.id)
  })
}

test "nobody else can tell which miners have replied" {
  set_time_limit(5m)
  two_worlds.run(play, worlds => {
    scene = new_scene()
    replying = Server.replies.send(scene.id, scene.mine.south, [true, true])
    _ = worlds.secretly_either(
      owner: scene.mo,
      outsiders: [added("meg", area_id: scene.mine.south).0, signed_in("eve"), signed_in("admin")],
      () => scene.mo.post_call(replying),
      () => scene.max.post_call(replying),
    )
  })
}

// Mo and Max work in the south, and are being asked the survey `id`.
//
// two_worlds insists that someone can tell its worlds apart, and not even a miner is shown their
// own answers. So `mark` has a witness save a different private prediction, for another survey, in
// each.
data Scene {
  mine: Mine,
  id: Text,
  mo: TestClient,
  max: TestClient,
  witness: TestClient,
  other_id: Text,
}

fn new_scene() -> Scene {
  mine = new_mine()
  Scene {
    id: mine.answering(),
    other_id: mine.predicting(),
    mo: added("mo", area_id: mine.south).0,
    max: added("max", area_id: mine.south).0,
    witness: added("witness", :engineer).0,
    mine,
  }
}

fn Scene.answer(self, miner: TestClient, is_yes: Bool) {
  miner.send(Server.replies.send(@id, @mine.south, [is_yes, is_yes]))
}

fn Scene.mark(self, world: Percent) -> Reply {
  @witness.post_call(prediction(@witness, @other_id, @mine.south, [world, world]))
}
