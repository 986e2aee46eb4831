// Each of these plays a scene twice, changing only a secret, and fails if any route then sends an
// outsider something different. That includes routes that are added later.
import calls { Edit, Seen }
import server/scenarios { Reply, TestClient, anonymous }
import server/two_worlds
import ./drafts
import ./fix_list
import ./fixes { Proposal }
import ./helpers/accounts { added, id_of, signed_in }
import ./helpers/mine { Mine, friday, new_mine }
import ./helpers/steps { predict, prediction, results_for, sheet_for }
import ./main { play }
import ./people
import ./replies
import ./stages
import ./survey { Percent, Setup, Wording }
import ./surveys

with scenarios

test "only a safety officer can tell what someone's username is" {
  set_time_limit(5m)
  two_worlds.run(play, worlds => {
    (admin, (bo, _)) = (signed_in("admin"), added("bo"))
    newcomer = people.Details { name: "Ann", role: :miner }
    outsiders = [bo, anonymous()]
    _ = worlds.secretly_either(
      owner: admin,
      outsiders: outsiders,
      () => admin.post_call(Server.people.add("ann", newcomer)),
      () => admin.post_call(Server.people.add("amy", newcomer)),
    )

    mine = new_mine()
    id = mine.answering()
    for write in Write.all { expect each_tries(outsiders, write, mine, id) == 0 }

    // two_worlds doesn't find a reply's arguments by itself.
    replying = Server.replies.send(id, mine.south, [true, true])
    for outsider in outsiders { _ = outsider.post_call(replying) }
  })
}

test "nobody else can tell what an engineer predicted, beyond the median" {
  set_time_limit(5m)
  is_closed = each(false, true)
  two_worlds.run(play, worlds => {
    mine = new_mine()
    id = mine.predicting()
    (peter, _) = added("Peter", :engineer)
    predict(mine.natasha, id, mine.north, [10, 10, 10])
    predict(mine.natasha, id, mine.south, [10, 10])
    predict(peter, id, mine.south, [20, 20])
    outsiders = [copy mine.natasha, added("mo", area_id: mine.north).0, signed_in("admin")]
    _ = worlds.secretly_either(
      owner: mine.joseph,
      outsiders: outsiders,
      () => mine.joseph.post_call(prediction(mine.joseph, id, mine.south, [30, 40])),
      () => mine.joseph.post_call(prediction(mine.joseph, id, mine.south, [90, 100])),
    )

    try_edits(outsiders, mine, id)
    if is_closed {
      mine.ask_crews(id)
      mine.crew_answers(id, mine.south, ["yy", "yn", "nn"])
      expect each_tries(outsiders, :set_last_day, mine, id) == 1
    }

    expect each_tries(outsiders, :close, mine, id) == (if is_closed { 1 } else { 0 })
  })
}

test "deleting a survey tells nothing of its predictions" {
  set_time_limit(5m)
  two_worlds.run(play, worlds => {
    mine = new_mine()
    (id, kept_id) = (mine.predicting(), mine.predicting())
    outsiders = [signed_in("admin")]

    // Joseph predicts another survey too, or even he couldn't tell the worlds apart in the end.
    _ = worlds.secretly_either(
      owner: mine.joseph,
      outsiders: outsiders,
      () => {
        predict(mine.joseph, id, mine.south, [30, 40])
        mine.joseph.post_call(prediction(mine.joseph, kept_id, mine.south, [1, 1]))
      },
      () => {
        predict(mine.joseph, id, mine.south, [90, 100])
        mine.joseph.post_call(prediction(mine.joseph, kept_id, mine.south, [2, 2]))
      },
    )

    try_edits(outsiders, mine, id)
    expect each_tries(outsiders, :delete, mine, id) == 1

    // two_worlds doesn't find an account that can be deleted by itself.
    _ = mine.grace.send(Server.people.add("ann", people.Details { name: "Ann", role: :miner }))
    expect outsiders[0].post_call(Server.people.withdraw(id_of(mine.grace, "ann"))).status() == 200
  })
}

test "nobody can tell what a crew said before the close, or ever if too few replied" {
  set_time_limit(5m)
  is_closed = each(false, true)
  two_worlds.run(
    play,
    worlds => {
      scene = new_scene()
      scene.mine.crew_answers(
        scene.id,
        scene.mine.south,
        if is_closed { ["yn"] } else { ["yn", "yn", "yn"] },
      )
      outsiders = [copy scene.mo, scene.mine.joseph, signed_in("admin")]
      _ = worlds.secretly_either(
        owner: scene.witness,
        outsiders: outsiders,
        () => {
          scene.answer(scene.mo, true)
          scene.mark(1)
        },
        () => {
          scene.answer(scene.mo, false)
          scene.mark(2)
        },
      )

      try_edits(outsiders, scene.mine, scene.id)
      expect each_tries(outsiders, :delete, scene.mine, scene.id) == 0
      if is_closed {
        expect each_tries(outsiders, :close, scene.mine, scene.id) == 1
      }
    },
    except: ["POST /_calls/stages/close"],
  )
}

test "the results don't tell which miner said what" {
  set_time_limit(5m)
  two_worlds.run(play, worlds => {
    scene = new_scene()
    scene.mine.crew_answers(scene.id, scene.mine.south, ["yn"])
    outsiders = [copy scene.mo, scene.mine.joseph, signed_in("admin")]
    _ = worlds.secretly_either(
      owner: scene.witness,
      outsiders: outsiders,
      () => {
        scene.answer(scene.mo, true)
        scene.answer(scene.max, false)
        scene.mark(1)
      },
      () => {
        scene.answer(scene.mo, false)
        scene.answer(scene.max, true)
        scene.mark(2)
      },
    )

    try_edits(outsiders, scene.mine, scene.id)
    expect each_tries(outsiders, :delete, scene.mine, scene.id) == 0
    expect each_tries(outsiders, :close, scene.mine, scene.id) == 1
  })
}

test "nobody else can tell which miners have replied" {
  set_time_limit(5m)
  two_worlds.run(play, worlds => {
    scene = new_scene()
    replying = Server.replies.send(scene.id, scene.mine.south, [true, true])
    outsiders = [added("meg", area_id: scene.mine.south).0, scene.mine.joseph, signed_in("admin")]
    _ = worlds.secretly_either(
      owner: scene.mo,
      outsiders: outsiders,
      () => scene.mo.post_call(replying),
      () => scene.max.post_call(replying),
    )

    try_edits(outsiders, scene.mine, scene.id)
    expect each_tries(outsiders, :delete, scene.mine, scene.id) == 0
  })
}

test "nobody else can tell how many have replied in an area that has too few" {
  set_time_limit(5m)
  two_worlds.run(play, worlds => {
    scene = new_scene()
    replying = Server.replies.send(scene.id, scene.mine.south, [true, true])
    outsiders = [added("meg", area_id: scene.mine.south).0, scene.mine.joseph, signed_in("admin")]
    _ = worlds.secretly(owner: scene.mo, outsiders: outsiders, () => scene.mo.post_call(replying))
    try_edits(outsiders, scene.mine, scene.id)
    expect each_tries(outsiders, :delete, scene.mine, scene.id) == 0
  })
}

test "a waiting miner's account can't tell whether that miner has replied" {
  set_time_limit(5m)
  two_worlds.run(play, worlds => {
    scene = new_scene()
    replying = Server.replies.send(scene.id, scene.mine.south, [true, true])
    outsiders = [copy scene.mo, signed_in("admin")]
    _ = worlds.secretly_either(
      owner: scene.max,
      outsiders: outsiders,
      () => scene.mo.post_call(replying),
      () => scene.max.post_call(replying),
    )

    scene.mine.grace.send(Server.people.move([id_of(scene.mine.grace, "mo")], scene.mine.north))
    try_edits(outsiders, scene.mine, scene.id)
    expect each_tries(outsiders, :delete, scene.mine, scene.id) == 0
  })
}

// What differs between the worlds, in a survey that would judge a fix or be last time if it could.
type Unsaid = answers_before_close | answers_of_too_few | count_of_too_few

// Makes the worlds differ in the scene's survey, and returns the outsiders once they've tried to
// edit it. If the south has too few replies, they've also closed it.
fn Scene.hide(self, unsaid: Unsaid, edit worlds: two_worlds.Worlds) -> List<TestClient> {
  @answer(@max, false)
  if unsaid is :answers_before_close { @answer(added("meg", area_id: @mine.south).0, false) }
  outsiders: List<TestClient> = [@max, @mine.joseph, signed_in("admin")]
  _ = worlds.secretly_either(
    owner: @witness,
    outsiders: outsiders,
    () => {
      @answer(@mo, true)
      @mark(1)
    },
    () => {
      if unsaid is not :count_of_too_few { @answer(@mo, false) }
      @mark(2)
    },
  )

  try_edits(outsiders, @mine, @id)
  expect each_tries(outsiders, :delete, @mine, @id) == 0
  if unsaid is not :answers_before_close { expect each_tries(outsiders, :close, @mine, @id) == 1 }
  outsiders
}

test "no fix tells of an open survey's replies, or of a left-out area's, or of how many" {
  set_time_limit(10m)
  unsaid = Unsaid.all[each(0..3)]
  two_worlds.run(
    play,
    worlds => {
      var scene = new_scene()
      mine = copy scene.mine
      mine.crew_answers(scene.id, mine.south, ["yy", "yy", "yy"])
      mine.close(scene.id)
      owner_id = copy mine.joseph_id
      proposal = Proposal { text: "Cool it", owner_id, due: friday, target: 10 }
      [done_id, open_id] = results_for(mine.joseph, scene.id).question_ids.map(question_id => {
        mine.joseph.send(Server.fixes.raise(scene.id, mine.south, question_id, proposal))
      }) else never

      version = mine.joseph.send(Server.fix_list.one(done_id)).version
      mine.joseph.send(Server.fixes.mark_done(Seen.of(version), "Done"))

      scene.id = mine.answering()
      questions = sheet_for(mine.joseph, scene.id, mine.south).questions
      outsiders = scene.hide(unsaid, edit worlds)
      for outsider in outsiders {
        for question in questions {
          _ = outsider.post_call(Server.fixes.raise(scene.id, mine.south, question.id, proposal))
        }

        seen = Seen.of(outsider.send(Server.fix_list.one(open_id)).version)
        _ = outsider.post_call(Server.fixes.reassign(seen, owner_id, friday))
      }

      expect mine.joseph.send(Server.fix_list.one(done_id)).history.size == 2
    },
    except: ["POST /_calls/stages/close"],
  )
}

test "last time tells nothing of an open survey's replies, or of a left-out area's, or of how many" {
  set_time_limit(10m)
  unsaid = Unsaid.all[each(0..3)]
  two_worlds.run(
    play,
    worlds => {
      scene = new_scene()
      mine = copy scene.mine
      later_id = mine.answering()
      mine.crew_answers(later_id, mine.south, ["yy", "yn", "nn"])
      mine.close(later_id)

      outsiders = scene.hide(unsaid, edit worlds)
      for outsider in outsiders { expect results_for(outsider, later_id).findings.size == 2 }
    },
    except: ["POST /_calls/stages/close"],
  )
}

// Mo and Max work in the south, and are being asked the survey `id`.
//
// two_worlds insists that someone can tell its worlds apart, and not even a miner is shown their
// own answers. So `mark` has a witness save a different private prediction, for another survey, in
// each.
data Scene {
  mine: Mine,
  id: Text,
  mo: TestClient,
  max: TestClient,
  witness: TestClient,
  other_id: Text,
}

fn new_scene() -> Scene {
  mine = new_mine()
  Scene {
    id: mine.answering(),
    other_id: mine.predicting(),
    mo: added("mo", area_id: mine.south).0,
    max: added("max", area_id: mine.south).0,
    witness: added("witness", :engineer).0,
    mine,
  }
}

fn Scene.answer(self, miner: TestClient, is_yes: Bool) {
  miner.send(Server.replies.send(@id, @mine.south, [is_yes, is_yes]))
}

fn Scene.mark(self, world: Percent) -> Reply {
  @witness.post_call(prediction(@witness, @other_id, @mine.south, [world, world]))
}

// Each of these has to be sent with what's saved now, which two_worlds can't make up. So the scenes
// send them, and it compares the replies.
type Write = update_setup | set_last_day | close | delete

// Has each outsider send the write, and returns how many of them it worked for.
fn each_tries(outsiders: [TestClient], write: Write, mine: Mine, id: Str) -> Int {
  summary = mine.grace.send(Server.surveys.one(id)).summary
  setup = Setup { title: "March", area_ids: [mine.north, mine.south], min_replies: 3 }
  last_day = if summary.stage is :answering(day) { day } else { friday }
  next_day = last_day.plus_days(1) else never
  var worked = 0
  for outsider in outsiders {
    reply = match write {
      :update_setup => outsider.post_call(Server.drafts.update_setup(id, Edit.of(setup, Setup {
        ..setup,
        min_replies: 4,
      })))
      :set_last_day =>
        outsider.post_call(Server.stages.set_last_day(id, Edit.of(last_day, next_day)))
      :close => outsider.post_call(Server.stages.close(Seen.of(summary)))
      :delete => outsider.post_call(Server.stages.delete(Seen.of(summary)))
    }

    if reply.status() == 200 { worked += 1 }
  }

  worked
}

// The outsiders try to edit the survey `id`, which has the secret. Its stage refuses some writes,
// so they also take spare surveys through every stage, where each write works for the admin among
// them.
fn try_edits(outsiders: [TestClient], mine: Mine, id: Str) {
  expect each_tries(outsiders, :update_setup, mine, id) == 0
  _ = each_tries(outsiders, :set_last_day, mine, id)

  draft = mine.draft()
  expect each_tries(outsiders, :update_setup, mine, draft) == 1
  question = mine.saved_draft(draft).questions[0]
  rewording = Edit.of(question.wording, Wording { ..question.wording, text: "Is it hot?" })
  for outsider in outsiders {
    _ = outsider.post_call(Server.drafts.update_question(draft, question.id, rewording))
  }

  expect each_tries(outsiders, :delete, mine, draft) == 1

  (spare, engineer) = (mine.predicting(), added("spare", :engineer).0)
  predict(engineer, spare, mine.north, [10, 10, 10])
  predict(engineer, spare, mine.south, [10, 10])
  mine.ask_crews(spare)
  expect each_tries(outsiders, :set_last_day, mine, spare) == 1
  for outsider in outsiders {
    _ = outsider.post_call(Server.replies.send(spare, mine.north, [true, true, true]))
  }

  expect each_tries(outsiders, :close, mine, spare) == 1
}
