// The mine that the scenes share. A scene begins on Monday, 1 March 2027.
import calls { ExportCall, Seen }
import time
import server/scenarios { TestClient }
import ../areas
import ../drafts { Plan }
import ../fix_list { ListedFix }
import ../fixes { Proposal, Version }
import ../people { Details }
import ../replies
import ../stages
import ../survey { MinReplies, Percent, Setup, Wording }
import ./accounts { added, added_by, signed_in }
import ./steps {
  body_for, close_survey, figures_of, plan_for, predict, results_for, send_to_engineers,
  write_draft,
}

pub fn march(day: Int) -> time.Date { time.Date { year: 2027, month: 3, day } }

pub const friday = march(5)
pub const air = "Does the air feel still?"
pub const heat = "Is it too hot?"

// Grace is its safety officer, and Joseph and Natasha are its engineers. `north`, `south` and
// `pump` are the ids of work areas, and `february` is a survey's. The last three fields are empty
// unless one of the larger mines below has set them.
pub data Mine {
  grace: TestClient,
  joseph: TestClient,
  joseph_id: Text,
  natasha: TestClient,
  natasha_id: Text,
  north: Text,
  south: Text,
  pump: Text = "",
  crews: Map<Text, List<TestClient>> = Map(),
  february: Text = "",
}

// It has North and South, but no miners and no surveys.
pub fn new_mine() -> Mine {
  // This makes fewer calls than `added`, since a race in a shorter scene is run in more orders.
  admin = signed_in("admin")
  grace = added_by(admin, "Grace", Details { name: "Grace", role: :officer })
  joseph = added_by(admin, "Joseph", Details { name: "Joseph", role: :engineer })
  natasha = added_by(admin, "Natasha", Details { name: "Natasha", role: :engineer })
  [joseph_id, natasha_id] = grace.send(Server.fixes.owners()).map(it => copy it.id) else never
  north = grace.send(Server.areas.add("North"))
  south = grace.send(Server.areas.add("South"))
  Mine { grace, joseph, joseph_id, natasha, natasha_id, north, south }
}

// It also has Pump Chamber, and miners with names such as "North-0".
pub fn mine_with_crews() -> Mine {
  var mine = new_mine()
  mine.pump = mine.grace.send(Server.areas.add("Pump Chamber"))
  for (area_id, name, size) in [
    (copy mine.north, "North", 10),
    (copy mine.south, "South", 5),
    (copy mine.pump, "Pump", 2),
  ] {
    mine.crews[area_id] = List.filled_by(size, seat => added("{name}-{seat}", area_id: area_id).0)
  }

  mine
}

// It also has February, a closed survey whose only place to visit is North:
//
//           air      predicted   heat
//   North   8 of 9   20%         0 of 9
//   South   5 of 5   100%        0 of 5
//   Pump Chamber had 2 replies.
pub fn mine_after_february() -> Mine {
  var mine = mine_with_crews()
  id = mine.predicted("February", [mine.north, mine.south, mine.pump], [air, heat])
  predict(mine.joseph, id, mine.south, [100, 100])
  mine.ask_crews(id)
  for (area_id, yeses, count) in [(mine.north, 8, 9), (mine.south, 5, 5), (mine.pump, 2, 2)] {
    mine.crew_answers(id, area_id, said_yes(yeses, count).map(to_air => "{to_air}n"))
  }

  mine.close(id)
  mine.february = id
  mine
}

pub fn Mine.crew(self, area_id: Str) -> List<TestClient> { @crews.get(area_id) else [] }

// ## Taking any survey through its stages

pub fn Mine.saved_draft(self, id: Str) -> Plan { plan_for(@grace, id) }

// Joseph predicts the same for every question in every area.
pub fn Mine.predict_all(self, id: Str, figure: Percent) {
  :sheets(sheets) = body_for(@joseph, id) else panic("it hasn't gone to the engineers")
  for sheet in sheets {
    predict(@joseph, id, sheet.area_id, sheet.questions.map(_ => figure))
  }
}

pub fn Mine.ask_crews(self, id: Str, last_day: time.Date = friday) {
  @grace.send(Server.stages.ask_crews(id, last_day))
}

// One miner sends each of `replies`, such as "yyn". If the crew runs out, more are added.
pub fn Mine.crew_answers(self, id: Str, area_id: Str, replies: [Text]) {
  crew = @crew(area_id)
  for seat, reply in replies {
    miner = crew.get(seat) else added("miner-{seat}-{area_id}", area_id: Text(area_id)).0
    miner.send(Server.replies.send(id, area_id, reply.bytes.map(letter => letter == 'y')))
  }
}

// Returns `count` replies, of which the first `yeses` say yes to every question.
pub fn said_yes(yeses: Int, count: Int, question_count: Int = 1) -> List<Text> {
  List.filled_by(count, seat => (if seat < yeses { "y" } else { "n" }).repeat(question_count))
}

pub fn Mine.close(self, id: Str) { close_survey(@grace, id) }

// For the north and the south. This reads the store, since nobody is told a count that's too small.
pub fn Mine.reply_counts(self, id: Str) -> List<Int> {
  receipts = scenarios.stored_rows("receipts").filter(row => row.key.contains(id))
  [@north, @south].map(area_id => receipts.count(row => row.value.contains(area_id)))
}

// ## The survey "March", at each stage

// It needs three replies. It asks both areas about heat and dust, and the north about its fan.
pub fn Mine.draft(self) -> Text {
  write_draft(@grace, Setup { title: "March", area_ids: [@north, @south], min_replies: 3 }, [
    Wording { topic: :airflow, text: "Is the fan off?", only_in: [@north] },
    Wording { topic: :heat, text: heat },
    Wording { topic: :dust, text: "Is it dusty?" },
  ])
}

pub fn Mine.predicting(self) -> Text {
  id = @draft()
  send_to_engineers(@grace, id)
  id
}

// Joseph has predicted 10% throughout.
pub fn Mine.answering(self) -> Text {
  id = @predicting()
  @predict_all(id, 10)
  @ask_crews(id)
  id
}

// The predictions are Joseph's, Natasha's and those of Peter, whom this adds.
//
//   North   crew      predictions  median  surprise    South   crew   predictions  median  surprise
//   heat    3/4 75%   10, 90, 20   20      +55         heat    1/3    20, 25       22.5    +10.8
//   dust    1/4 25%   70, 60, 95   70      -45         dust    3/3    30, 40       35      +65
//   fan     2/4 50%   50, 50, 0    50      0
pub fn Mine.closed(self) -> Text {
  id = @predicting()
  (peter, _) = added("Peter", :engineer)
  predict(@joseph, id, @north, [10, 70, 50])
  predict(@natasha, id, @north, [90, 60, 50])
  predict(peter, id, @north, [20, 95, 0])
  predict(@joseph, id, @south, [20, 30])
  predict(@natasha, id, @south, [25, 40])
  @ask_crews(id)
  @crew_answers(id, @north, ["yyy", "yny", "ynn", "nnn"])
  @crew_answers(id, @south, ["yy", "ny", "ny"])
  @close(id)
  id
}

// ## A survey with a scene's own questions

// Joseph has predicted 20% throughout. The questions stay in this order, and the last is asked in
// `last_only_in` alone, unless that's empty.
pub fn Mine.predicted(
  self,
  title: Str,
  area_ids: [Text],
  questions: [Str],
  min_replies: MinReplies = 3,
  last_only_in: [Text] = [],
) -> Text {
  var wordings = questions.map(text => Wording { topic: :airflow, text })
  wordings[wordings.size - 1].only_in = last_only_in
  id = write_draft(@grace, Setup { title, area_ids, min_replies }, wordings)
  send_to_engineers(@grace, id)
  @predict_all(id, 20)
  id
}

// It's still open, and `yeses` of `count` in its one area have said yes to every question.
pub fn Mine.answered(
  self,
  title: Str,
  area_id: Str,
  yeses: Int,
  count: Int,
  questions: [Str] = [air],
  last_day: time.Date = march(12),
  min_replies: MinReplies = 3,
) -> Text {
  id = @predicted(title, [area_id], questions, min_replies: min_replies)
  @ask_crews(id, last_day)
  @crew_answers(id, area_id, said_yes(yeses, count, questions.size))
  id
}

// ## Fixes

pub fn Mine.duct(self) -> Proposal {
  Proposal { text: "Extend the duct", owner_id: @joseph_id, due: march(10), target: 30 }
}

// Returns the call that would raise a fix on this question of a closed survey.
pub fn Mine.raising(
  self,
  id: Str,
  area_id: Str,
  question: Str,
  proposal: Proposal,
) -> ExportCall<Text> {
  finding = results_for(@grace, id).findings.first_where(it => it.question == question)
    else panic("no area has that finding")
  Server.fixes.raise(id, area_id, finding.question_id, proposal)
}

// Returns Joseph's fix for the north's air in February.
pub fn Mine.raise_duct(self) -> Text { @grace.send(@raising(@february, @north, air, @duct())) }

// Returns Natasha's fix for the south's air in February.
pub fn Mine.raise_fan(self) -> Text {
  fan = Proposal { text: "Mend the fan", owner_id: @natasha_id, due: march(5), target: 50 }
  @natasha.send(@raising(@february, @south, air, fan))
}

pub fn Mine.fix(self, id: Str) -> ListedFix { @grace.send(Server.fix_list.one(id)) }

// The fix as it is now, for an action to send.
pub fn Mine.seen(self, id: Str) -> Seen<Version> { Seen.of(@fix(id).version) }

pub fn Mine.mark_done(self, id: Str, note: Str = "It's extended") {
  @joseph.send(Server.fixes.mark_done(@seen(id), note))
}

pub fn Mine.history(self, id: Str) -> List<Text> {
  @fix(id).history.map(line => match line.step {
    :raised(author, to) => "{author} raised it for {to.owner} {to.due}"
    :reassigned(author, from, to) =>
      "{author} changed {from.owner} {from.due} to {to.owner} {to.due}"
    :done(author, note) => "{author} did it: {note}"
    :dropped(author, reason) => "{author} dropped it: {reason}"
    :judged(said, due_again) => {
      outcome = if due_again is some(due) { "it's due {due}" } else { "it worked" }
      "{said.title} said {figures_of(said)}, so {outcome}"
    }
  })
}
