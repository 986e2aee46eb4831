// A small mine for the scenes to share.
import time
import server/scenarios { TestClient }
import ./areas
import ./drafts
import ./helpers/accounts { added }
import ./helpers/steps { close_survey, plan_for, predict, send_to_engineers, write_draft }
import ./replies
import ./stages
import ./survey { Setup, Wording }

// A scene begins on the Monday before.
pub const friday = time.Date { year: 2027, month: 3, day: 5 }

// Grace is its safety officer, and Joseph and Natasha are its engineers. `north` and `south` are
// the ids of its work areas.
pub data Mine {
  grace: TestClient,
  joseph: TestClient,
  joseph_id: Text,
  natasha: TestClient,
  natasha_id: Text,
  north: Text,
  south: Text,
}

pub fn new_mine() -> Mine {
  (grace, _) = added("Grace", :officer)
  (joseph, joseph_id) = added("Joseph", :engineer)
  (natasha, natasha_id) = added("Natasha", :engineer)
  north = grace.send(Server.areas.add("North"))
  south = grace.send(Server.areas.add("South"))
  Mine { grace, joseph, joseph_id, natasha, natasha_id, north, south }
}

// Returns the id of a draft that needs three replies. Both areas are asked about heat and dust, and
// the north about its fan too.
pub fn Mine.draft(self) -> Text {
  write_draft(@grace, Setup { title: "March", area_ids: [@north, @south], min_replies: 3 }, [
    Wording { topic: :airflow, text: "Is the fan off?", only_in: [@north] },
    Wording { topic: :heat, text: "Is it too hot?" },
    Wording { topic: :dust, text: "Is it dusty?" },
  ])
}

// Returns the id of that survey, once it has gone to the engineers.
pub fn Mine.predicting(self) -> Text {
  id = @draft()
  send_to_engineers(@grace, id)
  id
}

// Returns the id of that survey once the crews have been asked. Joseph has predicted 10% for
// everything.
pub fn Mine.answering(self) -> Text {
  id = @predicting()
  predict(@joseph, id, @north, [10, 10, 10])
  predict(@joseph, id, @south, [10, 10])
  @grace.send(Server.stages.ask_crews(id, friday))
  id
}

// Adds a miner to the area for each of `replies`, such as "yyn", and has them answer that way.
pub fn Mine.crew_answers(self, id: Str, area_id: Str, replies: [Str]) {
  for i, reply in replies {
    (miner, _) = added("miner-{i}-{area_id}", area_id: Text(area_id))
    miner.send(Server.replies.send(id, area_id, reply.bytes.map(letter => letter == 'y')))
  }
}

pub fn Mine.close(self, id: Str) { close_survey(@grace, id) }

// For the north and the south. This reads the store, since nobody is told a count that's too small.
pub fn Mine.reply_counts(self, id: Str) -> List<Int> {
  receipts = scenarios.stored_rows("receipts").filter(row => row.key.contains(id))
  [@north, @south].map(area_id => receipts.count(row => row.value.contains(area_id)))
}

pub fn Mine.saved_draft(self, id: Str) -> drafts.Plan { plan_for(@grace, id) }
