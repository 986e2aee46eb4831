// A small mine for the scenes to share.
import server/scenarios { TestClient }
import ./people { added }
import ./survey { Setup, Wording }
import ./surveys { Body }
import ./areas
import ./drafts

// Olive is its safety officer, and `north` and `south` are the ids of its work areas.
pub data Mine { olive: TestClient, north: Text, south: Text }

pub fn new_mine() -> Mine {
  (olive, _) = added("olive", :officer)
  north = olive.send(Server.areas.add("North"))
  south = olive.send(Server.areas.add("South"))
  Mine { olive, north, south }
}

// Returns the id of a draft that needs three replies. Both areas are asked about heat and dust, and
// the north about its fan too.
pub fn Mine.draft(self) -> Text {
  setup = Setup { title: "March", area_ids: [@north, @south], min_replies: 3 }
  id = @olive.send(Server.drafts.create(setup))
  for wording in [
    Wording { topic: :airflow, text: "Is the fan off?", only_in: [@north] },
    Wording { topic: :heat, text: "Is it too hot?" },
    Wording { topic: :dust, text: "Is it dusty?" },
  ] {
    @olive.send(Server.drafts.add_question(id, wording))
  }

  id
}

pub fn Mine.saved_draft(self, id: Str) -> drafts.Plan {
  :editor(editor) = body_for(@olive, id) else panic("it isn't a draft")
  editor.plan
}

pub fn body_for(person: TestClient, id: Str) -> Body { person.send(Server.surveys.one(id)).body }
