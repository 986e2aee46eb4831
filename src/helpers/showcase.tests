// A lifelike mine, for looking at the screens with `stet eval`. AGENTS.md has an example.
import calls { Seen }
import random
import server/scenarios { TestClient }
import ../areas
import ../fix_list
import ../fixes { Proposal }
import ../people { Details }
import ../replies
import ../stages
import ../survey { Percent, Setup, Wording }
import ./accounts { added_by, signed_in }
import ./mine { friday }
import ./steps { close_survey, predict, results_for, send_to_engineers, write_draft }

// `trouble` is how many of every hundred miners say yes to each question.
data Workplace { name: Text, crew_size: Int, trouble: List<Int> }

const workplaces: List<Workplace> = [
  Workplace { name: "880 Level Haulage", crew_size: 6, trouble: [10, 15, 30, 10, 5] },
  Workplace { name: "1040 Level North Stope", crew_size: 9, trouble: [85, 60, 20, 70, 90] },
  Workplace { name: "1040 Level South Drive", crew_size: 7, trouble: [25, 10, 90, 30, 10] },
  Workplace { name: "1220 Level Development End", crew_size: 8, trouble: [60, 70, 35, 45, 20] },
  Workplace { name: "Crusher Chamber", crew_size: 3, trouble: [10, 10, 90, 20, 10] },
]

const questions: List<Wording> = [
  Wording {
    topic: :heat,
    text: "In the past week, did you have to stop work because of the heat?",
  },
  Wording { topic: :heat, text: "Does cool drinking water run out before your shift ends?" },
  Wording { topic: :dust, text: "Can you see dust in your cap lamp's beam for most of the shift?" },
  Wording { topic: :airflow, text: "Does the air feel still where you work?" },
  Wording { topic: :airflow, text: "In the past week, was a fan off while you were working?" },
]

const first_names: [Str] = ["Mutale", "Bwalya", "Chanda", "Mwila", "Kabwe", "Lombe", "Musonda"]
const surnames: [Str] = ["Banda", "Phiri", "Tembo", "Mulenga", "Zulu", "Sakala"]

// Returns the ids of a closed survey, one that's being answered, one that's being predicted and a
// draft. The officer is "grace", the engineers are "joseph", "natasha" and "peter", and the miners'
// numbers begin at 41001.
pub fn showcase() -> List<Text> {
  admin = signed_in("admin")
  officer = added_by(admin, "grace", Details { name: "Grace Mwansa", role: :officer })
  engineers = ["Joseph Chileshe", "Natasha Kapambwe", "Peter Ngoma"].map(name => {
    added_by(admin, name.cut(' ').0.lower_ascii(), Details { name, role: :engineer })
  })

  area_ids = workplaces.map(it => officer.send(Server.areas.add(it.name)))
  ids = ["February survey", "March survey", "New fans check", "April survey"].map(title => {
    write_draft(officer, Setup { title, area_ids }, questions)
  })

  var rng = random.new(7)
  for id in ids[..3] { send_to_engineers(officer, id) }
  for i, id in ids[..3] {
    for area_id in area_ids[..if i == 2 { 2 } else { area_ids.size }] {
      for engineer in engineers {
        predict(engineer, id, area_id, questions.map(_ => Percent(15 + 5 * rng.below(9))))
      }
    }
  }

  for id in ids[..2] { officer.send(Server.stages.ask_crews(id, friday)) }
  var number = 41_000
  for i, place in workplaces {
    for seat in 0..place.crew_size {
      number += 1
      name = "{first_names[number % first_names.size]} {surnames[number % surnames.size]}"
      miner = added_by(admin, "{number}", Details { name, role: :miner, area_id: area_ids[i] })
      for id in ids[..if seat % 3 == 0 { 1 } else { 2 }] {
        miner.send(
          Server.replies.send(id, area_ids[i], place.trouble.map(it => rng.below(100) < it))
        )
      }
    }
  }

  close_survey(officer, ids[0])
  raise_fixes(officer, ids[0])
  ids
}

const remedies: List<Text> = [
  "Extend the ventilation duct to within 10 m of the face",
  "Fit water sprays at the tip, and wet the muck pile before each shift",
  "Move the auxiliary fan to its own circuit",
  "Repair the spot cooler",
]

// Joseph has one that's open and one that's done, Natasha has one that's open, and one is dropped.
fn raise_fixes(officer: TestClient, id: Str) {
  (findings, owners) = (results_for(officer, id).findings, officer.send(Server.fixes.owners()))
  versions = List.filled_by(remedies.size, i => {
    proposal = Proposal { text: remedies[i], owner_id: owners[i % 2].id, due: friday, target: 30 }
    raising = Server.fixes.raise(id, findings[i].area_id, findings[i].question_id, proposal)
    officer.send(Server.fix_list.one(officer.send(raising))).version
  })

  signed_in("joseph").send(Server.fixes.mark_done(Seen.of(versions[2]), "It's on breaker 14 now."))
  officer.send(Server.fixes.drop(Seen.of(versions[3]), "The stope is being sealed."))
}
