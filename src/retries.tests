// A phone that never hears whether a save worked keeps its retry key, even after Sign out. These
// try what someone could learn with that key.
import server/scenarios { Reply, TestClient, anonymous, kill, start }
import ./account { signed_in }
import ./main { play }
import ./mine { results_for }
import ./people { id_of }
import ./replies
import ./stages
import ./trial { Trial, before_february, march }

with scenarios

fn with_kept_key(phone: TestClient) -> TestClient {
  phone.with_header("idempotency-key", "5e8f4e39-7a1d-4e1b-b705-048544fc53fe")
}

fn response(reply: Reply) -> Text { "{reply.status()} {reply.body}" }

// The officer makes this miner a new slip, and signs in with it.
pub fn taken_over(officer: TestClient, name: Str) -> TestClient {
  code = officer.send(Server.people.new_slip(id_of(officer, name)))
  anonymous().send(Server.account.use_slip(code, "a-password"))
  signed_in(name)
}

// Nine answers, one for each of the number's bits.
fn nine_answers(number: Int) -> List<Bool> { List.filled_by(9, bit => (number >> bit) & 1 == 1) }

// Sends all 512 lists under the kept key, and returns the different responses.
fn guess_all(trial: Trial, id: Str, phone: TestClient) -> List<Text> {
  guesses =
    List.filled_by(512, it => Server.replies.send(id, trial.north.area_id, nine_answers(it)))
  Set.of(guesses.map(guess => response(with_kept_key(phone).post_call(guess)))).keys()
}

test "a saved reply can't be found by guessing under its retry key" {
  set_time_limit(3m)
  play(() => {
    trial = before_february()
    id = trial.predicted(
      "March",
      [trial.north],
      ["1?", "2?", "3?", "4?", "5?", "6?", "7?", "8?", "9?"],
    )
    trial.grace.send(Server.stages.ask_crews(id, march(12)))
    for seat, miner in trial.north.miners[..3] {
      answers = nine_answers(if seat < 2 { 0b100110001 } else { 0 })
      with_kept_key(miner).send(Server.replies.send(id, trial.north.area_id, answers))
    }

    // The second miner stays signed in, and the fourth's reply never arrived.
    still_signed_in = copy trial.north.miners[1]
    expect guess_all(trial, id, still_signed_in).size == 1
    (replied, silent) = (taken_over(trial.grace, "North-0"), taken_over(trial.grace, "North-3"))
    for round in 0..3 {
      if round == 1 {
        kill()
        start([])
      }

      if round == 2 { trial.close(id) }
      refusal = with_kept_key(silent)
        .post_call(Server.replies.send(id, trial.north.area_id, nine_answers(0)))
      expect refusal.status() == (if round < 2 { 403 } else { 400 })
      expect guess_all(trial, id, replied) == [response(refusal)]
      if round > 0 { expect guess_all(trial, id, still_signed_in).size == 1 }
    }

    findings = results_for(trial.grace, id).findings.sorted_by(it => copy it.question)
    expect findings.map(it => Int(it.yes_count)) == [2, 0, 0, 0, 2, 2, 0, 0, 2]
    expect findings.all(it => it.replies == 3)
  })
}
