// A space that nobody can see doesn't make another question, or another work area.
import calls { Edit }
import server/scenarios
import ./areas
import ./drafts
import ./fixes { refusal }
import ./main { play }
import ./mine { new_mine, results_for }
import ./survey { Wording }
import ./trial { new_trial }

with scenarios

test "a question with an extra space has its last time, and judges its fix" {
  play(() => {
    trial = new_trial()
    fix_id = trial.raise_duct()
    trial.mark_done(fix_id)
    id = trial.answered("March", trial.north, 0, 10, questions: ["Does the air feel  still?"])
    trial.close(id)

    last = results_for(trial.grace, id).findings[0].last_time else panic("no earlier figure")
    expect last.title == "February" and last.change == -889
    expect (last.reading.reported, last.reading.yes_count, last.reading.replies) == (889, 8, 9)
    expect trial.fix(fix_id).outline.state is :worked
  })
}

test "the editor refuses a question again with other spacing, but not with a space left out" {
  play(() => {
    mine = new_mine()
    id = mine.draft()
    for space in ["  ", "\t", "\n", "\u{a0}"] {
      again = Wording { topic: :heat, text: "Is it{space}too hot?" }
      expect refusal(mine.olive, Server.drafts.add_question(id, again))
        == "This survey already has that question."
    }

    mine.olive.send(Server.drafts.add_question(id, Wording { topic: :heat, text: "Is it toohot?" }))
  })
}

const name_is_taken = "There's already a work area with that name."

test "an area's name with an extra space is refused, for a new area or as another's new name" {
  play(() => {
    mine = new_mine()
    _ = mine.olive.send(Server.areas.add("North Face"))
    expect refusal(mine.olive, Server.areas.add("North  Face")) == name_is_taken
    expect refusal(mine.olive, Server.areas.rename(mine.south, Edit.of("South", "North  Face")))
      == name_is_taken
  })
}
