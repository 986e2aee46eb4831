// A space that nobody can see doesn't make another question, or another work area.
import calls { Edit, Seen }
import test_tabs
import server/scenarios
import ../share/text_key
import ./areas
import ./drafts
import ./fix_list
import ./follow_ups
import ./helpers/mine { mine_after_february, mine_with_crews, new_mine }
import ./helpers/steps { figures_of, plan_for, refusal, results_for }
import ./main { play }
import ./survey { Wording }

with scenarios

test "a question with an extra space has its last time, and judges its fix" {
  play(() => {
    mine = mine_after_february()
    fix_id = mine.raise_duct()
    mine.mark_done(fix_id)
    id = mine.answered("March", mine.north, 0, 10, questions: ["Does the air feel  still?"])
    mine.close(id)

    last = results_for(mine.grace, id).findings[0].last_time else panic("no earlier figure")
    expect last.said.title == "February" and last.change == -889
    expect figures_of(last.said) == "88.9% (8 of 9)"
    expect mine.fix(fix_id).outline.state is :worked
  })
}

test "the editor refuses a question again with other spacing, but not with a space left out" {
  play(() => {
    mine = new_mine()
    id = mine.draft()
    for space in ["  ", "\t", "\n", "\u{a0}"] {
      again = Wording { topic: :heat, text: "Is it{space}too hot?" }
      expect refusal(mine.grace, Server.drafts.add_question(id, again))
        == "This survey already has that question."
    }

    mine.grace.send(Server.drafts.add_question(id, Wording { topic: :heat, text: "Is it toohot?" }))
  })
}

test "how an accent is typed makes no other question, but a missing one or a zero-width space does" {
  play(() => {
    mine = new_mine()
    id = mine.draft()
    for (cafe, answer) in [
      ("caf\u{e9}", ""),
      ("cafe\u{301}", "This survey already has that question."),
      ("cafe", ""),
      ("caf\u{e9}\u{200b}", ""),
    ] {
      wording = Wording { topic: :heat, text: "Is the {cafe} hot?" }
      expect refusal(mine.grace, Server.drafts.add_question(id, wording)) == answer
    }
  })
}

const name_is_taken = "There's already a work area with that name."

test "an area's name with an extra space is refused, for a new area or as another's new name" {
  play(() => {
    mine = new_mine()
    _ = mine.grace.send(Server.areas.add("North Face"))
    expect refusal(mine.grace, Server.areas.add("North  Face")) == name_is_taken
    expect refusal(mine.grace, Server.areas.rename(mine.south, Edit.of("South", "North  Face")))
      == name_is_taken
  })
}

// ## Any spacing

table Space   | text: Str {
  plain       | " "
  tab         | "\t"
  line_feed   | "\n"
  crlf        | "\r\n"
  no_break    | "\u{a0}"
  narrow      | "\u{202f}"
  em          | "\u{2003}"
  ideographic | "\u{3000}"
}

// A run of one, two or three spaces.
data Gap { first: Space, second: Space?, third: Space? }

fn Gap.text(self) -> Text { "{@first.text}{@second?.text else ""}{@third?.text else ""}" }

// One way to type a text of three words.
data Spacing { before: Gap?, between: [Gap; 2], after: Gap? }

fn Spacing.of(self, words: [Str; 3]) -> Text {
  (start, end) = (@before?.text() else "", @after?.text() else "")
  "{start}{words[0]}{@between[0].text()}{words[1]}{@between[1].text()}{words[2]}{end}"
}

test "two texts have one key just if they have the same words, however those are spaced" (
  spacings: [Spacing; 2],
) {
  key = text_key.of(spacings[0].of(["Is", "it", "hot?"]))
  expect text_key.of(spacings[1].of(["is", "IT", "hot?"])) == key
  for words in [
    ["Is", "ith", "ot?"],
    ["it", "Is", "hot?"],
    ["Is", "it", "hot"],
    ["Is", "ít", "hot?"],
  ] {
    expect text_key.of(spacings[1].of(words)) != key
  }

  expect text_key.of("Is ithot?") != key and text_key.of("Is it hot ?") != key
}

test "however a question is spaced each time, it's one question from the draft to the verdict" (
  spacings: [Spacing; 2],
) {
  set_time_limit(3m)
  [first, second] = spacings.map(it => it.of(["Is", "it", "hot?"])) else never
  play(() => {
    mine = mine_with_crews()
    (north, south) = (copy mine.north, copy mine.south)
    earlier = mine.answered("February", north, 3, 3, questions: [first])
    later = mine.answered("March", north, 2, 3, questions: [second])
    souths = mine.answered("March", south, 3, 3, questions: [second])
    for id in [earlier, later, souths] { mine.close(id) }
    expect results_for(mine.grace, later).findings[0].last_time?.change == -333

    fix_id = mine.grace.send(mine.raising(earlier, north, first, mine.duct()))
    expect refusal(mine.grace, mine.raising(later, north, second, mine.duct()))
      == "That area already has an unfinished fix for this question."
    beside = mine.grace.send(Server.fix_list.in_results(later)).by_area
      .values()
      .flat_map(it => it.values())
    expect beside.map(it => copy it.obstacle) == [some(:in_other_survey(fix_id))]

    ids = [fix_id, mine.grace.send(mine.raising(souths, south, second, mine.duct()))]
    for id in ids { mine.mark_done(id) }
    draft_id =
      mine.grace.send(Server.follow_ups.ask_again(Seen.of(ids.map(id => mine.fix(id).version))))
    [asked] = plan_for(mine.grace, draft_id).questions else panic("it's asked twice")
    expect refusal(mine.grace, Server.drafts.add_question(draft_id, Wording {
      topic: :heat,
      text: second,
    })) == "This survey already has that question."

    expect asked.wording.text == first

    mine.close(mine.answered("April", north, 0, 3, questions: [second]))
    expect mine.fix(fix_id).outline.state is :worked
  })
}

test "however an area's name is spaced, only that area may have it" (spacings: [Spacing; 2]) {
  [first, second] = spacings.map(it => it.of(["880", "North", "Face"])) else never
  play(() => {
    mine = new_mine()
    id = mine.grace.send(Server.areas.add(first))
    expect refusal(mine.grace, Server.areas.add(second)) == name_is_taken
    expect refusal(mine.grace, Server.areas.rename(mine.south, Edit.of("South", second)))
      == name_is_taken
    expect refusal(mine.grace, Server.areas.rename(id, Edit.of(first, second))) == ""
  })
}

test "a suggestion isn't offered once the draft has it, however it's spaced" with test_tabs {
  play(() => {
    mine = new_mine()
    id = mine.draft()
    tab = mine.grace.open_tab("/surveys/{id}")
    expect tab.is_visible("Add Does the air feel still where you work?")
    text = "Does the air feel  still where you work?"
    mine.grace.send(Server.drafts.add_question(id, Wording { topic: :airflow, text }))
    tab.reload()
    expect not tab.is_visible("Add Does the air feel still where you work?")
  })
}
