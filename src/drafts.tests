import json
import test_tabs { css, role }
import server/scenarios
import ./helpers/accounts { added }
import ./helpers/mine { new_mine }
import ./helpers/steps { body_for, write_draft }
import ./main { play }
import ./roles { Role }
import ./surveys

with scenarios

test "only a safety officer sees or writes a draft" {
  play(() => {
    mine = new_mine()
    (id, (other, _)) = (mine.draft(), added("other", each(Role.miner, Role.engineer)))
    expect other.send(Server.surveys.list()).is_empty()
    expect other.send(Server.surveys.one(id)) fails e and e.kind is :not_found
    expect other.send(Server.drafts.add_question(id, Wording {
      topic: :heat,
      text: "Hot?",
    })) fails e and e.message == "Only a safety officer can write or run a survey."
  })
}

test "questions are kept in order of topic, and none is asked twice" {
  play(() => {
    mine = new_mine()
    id = mine.draft()
    texts = mine.saved_draft(id).questions.map(it => Text(it.wording.text))
    expect texts == ["Is it too hot?", "Is it dusty?", "Is the fan off?"]
    again = Server.drafts.add_question(id, Wording { topic: :dust, text: "is it DUSTY? " })
    expect mine.grace.send(again) fails e and e.message == "This survey already has that question."
  })
}

test "a survey has at most 40 questions" {
  play(() => {
    mine = new_mine()
    id = mine.draft()
    for number in 4..=41 {
      adding = Server.drafts.add_question(id, Wording { topic: :heat, text: "Question {number}?" })
      expect (mine.grace.send(adding) fails _) == (number == 41)
    }
  })
}

test "a survey's areas have to be real, and its minimum can't give a miner away" {
  play(() => {
    mine = new_mine()
    bad_lists: List<List<Text>> = [[], ["nowhere"], [mine.north, mine.north]]
    for area_ids in bad_lists {
      expect mine.grace.send(Server.drafts.create(Setup { title: "March", area_ids })) fails e
        and e.kind is :invalid | :not_found
    }

    for minimum in [2, 3] {
      setup = json.fill(
        `{"setup": {"title": "March", "area_ids": [?], "min_replies": ?}}`,
        mine.north,
        minimum,
      )
      expect (mine.grace.post("/_calls/drafts/create", setup).status() == 200) == (minimum == 3)
    }
  })
}

test "taking an area out never widens a question to the other areas" {
  play(() => {
    mine = new_mine()
    id = mine.draft()
    setup = mine.saved_draft(id).setup
    without_north = Edit.of(setup, Setup { ..setup, area_ids: [mine.south] })
    expect mine.grace.send(Server.drafts.update_setup(id, without_north)) fails e
      and e.message == "“Is the fan off?” would be asked nowhere. Change or remove it first."
  })
}

test "taking an area out of a survey takes it out of its questions too" {
  play(() => {
    mine = new_mine()
    (id, east) = (mine.draft(), mine.grace.send(Server.areas.add("East")))
    two_areas = mine.saved_draft(id).setup
    three_areas = Setup { ..two_areas, area_ids: [mine.north, mine.south, east] }
    _ = mine.grace.send(Server.drafts.update_setup(id, Edit.of(two_areas, three_areas)))
    wording = Wording { topic: :airflow, text: "Is it still?", only_in: [east, mine.south] }
    mine.grace.send(Server.drafts.add_question(id, wording))
    _ = mine.grace.send(Server.drafts.update_setup(id, Edit.of(three_areas, two_areas)))
    expect mine.saved_draft(id).questions[3].wording.only_in == [mine.south]
    expect mine.grace.send(Server.drafts.add_question(id, wording)) fails e
      and e.message == "One of those work areas isn't in this survey."
  })
}

test "a question can't be padded by naming an area again and again" {
  play(() => {
    mine = new_mine()
    wording = Wording { topic: :heat, text: "Hot?", only_in: List.filled(1_000, copy mine.north) }
    expect mine.grace.send(Server.drafts.add_question(mine.draft(), wording)) fails e
      and e.message == "Choose each work area only once."
  })
}

type AreaChoice = north | south | nowhere
type AreaList = of_new_question | of_question | of_new_survey | of_survey

test "any list of areas is saved just if its areas are real, and none comes twice" (
  drawn: [AreaChoice?; 3],
) {
  play(() => {
    mine = new_mine()
    (id, choices) = (mine.draft(), drawn.filter_map(choice => choice))
    ids = choices.map(choice => match choice {
      :north => copy mine.north
      :south => copy mine.south
      :nowhere => Text("nowhere")
    })

    // This leaves only questions that are asked everywhere, so that any area may be taken out.
    Plan { setup, questions } = mine.saved_draft(id)
    mine.grace.send(Server.drafts.remove_question(id, Seen.of(questions[2])))

    is_proper = choices.all(it => it is not :nowhere and choices.count(other => other == it) == 1)
    (new_setup, first) = (Setup { ..setup, area_ids: ids }, questions[0])
    for list in AreaList.all {
      reply = match list {
        :of_new_question => mine.grace.post_call(Server.drafts.add_question(id, Wording {
          topic: :heat,
          text: "Hot?",
          only_in: ids,
        }))
        :of_question => mine.grace.post_call(
          Server.drafts.update_question(id, first.id, Edit.of(first.wording, Wording {
            ..first.wording,
            only_in: ids,
          }))
        )
        :of_new_survey => mine.grace.post_call(Server.drafts.create(new_setup))
        :of_survey =>
          mine.grace.post_call(Server.drafts.update_setup(id, Edit.of(setup, new_setup)))
      }

      may_be_empty = list is :of_new_question | :of_question
      expect (reply.status() == 200) == (is_proper and (may_be_empty or not ids.is_empty()))
    }
  })
}

test "a question that another officer has reworded isn't removed or overwritten unread" {
  play(() => {
    mine = new_mine()
    (id, (oscar, _)) = (mine.draft(), added("oscar", :officer))
    seen = mine.saved_draft(id).questions[0]
    rewording = Edit.of(seen.wording, Wording { topic: :heat, text: "Is it very hot?" })
    _ = oscar.send(Server.drafts.update_question(id, seen.id, rewording))

    expect mine.grace.send(Server.drafts.remove_question(id, Seen.of(seen))) fails e
      and e.code == "changed_elsewhere"
    stale = Edit.of(seen.wording, Wording { topic: :heat, text: "Is it warm?" })
    expect mine.grace.send(Server.drafts.update_question(id, seen.id, stale)) fails _
    expect mine.saved_draft(id).questions[0].wording.text == "Is it very hot?"
  })
}

test "a copy has the same questions, and says if one of its areas has been retired" {
  play(() => {
    mine = new_mine()
    id = mine.draft()
    mine.grace.send(Server.areas.set_retired(mine.south, true))
    :editor(copied) =
      body_for(mine.grace, mine.grace.send(Server.drafts.make_copy(id))) else panic("a draft")
    expect copied.plan.setup.title == "Copy of March"
    expect copied.plan.questions == mine.saved_draft(id).questions
    expect copied.problem == "South has been retired. Take it out of this survey."
  })
}

test "a copy keeps the original's title if “Copy of” would make it too long" {
  play(() => {
    mine = new_mine()
    for (size, prefix) in [(72, "Copy of "), (73, "")] {
      title = "é".repeat(size)
      id = write_draft(mine.grace, Setup { title, area_ids: [mine.north] }, [])
      copy_id = mine.grace.send(Server.drafts.make_copy(id))
      expect mine.saved_draft(copy_id).setup.title == "{prefix}{title}"
    }
  })
}

// ## Through the page

test "an officer sets up a survey, and writes, edits and removes questions" with test_tabs {
  play(() => {
    mine = new_mine()
    for name in ["mo", "max", "meg"] { _ = added(name, area_id: mine.north) }
    tab = mine.grace.open_tab("/")
    tab.click("New survey")
    tab.type("Title", "April")
    expect tab.value("Fewest replies from an area") == "5"
    tab.type("Fewest replies from an area", "3")
    tab.click("Write the questions")
    expect tab.texts(css(".survey-areas small")) == ["3 miners", "0 miners"]
    expect tab.count(css(".survey-areas .badge")) == 1
      and tab.has_text(css(".survey-areas li:last-child"), "Crew too small")

    tab.click("Add Does the air feel still where you work?")
    tab.click("Write a question")
    tab.type("Question", "Is the tip dusty?")
    tab.type("Topic", "dust")
    tab.type("Only ask in", "sou")
    tab.click(role(:option, "South"))
    tab.click("Save question")
    expect tab.texts(css(".questions p"))
      == ["Is the tip dusty?", "Does the air feel still where you work?"]
    expect tab.texts(css(".questions small")) == ["Only in South"]
    expect tab.is_visible("2 questions in 2 work areas")

    tab.click("Edit Is the tip dusty?")
    tab.type("Question", "Is the ore pass dusty?")
    tab.click("Save question")
    tab.click("Remove Does the air feel still where you work?")
    expect tab.texts(css(".questions p")) == ["Is the ore pass dusty?"]
    expect tab.texts(css(".questions small")) == ["Only in South"]

    tab.click("Settings")
    tab.click("Remove: North")
    tab.click("Save")
    expect tab.is_visible("1 question in 1 work area")
  })
}
