import calls { Edit }
import test_tabs { css }
import server/scenarios { becomes_true }
import ./helpers/accounts { added, confirm_all, signed_in, taken_over }
import ./helpers/mine { air, mine_with_crews, new_mine, said_yes }
import ./helpers/steps { predict, prediction, results_for, sheet_for }
import ./main { play }
import ./people { Details }

with scenarios

test "an engineer sees and revises their own prediction, and nobody else's" {
  play(() => {
    mine = new_mine()
    id = mine.predicting()
    predict(mine.joseph, id, mine.north, [10, 20, 30])
    predict(mine.joseph, id, mine.north, [0, 20, 100])
    expect sheet_for(mine.joseph, id, mine.north).guesses.map(it => it.percent else -1)
      == [0, 20, 100]
    expect sheet_for(mine.joseph, id, mine.south).guesses.map(it => it.percent else -1) == [-1, -1]
    expect sheet_for(mine.natasha, id, mine.north).guesses.all(it => it.percent is none)
  })
}

test "a prediction has a figure for each of its area's questions, and no others" {
  play(() => {
    mine = new_mine()
    id = mine.predicting()
    expect mine.joseph.send(prediction(mine.joseph, id, mine.north, [10, 20])) fails e
      and e.message == "Give a percentage for every question."

    seen = sheet_for(mine.joseph, id, mine.south).guesses
    filled = seen.map(guess => Guess { ..guess, percent: 5 })
    for guesses in [filled + filled, filled.reversed(), []] {
      expect mine.joseph.send(
        Server.predictions.save(id, mine.south, Edit.of(seen, guesses))
      ) fails e and e.kind is :invalid
    }

    expect mine.joseph.send(Server.predictions.save(id, "nowhere", Edit.of(seen, filled))) fails e
      and e.kind is :not_found
  })
}

// ## Through the page

test "an engineer predicts area by area, and the officer sees who has" with test_tabs {
  play(() => {
    mine = new_mine()
    id = mine.draft()
    office = mine.grace.open_tab("/surveys/{id}")
    office.click("Ask the engineers")
    office.click("Ask them")

    _ = added("mo", area_id: mine.north)
    tab = mine.joseph.open_tab("/")
    tab.click("Open March")
    expect tab.is_visible("A crew of 1")
    tab.type("North: Is it too hot?", "10")
    tab.type("Slider for North: Is it dusty?", "35")
    tab.type("North: Is the fan off?", "101")
    tab.click("Save North")
    expect tab.is_visible("Enter a whole number from 0 to 100.")

    tab.click("South")
    tab.click("North")
    tab.type("North: Is the fan off?", "0")
    tab.click("Save North")
    expect sheet_for(mine.joseph, id, mine.north).guesses.map(it => it.percent else -1)
      == [10, 35, 0]
    expect tab.is_visible("Save South")
      and tab.has_text(css(".next-step"), "You've predicted 1 of 2 areas.")
    expect becomes_true(
      15s,
      () => office.texts(css(".progress .badge")) == ["1 engineer", "Nobody yet"],
    )
    expect office.texts(css(".progress li:first-child small")) == ["Joseph"]
  })
}

test "an officer's slip doesn't show what a former engineer predicted" with test_tabs {
  play(() => {
    mine = mine_with_crews()
    (admin, north, peter) = (signed_in("admin"), copy mine.north, added("Peter", :engineer).0)
    id = mine.predicted("March", [mine.north], [air])
    predict(mine.natasha, id, north, [77])
    predict(peter, id, north, [5])
    mine.ask_crews(id)
    mine.crew_answers(id, north, said_yes(4, 4))
    mine.close(id)

    was = Details { name: "Natasha", role: :engineer }
    demoting = Edit.of(was, Details { ..was, role: :miner, area_id: north })
    _ = admin.send(Server.people.update(mine.natasha_id, demoting))
    grace_as_natasha = taken_over(mine.grace, "Natasha")
    if each(false, true) { confirm_all(admin) }

    figures = "Predicted 20% · Crew 100% (4 of 4)"
    tab = grace_as_natasha.open_tab("/surveys/{id}")
    expect tab.has_text(css(".finding"), figures) and not tab.has_text(css("main"), "You said")
    expect results_for(grace_as_natasha, id) == results_for(mine.crew(mine.north)[0], id)
    expect mine.joseph.open_tab("/surveys/{id}")
      .has_text(css(".finding"), "{figures} · You said 20%")
  })
}
