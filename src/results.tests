import calls { Edit }
import csv
import test_tabs { css }
import server/scenarios { becomes_true }
import ./areas
import ./drafts
import ./helpers/accounts { added }
import ./helpers/mine { new_mine }
import ./helpers/steps { predict, results_for, send_to_engineers }
import ./main { play }
import ./surveys

with scenarios

fn lines(results: Results) -> List<Text> {
  results.findings.map(it => "{it.area} {it.topic.name} {it.reported} {it.predicted} {it.surprise}")
}

test "surprises are the crews' percentage minus the engineers' median, biggest first" {
  play(() => {
    mine = new_mine()
    results = results_for(mine.grace, mine.closed())
    expect lines(results) == [
      "South dust 1000 350 650",
      "North heat 750 200 550",
      "South heat 333 225 108",
      "North airflow 500 500 0",
      "North dust 250 700 -450",
    ]
    expect results.places.map(it => copy it.area) == ["South", "North"]
    expect results.reply_count == 7 and results.area_count == 2
    expect results.findings.all(it => it.own is none)
  })
}

test "findings that tie in both figures go by the area's name, and then in the survey's order" {
  play(() => {
    mine = new_mine()
    id = mine.answering()
    mine.crew_answers(id, mine.north, ["yyn", "yyn", "yyn"])
    mine.crew_answers(id, mine.south, ["yy", "yy", "yy"])
    mine.close(id)
    _ = mine.grace.send(Server.areas.rename(mine.north, Edit.of("North", "West")))
    expect results_for(mine.grace, id).findings.map(it => "{it.area} {it.topic.name}")
      == ["South heat", "South dust", "West heat", "West dust", "West airflow"]
  })
}

test "an area is in the results with just enough replies, and left out with one fewer" {
  play(() => {
    mine = new_mine()
    id = mine.answering()
    mine.crew_answers(id, mine.north, ["yyy", "yyy"])
    mine.crew_answers(id, mine.south, ["yn", "nn", "nn"])
    mine.close(id)
    results = results_for(mine.grace, id)
    expect lines(results) == ["South heat 333 100 233", "South dust 0 100 -100"]
    expect results.reply_count == 3 and results.area_count == 1 and results.question_ids.size == 2
    expect not mine.grace.post_call(Server.surveys.one(id)).contains("North")
  })
}

// ## Through the page

test "the places to visit show each surprise above zero, with its figures and its drawing"
    with test_tabs {
  play(() => {
    mine = new_mine()
    id = mine.closed()
    tab = mine.joseph.open_tab("/surveys/{id}")
    expect tab.texts(css(".stats dd")) == ["2", "+65", "points, in South", "7", "2 of 2"]
    expect tab.texts(css(".place h2")) == ["South", "North"]
      and tab.texts(css(".rank")) == ["1", "2"]
    expect tab.texts(css(".place header small"))
      == ["3 replies · predicted by 2 engineers", "4 replies · predicted by 3 engineers"]
    expect tab.texts(css(".finding p")) == ["Is it dusty?", "Is it too hot?", "Is it too hot?"]
    expect tab.texts(css(".surprise")) == ["+65", "+10.8", "+55"]
    expect tab.texts(css(".figures small")) == [
      "Predicted 35% · Crew 100% (3 of 3) · You said 30%",
      "Predicted 22.5% · Crew 33.3% (1 of 3) · You said 20%",
      "Predicted 20% · Crew 75% (3 of 4) · You said 10%",
    ]

    north = "[aria-label=North] .gap.worse"
    expect tab.attribute(css("{north} .ring"), "style") == "left: 20%;"
    expect tab.attribute(css("{north} .dot"), "style") == "left: 75%;"
    expect tab.attribute(css("{north} .span"), "style") == "left: 20%; width: 55%;"
  })
}

test "the questions, and the full table, are ranked too" with test_tabs {
  play(() => {
    mine = new_mine()
    tab = mine.grace.open_tab("/surveys/{mine.closed()}")
    tab.click("By question")
    expect tab.texts(css("article h2")) == ["Is it dusty?", "Is it too hot?", "Is the fan off?"]
    expect tab.texts(css(".finding p")) == ["South", "North", "North", "South", "North"]
    expect tab.texts(css(".surprise")) == ["+65", "−45", "+55", "+10.8", "0"]
    expect tab.texts(css(".surprise.worse")) == ["+65", "+55", "+10.8"]
    expect tab.attribute(css("article:first-of-type .gap:not(.worse) .span"), "style")
      == "left: 25%; width: 45%;"

    tab.click("Full ranking")
    expect tab.texts(css("td:nth-child(1)")) == ["South", "North", "South", "North", "North"]
    expect tab.texts(css("td:nth-child(5)")) == ["35%", "20%", "22.5%", "50%", "70%"]
    expect tab.texts(css("td:nth-child(6)")) == ["100%", "75%", "33.3%", "50%", "25%"]
    expect tab.texts(css("td:nth-child(7)")) == ["+65", "+55", "+10.8", "0", "−45"]
  })
}

test "what a miner presses is what's counted, and they see their own area's results first"
    with test_tabs {
  play(() => {
    mine = new_mine()
    (id, (mo, _)) = (mine.answering(), added("mo", area_id: mine.south))
    mine.crew_answers(id, mine.south, ["nn", "nn"])
    mine.crew_answers(id, mine.north, ["yyy"])
    tab = mo.open_tab("/surveys/{id}")
    for answer in ["Yes: Is it too hot?", "No: Is it too hot?", "Yes: Is it dusty?"] {
      tab.click(answer)
    }

    tab.click("Send my answers")

    office = mine.grace.open_tab("/surveys/{id}")
    expect office.texts(css(".progress .badge")) == ["Crew too small", "Enough"]
    expect office.has_text(css(".next-step"), "Areas with enough replies: 1 of 2.")
    office.click("Close and show results")
    expect office.has_text(css("dialog"), "With too few replies, North will be left out.")
    office.click("Close it")
    expect office.texts(css(".stats dd"))
      == ["1", "+23.3", "points, in South", "3", "1 of 2", "1 had fewer than 3 replies"]

    expect becomes_true(15s, () => tab.is_visible("My area"))
    expect tab.texts(css(".finding p")) == ["Is it dusty?", "Is it too hot?"]
    expect tab.texts(css(".figures small"))
      == ["Predicted 10% · Crew 33.3% (1 of 3)", "Predicted 10% · Crew 0% (0 of 3)"]
  })
}

test "a survey with no results, or with no surprises, says so" with test_tabs {
  play(() => {
    mine = new_mine()
    (id, has_replies) = (mine.answering(), each(false, true))
    if has_replies { mine.crew_answers(id, mine.south, ["nn", "nn", "nn"]) }
    mine.close(id)
    expect mine.grace.open_tab("/surveys/{id}").texts(css(".empty")) == [
      if has_replies {
        "No crew reported more trouble than the engineers expected."
      } else {
        "There are no results, since no area had the 3 replies that it needed."
      },
    ]
  })
}

test "the spreadsheet has the ranking, and nothing of an area with too few replies" with test_tabs {
  play(() => {
    mine = new_mine()
    id = mine.answering()
    mine.crew_answers(id, mine.north, ["yyy", "yyy"])
    mine.crew_answers(id, mine.south, ["ny", "ny", "nn"])
    mine.close(id)
    tab = mine.grace.open_tab("/surveys/{id}")
    tab.click("Spreadsheet")
    file = tab.downloads()[0]
    expect file.name == "March.csv"
    expect csv.rows(file.text(), ',')[1..].map(cells => cells.join(",")) == [
      "South,Dust,Is it dusty?,2,3,66.7,10,56.7,,,",
      "South,Heat,Is it too hot?,0,3,0,10,-10,,,",
    ]
  })
}

test "a miner whose area was left out is told so" with test_tabs {
  play(() => {
    mine = new_mine()
    id = mine.answering()
    mine.crew_answers(id, mine.south, ["yy", "yy", "yy"])
    mine.close(id)
    tab = added("mo", area_id: mine.north).0.open_tab("/surveys/{id}")
    expect tab.has_text(css(".alert"), "North, where you work, isn't in these results.")
      and not tab.is_visible("My area")
  })
}

test "a place shows its three biggest surprises, and folds the rest away" with test_tabs {
  play(() => {
    mine = new_mine()
    id = mine.draft()
    mine.grace.send(Server.drafts.add_question(id, survey.Wording {
      topic: :airflow,
      text: "Is it still?",
    }))

    send_to_engineers(mine.grace, id)
    predict(mine.joseph, id, mine.north, [40, 10, 30, 20])
    predict(mine.joseph, id, mine.south, [0, 0, 0])
    mine.ask_crews(id)
    mine.crew_answers(id, mine.north, ["yyyy", "yyyy", "yyyy"])
    mine.close(id)
    tab = mine.joseph.open_tab("/surveys/{id}")
    expect tab.texts(css(".surprise")) == ["+90", "+80", "+70"]
    tab.click("1 smaller surprise")
    expect tab.texts(css(".surprise")) == ["+90", "+80", "+70", "+60"]
  })
}
