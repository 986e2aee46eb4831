import csv
import test_tabs { BrowserTab, css }
import server/private_rows { Private }
import server/scenarios { TestClient }
import ../share/figures { points }
import ./helpers/mine { Mine, air, march, mine_with_crews, said_yes }
import ./helpers/steps { figures_of, results_for }
import ./main { play }
import ./ranking { Finding }
import ./survey { Question, Setup, Wording }
import ./tally { Tally }

with scenarios

// Returns a closed survey that asked both areas about the air. Each has its yeses and its replies.
fn ask_both(mine: Mine, title: Str, north: (Int, Int), south: (Int, Int)) -> Text {
  id = mine.predicted(title, [mine.north, mine.south], [air])
  mine.ask_crews(id, march(12))
  mine.crew_answers(id, mine.north, said_yes(north.0, north.1))
  mine.crew_answers(id, mine.south, said_yes(south.0, south.1))
  mine.close(id)
  id
}

// In February, 8 of 9 said yes in the north, and 1 of 3 in the south.
fn mine_with_last_time() -> Mine {
  var mine = mine_with_crews()
  mine.february = ask_both(mine, "February", (8, 9), (1, 3))
  mine
}

fn describe(finding: Finding) -> Text {
  last = finding.last_time else return "{finding.area}: none"
  "{finding.area}: {last.said.title} {figures_of(last.said)} {points(last.change)}"
}

fn last_times(reader: TestClient, id: Str) -> List<Text> {
  results_for(reader, id).findings.map(describe)
}

test "everyone is sent last time's figure, and the difference of the two that are shown" {
  play(() => {
    mine = mine_with_last_time()
    id = ask_both(mine, "March", (3, 10), (2, 3))
    for reader in [mine.grace, mine.joseph, mine.crew(mine.north)[0]] {
      expect last_times(reader, id)
        == ["South: February 33.3% (1 of 3) +33.4", "North: February 88.9% (8 of 9) −58.9"]
      expect last_times(reader, mine.february) == ["North: none", "South: none"]
    }
  })
}

test "each area has its own last time, however the question was spelled" {
  play(() => {
    mine = mine_with_last_time()
    second = mine.answered("March", mine.south, 0, 4, questions: ["does the AIR feel still?"])
    mine.close(second)
    expect last_times(mine.grace, ask_both(mine, "April", (8, 9), (1, 5)))
      == ["North: February 88.9% (8 of 9) 0", "South: March 0% (0 of 4) +20"]
    expect last_times(mine.grace, second) == ["South: February 33.3% (1 of 3) −33.3"]
  })
}

test "last time goes by when the crews were asked, and not by when a survey was written or closed" {
  play(() => {
    mine = mine_with_last_time()
    b = mine.predicted("B", [mine.north], [air])
    a = mine.predicted("A", [mine.north], [air])
    for id in [a, b] { mine.ask_crews(id, march(12)) }
    mine.crew_answers(a, mine.north, said_yes(2, 10))
    mine.crew_answers(b, mine.north, said_yes(5, 10))

    // Nothing of A shows while it's open.
    mine.close(b)
    expect last_times(mine.grace, b) == ["North: February 88.9% (8 of 9) −38.9"]

    mine.close(a)
    c = mine.answered("C", mine.north, 6, 10)
    mine.close(c)
    expect last_times(mine.grace, c) == ["North: B 50% (5 of 10) +10"]
    expect last_times(mine.grace, b) == ["North: A 20% (2 of 10) +30"]
    expect last_times(mine.grace, a) == ["North: February 88.9% (8 of 9) −68.9"]
  })
}

test "a survey that left an area out is passed over, just like one that didn't ask it" {
  play(() => {
    mine = mine_with_last_time()
    _ = ask_both(mine, "March", (3, 10), (each(0, 2), each(0, 2)))
    expect last_times(mine.grace, ask_both(mine, "April", (8, 9), (1, 5)))
      == ["North: March 30% (3 of 10) +58.9", "South: February 33.3% (1 of 3) −13.3"]
  })
}

test "findings that tie go by the area's name, whichever changed more" {
  play(() => {
    mine = mine_with_crews()
    north_yeses = each(0, 3)
    _ = ask_both(mine, "February", (north_yeses, 3), (3 - north_yeses, 3))
    results = results_for(mine.grace, ask_both(mine, "March", (2, 3), (2, 3)))
    expect results.findings.map(it => copy it.area) == ["North", "South"]
    expect results.places.map(it => copy it.area) == ["North", "South"]
  })
}

// ## Through the page

fn column(tab: BrowserTab, number: Int) -> List<Text> { tab.texts(css("td:nth-child({number})")) }

test "every tab shows last time and the change to everyone, and its link opens that survey"
    with test_tabs {
  play(() => {
    mine = mine_with_last_time()
    id = ask_both(mine, "March", (3, 10), (2, 3))
    north = "Last time: February 88.9% (8 of 9) Change −58.9"
    south = "Last time: February 33.3% (1 of 3) Change +33.4"
    expect mine.crew(mine.north)[0].open_tab("/surveys/{id}").texts(css(".last-time")) == [north]
    for reader in [mine.grace, mine.joseph, mine.crew(mine.north)[0]] {
      tab = reader.open_tab("/surveys/{id}")
      for title in ["Places to visit", "By question"] {
        tab.click(title)
        expect tab.texts(css(".last-time")) == [south, north]
      }

      tab.click("Full ranking")
      expect column(tab, 8) == ["February 33.3% (1 of 3)", "February 88.9% (8 of 9)"]
      expect column(tab, 9) == ["+33.4", "−58.9"]

      tab.click(css("tr:first-child .last-figure a"))
      expect tab.address() == "/surveys/{mine.february}" and tab.texts(css("h1")) == ["February"]
      tab.click("By question")
      expect tab.texts(css(".last-time")) == ["No earlier figure", "No earlier figure"]
      tab.click("Full ranking")
      expect column(tab, 8) == ["No earlier figure", "No earlier figure"]
      expect column(tab, 9) == ["", ""]
    }
  })
}

test "the longest title fits a phone on every tab, and Full ranking fits a laptop and paper"
    with test_tabs {
  play(() => {
    (mine, title) = (mine_with_crews(), "W".repeat(80))
    _ = ask_both(mine, title, (8, 9), (1, 3))
    tab = mine.crew(mine.north)[0].open_tab("/surveys/{ask_both(mine, "March", (3, 10), (2, 3))}")
    tab.resize(360, 800)
    for tab_title in ["My area", "Places to visit", "By question", "Full ranking"] {
      tab.click(tab_title)
      expect tab.texts(css(".last-figure a")).has(title)
      expect not tab.overflows_horizontally(css("html, .finding, .last-time, .ranking, td"))
    }

    for (width, is_printing) in [(1024, false), (720, true)] {
      tab.resize(width, 800)
      tab.set_printing(is_printing)
      expect not tab.overflows_horizontally(css("html, .ranking"))
    }
  })
}

// Returns March, in which 9 of 10 in the north also said yes to a new question.
fn with_new_question(mine: Mine) -> Text {
  questions: [Str] = [air, "Is the air still?"]
  id = mine.predicted("March", [mine.north, mine.south], questions, last_only_in: [mine.north])
  mine.ask_crews(id, march(12))
  mine.crew_answers(id, mine.north, ["yy", "yy", "yy", "ny", "ny", "ny", "ny", "ny", "ny", "nn"])
  mine.crew_answers(id, mine.south, said_yes(2, 3))
  mine.close(id)
  id
}

test "Full ranking opens by surprise, and sorts by change with those that have none last"
    with test_tabs {
  play(() => {
    mine = mine_with_last_time()
    tab = mine.grace.open_tab("/surveys/{with_new_question(mine)}")
    tab.click("Full ranking")
    expect column(tab, 7) == ["+70", "+46.7", "+10"] and column(tab, 8)[0] == "No earlier figure"
    tab.click("Change")
    expect column(tab, 9) == ["−58.9", "+33.4", ""]
    tab.click("Change")
    expect column(tab, 9) == ["+33.4", "−58.9", ""]

    tab.resize(360, 800)
    tab.type("Sort by", "Change, ascending")
    expect column(tab, 7) == ["+10", "+46.7", "+70"]
  })
}

fn spreadsheet(mine: Mine, id: Str) -> List<Text> {
  tab = mine.grace.open_tab("/surveys/{id}")
  tab.click("Spreadsheet")
  csv.rows(tab.downloads()[0].text(), ',').map(cells => cells.join(","))
}

test "the spreadsheet ends with last time's survey, its figure and the change" with test_tabs {
  play(() => {
    mine = mine_with_last_time()
    rows = spreadsheet(mine, with_new_question(mine))
    expect rows[0].ends_with(",Surprise,Last survey,Last time %,Change")
    expect rows[1..] == [
      "North,Airflow,Is the air still?,9,10,90,20,70,,,",
      "South,Airflow,{air},2,3,66.7,20,46.7,February,33.3,33.4",
      "North,Airflow,{air},3,10,30,20,10,February,88.9,-58.9",
    ]
  })
}

test "a spreadsheet doesn't take last time's title for a formula or a date" with test_tabs {
  play(() => {
    (mine, title) = (mine_with_crews(), each("=1+1", "3-4"))
    mine.close(mine.answered(title, mine.north, 0, 3))
    id = mine.answered("March", mine.north, 0, 3)
    mine.close(id)
    expect spreadsheet(mine, id)[1].ends_with(",'{title},0,0")
  })
}

// ## A plain model

type Few = Int where 0 <= it <= 2
type Yeses = Int where 0 <= it <= 3

// How a survey treated the north. It always asks the south too, where everyone says yes.
type Treatment = asked | respelled | too_few | reworded | south_only | not_surveyed

// A survey with no `number` is from before there were any. `day` is when it closed, in March.
data Past { number: u8?, day: Few, is_open: Bool, treatment: Treatment, yeses: Yeses }

fn save(edit db: State, position: Int, past: Past) {
  text = match past.treatment {
    :respelled => " does the AIR feel still?"
    :reworded => "Is the air still?"
    else => air
  }

  only_in: List<Text> = if past.treatment is :south_only { ["south"] } else { [] }
  area_ids: List<Text> = if past.treatment is :not_surveyed {
    ["south"]
  } else {
    ["north", "south"]
  }

  (id, day) = ("{position}", march(1 + past.day))
  db.surveys.put(id, Survey {
    setup: Setup { title: "Survey {id}", area_ids, min_replies: 4 },
    questions: [
      Question { id: "hot", wording: Wording { topic: :heat, text: "Hot?" } },
      Question { id: "air", wording: Wording { topic: :airflow, text, only_in } },
    ],
    stage: if past.is_open { :answering(day) } else { :closed(day) },
  })

  if past.number is some(number) { db.askings.put(id, 1 + 10 * Int(number) + position) }
  db.tallies.put((id, "south"), Private("south", Tally { replies: 5, yes_counts: [5, 5] }))
  if past.treatment is :not_surveyed { return }
  replies = if past.treatment is :too_few { 3 } else { 4 }
  yes_counts: List<Size> = if past.treatment is :south_only { [3] } else { [3, past.yeses] }
  db.tallies.put((id, "north"), Private("north", Tally { replies, yes_counts }))
}

// Surveys are written in the order that they're listed.
fn came_before(surveys: [Past], first: Int, second: Int) -> Bool {
  match (surveys[first].number, surveys[second].number) {
    (none, none) => surveys[first].day < surveys[second].day
    (none, some(_)) => true
    (some(_), none) => false
    (some(one), some(other)) => one < other or (one == other and first < second)
  }
}

test "whatever the earlier surveys were, last time is as a plain model says" (surveys: [Past; 8]) {
  var db = State {}
  for position, past in surveys { save(edit db, position, past) }
  for position, now in surveys {
    if now.is_open { continue }
    var latest: Int? = none
    for other, past in surveys {
      if past.is_open or past.treatment is not :asked | :respelled { continue }
      if not came_before(surveys, other, position) { continue }
      if latest is some(so_far) and came_before(surveys, other, so_far) { continue }
      latest = other
    }

    found = find(db, surveys_before(db, "{position}"), "north", air, 500)
    expect found.map(it => (copy it.said.title, Int(it.said.reading.yes_count), it.change))
      == latest.map(it => ("Survey {it}", Int(surveys[it].yeses), 500 - 250 * surveys[it].yeses))
  }
}

test "surveys with no number come first, by closing day, and neither of two on one day is earlier" {
  var db = State {}
  for position, (number, day) in [(some(u8(0)), 0), (none, 2), (none, 1), (none, 2)] {
    save(edit db, position, Past { number, day, is_open: false, treatment: :asked, yeses: 0 })
  }

  expect ["0", "1", "2", "3"].map(id => surveys_before(db, id).map(it => copy it.id).join(" "))
    == ["3 1 2", "2", "", "2"]
}
