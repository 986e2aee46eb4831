fn finding(area: Str, question: Str, reported: Tenths, predicted: Tenths) -> Finding {
  Finding {
    area_id: area,
    area,
    question_id: question,
    question,
    topic: :heat,
    yes_count: 0,
    replies: 5,
    engineer_count: 1,
    reported,
    predicted,
    surprise: Int(reported) - predicted,
  }
}

fn names(findings: [Finding]) -> List<Text> { findings.map(it => "{it.area} {it.question}") }

test "a percentage is rounded to the nearest tenth" {
  expect percentage(0, 7) == 0 and percentage(7, 7) == 1000
  expect percentage(1, 3) == 333 and percentage(2, 3) == 667 and percentage(1, 16) == 63
}

test "the median is the middle prediction, or halfway between the middle two" {
  expect median([40]) == 400
  expect median([100, 10, 20]) == 200
  expect median([90, 20, 0, 25]) == 225
}

test "surprises are ranked by their sign too, and ties by how much trouble was reported" {
  ranked = rank([
    finding("north", "heat", 100, 900),
    finding("north", "dust", 400, 100),
    finding("south", "heat", 900, 600),
    finding("south", "dust", 1000, 1000),
    finding("east", "dust", 500, 100),
    finding("west", "heat", 800, 800),
  ])

  expect names(ranked)
    == ["east dust", "south heat", "north dust", "south dust", "west heat", "north heat"]
  expect names(places_to_visit(ranked)) == ["east dust", "south heat", "north dust"]
  expect names(worst_of_each(ranked, :by_question)) == ["east dust", "south heat"]
  expect places_to_visit(rank([])).is_empty()
}

test "findings that tie in both figures keep their order" {
  tied = ["west", "east", "north"].map(area => finding(area, "heat", 500, 200))
  expect names(rank(tied)) == ["west heat", "east heat", "north heat"]
  expect names(places_to_visit(rank(tied))) == ["west heat", "east heat", "north heat"]
}
