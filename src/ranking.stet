// The arithmetic of surprises. Figures are in tenths of a percent, so that a median such as 22.5%
// is exact, and a surprise is exactly the difference of the two figures that are shown beside it.
import fields
import ./reading { LastTime }
import ./survey { Percent, Topic }

pub type Tenths = Int where 0 <= it <= 1000

// One question in one area. `own` is the viewer's prediction, if they made one.
pub data Finding {
  area_id: Text,
  area: Text,
  question_id: Text,
  question: Text,
  topic: Topic,
  yes_count: Int,
  replies: Int,
  engineer_count: Int,
  reported: Tenths,
  predicted: Tenths,
  surprise: Int,
  own: Percent? = none,
  last_time: LastTime? = none,
} where surprise == reported - predicted

pub Finding is fields.Fields

// To the nearest tenth, with a half rounded up.
pub spec fn percentage_of(yes_count: Int, replies: Int) -> Int {
  if replies <= 0 { 0 } else { (2000 * yes_count + replies) / (2 * replies) }
}

pub fn percentage(yes_count: Size, replies: Size) -> Tenths {
  require 0 < replies and yes_count <= replies

  claim result == percentage_of(yes_count, replies)

  // It's the nearest tenth.
  claim -replies <= 2 * (result * replies - 1000 * yes_count) <= replies

  (2000 * Int(yes_count) + replies) / (2 * Int(replies))
}

// The middle one, or halfway between the middle two, in tenths.
pub spec fn median_of(percents: [Percent]) -> Int? {
  if percents.size == 0 { return none }
  ordered = percents.sorted()
  middle = percents.size / 2
  if percents.size % 2 == 1 {
    10 * ordered[middle]
  } else {
    10 * (ordered[middle - 1] + ordered[middle]) / 2
  }
}

pub fn median(percents: [Percent]) -> Tenths {
  require not percents.is_empty()

  claim result == median_of(percents)

  // No engineer can drag it past the rest: at least half are at or above it, and half at or below.
  claim 2 * percents.count(percent => 10 * percent >= result) >= percents.size
  claim 2 * percents.count(percent => 10 * percent <= result) >= percents.size

  sorted = percents.sorted()
  5 * (Int(sorted[(sorted.size - 1) / 2]) + sorted[sorted.size / 2])
}

// Of two equal surprises, the one that more of its crew reported comes first.
pub spec fn may_come_before(first: Finding, second: Finding) -> Bool {
  first.surprise > second.surprise
    or (first.surprise == second.surprise and first.reported >= second.reported)
}

pub spec fn is_ranked(findings: [Finding]) -> Bool {
  every i in 0..findings.size {
    every j in i..findings.size { may_come_before(findings[i], findings[j]) }
  }
}

// Findings that tie in both figures keep their order.
pub fn rank(findings: [Finding]) -> List<Finding> {
  claim is_permutation(result, findings) and is_ranked(result)

  findings.sorted_by(finding => (-finding.surprise, -finding.reported))
}

pub type Grouping = by_area | by_question

fn Finding.group(self, grouping: Grouping) -> Str {
  if grouping is :by_area { @area_id } else { @question_id }
}

// Returns each area's or each question's biggest surprise, biggest first.
pub fn worst_of_each(ranked: [Finding], grouping: Grouping) -> List<Finding> {
  proved require is_ranked(ranked)
  claim is_ranked(result)
  claim every worst in result { ranked.has(worst) }
  claim every finding in ranked {
    any worst in result {
      worst.group(grouping) == finding.group(grouping) and may_come_before(worst, finding)
    }
  }

  claim every i in 0..result.size {
    every j in 0..i { result[i].group(grouping) != result[j].group(grouping) }
  }

  var worst = List<Finding>()
  for finding in ranked {
    if not worst.any(it => it.group(grouping) == finding.group(grouping)) { worst.push(finding) }
  }

  worst
}

// Returns the biggest surprise of each area that's worth a visit, biggest first.
pub fn places_to_visit(ranked: [Finding]) -> List<Finding> {
  proved require is_ranked(ranked)
  claim is_ranked(result)

  // Nobody is sent where the engineers expected at least as much trouble as was reported.
  claim every place in result { ranked.has(place) and place.surprise > 0 }

  // However well the rest of an area was predicted, one underestimate puts it on the list.
  claim every finding in ranked {
    if finding.surprise > 0 {
      any place in result {
        place.area_id == finding.area_id and may_come_before(place, finding)
      }
    }
  }

  claim every i in 0..result.size {
    every j in 0..i { result[i].area_id != result[j].area_id }
  }

  worst_of_each(ranked, :by_area).filter(worst => worst.surprise > 0)
}
