// All that's kept of what an area's crew has said. No miner's answers have a row of their own.

// `yes_counts` is in the order of `Survey.questions_in`.
pub data Tally { replies: Size, yes_counts: List<Size> }
  where yes_counts.all(count => count <= replies)

pub fn empty(question_count: Size) -> Tally {
  Tally { replies: 0, yes_counts: List.filled(question_count, 0) }
}

pub fn Tally.with_reply(self, answers: [Bool]) -> Tally {
  require answers.size == @yes_counts.size
  claim result.replies == @replies + 1 and result.yes_counts.size == answers.size
  claim every i in 0..answers.size {
    result.yes_counts[i] == @yes_counts[i] + (if answers[i] { 1 } else { 0 })
  }

  yes_counts =
    List<Size>.filled_by(answers.size, i => @yes_counts[i] + (if answers[i] { 1 } else { 0 }))
  Tally { replies: @replies + 1, yes_counts }
}
