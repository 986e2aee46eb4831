// What a crew said, as it's saved with a fix and as it's shown. readings.stet looks these up.
import ./ranking { Tenths }

// What one area's crew said to one question of a closed survey.
pub data Reading {
  survey_id: Text,
  question_id: Text,
  yes_count: Int,
  replies: Int,
  reported: Tenths,
}

// A reading as it's shown, with its survey's title.
pub data Said { title: Text, reading: Reading }

// What the same crew said to the same question in an earlier survey. `change` is the finding's
// percentage minus that one, in tenths.
pub data LastTime { said: Said, change: Int }
