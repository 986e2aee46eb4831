// A fix as it's saved.
import time
import ./reading { Reading }
import ./survey { Percent, QuestionText, Topic }

// A form shows the message that follows each `where`.
pub type FixText = Text
  where not it.is_blank() and it.char_count() <= 500,
    "Say what will be done, in up to 500 characters."

pub type NewNote = Text
  where not it.is_blank() and it.char_count() <= 2_000,
    "Say what was done, in up to 2,000 characters."

pub type NewReason = Text
  where not it.is_blank() and it.char_count() <= 2_000,
    "Say why it's being dropped, in up to 2,000 characters."

// The same, as they're saved. These have no limit, so that long notes still open (older_data.stet).
pub type DoneNote = Text where not it.is_blank(), "Say what was done."
pub type Reason = Text where not it.is_blank(), "Say why it's being dropped."

// All that never changes once a fix is raised.
pub data Terms {
  area_id: Text,
  question: QuestionText,
  topic: Topic,
  original: Reading,
  text: FixText,
  target: Percent,
}

// An owner who has never used their slip can be deleted, so this keeps the name that they had.
pub data Assignment { owner_id: Text, owner_name: Text, due: time.Date }

// `askings_before` is the size of `State.askings` when it was marked done.
pub type Status = open(has_failed: Bool) | done(askings_before: Int) | worked | dropped

// `revision` is the number of the latest entry in its history, and `changed_at` is that one's time.
pub data Fix {
  terms: Terms,
  assignment: Assignment,
  status: Status,
  revision: Int,
  changed_at: Moment,
}

pub fn Fix.is_finished(self) -> Bool { @status is :worked | :dropped }

// A verdict's `due_again` is none if the fix worked.
pub type Event =
  | raised(author_id: Text, assignment: Assignment)
  | reassigned(author_id: Text, from: Assignment, to: Assignment)
  | done(author_id: Text, note: DoneNote)
  | dropped(author_id: Text, reason: Reason)
  | judged(reading: Reading, due_again: time.Date?)

pub data Entry { at: Moment, event: Event }
