// A survey as it's saved.
import time

// A form shows the message that follows each `where`.
pub type Title = Text
  where not it.is_blank() and it.char_count() <= 80, "Enter a title of up to 80 characters."

pub type QuestionText = Text
  where not it.is_blank() and it.char_count() <= 200, "Enter a question of up to 200 characters."

// With two replies, either miner could subtract their own answers and be left with the other's.
pub type MinReplies = Int where 3 <= it <= 100, "Choose a number from 3 to 100."

pub type Topic = heat | dust | airflow

pub data Setup { title: Title, area_ids: List<Text>, min_replies: MinReplies = 5 }

// If `only_in` is empty, the question is asked in all of the survey's areas.
pub data Wording { topic: Topic, text: QuestionText, only_in: List<Text> = [] }

pub data Question { key id: Text, wording: Wording }

pub type Stage = draft | predicting | answering(last_day: time.Date) | closed(day: time.Date)

pub data Survey { setup: Setup, questions: List<Question> = [], stage: Stage = :draft }

pub fn Survey.questions_in(self, area_id: Str) -> List<Question> {
  // The code and its claims both call this, so only these would notice a mistake in it.
  claim every question in result { @questions.has(question) }
  claim every question in @questions {
    result.has(question)
      == (question.wording.only_in.size == 0
        or any limited_to in question.wording.only_in { limited_to == area_id })
  }

  @questions.filter(it => it.wording.only_in.is_empty() or it.wording.only_in.has(area_id))
}

pub type Percent = Int where 0 <= it <= 100, "Enter a whole number from 0 to 100."

// One engineer's figures for one area, in the order of `questions_in`.
pub data Prediction { percents: List<Percent> }

pub type NoteText = Text
  where not it.is_blank() and it.char_count() <= 2_000,
    "Say what you found, in up to 2,000 characters."

pub data VisitNote { author_id: Text, day: time.Date, text: NoteText }
