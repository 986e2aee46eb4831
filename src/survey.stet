// A survey as it's saved.
import time

// A form shows the message that follows each `where`.
pub type Title = Text
  where not it.is_blank() and it.char_count() <= 80, "Enter a title of up to 80 characters."

pub type QuestionText = Text
  where not it.is_blank() and it.char_count() <= 200, "Enter a question of up to 200 characters."

// With two replies, either miner could subtract their own answers and be left with the other's.
pub type MinReplies = Int where 3 <= it <= 100, "Choose a number from 3 to 100."

pub type Topic = heat | dust | airflow

pub data Setup { title: Title, area_ids: List<Text>, min_replies: MinReplies = 5 }

// If `only_in` is empty, the question is asked in all of the survey's areas.
pub data Wording { topic: Topic, text: QuestionText, only_in: List<Text> = [] }

pub data Question { key id: Text, wording: Wording }

pub fn Question.is_asked_in(self, area_id: Str) -> Bool {
  // The code and its claims both call this, so only this claim would notice a mistake in it.
  claim result == (@wording.only_in.size == 0 or any named in @wording.only_in { named == area_id })

  @wording.only_in.is_empty() or @wording.only_in.has(area_id)
}

pub type Stage = draft | predicting | answering(last_day: time.Date) | closed(day: time.Date)

pub data Survey { setup: Setup, questions: List<Question> = [], stage: Stage = :draft }

pub fn Survey.questions_in(self, area_id: Str) -> List<Question> {
  claim every question in @questions { result.has(question) == question.is_asked_in(area_id) }
  claim result.size == @question_count_in(area_id)

  @questions.filter(it => it.is_asked_in(area_id))
}

pub fn Survey.question_count_in(self, area_id: Str) -> Int {
  @questions.count(it => it.is_asked_in(area_id))
}

// That's of an area or of a question. It doesn't compare their words, so it's true of twins.
pub fn Survey.has_no_id_twice(self) -> Bool {
  claim result == (@setup.area_ids.all_distinct(id => id) and @questions.all_distinct(it => it.id))

  for i, id in @setup.area_ids {
    if @setup.area_ids[..i].has(id) { return false }
  }

  for i, question in @questions {
    if @questions[..i].any(it => it.id == question.id) { return false }
  }

  true
}

pub type Percent = Int where 0 <= it <= 100, "Enter a whole number from 0 to 100."

// One engineer's figures for one area, in the order of `questions_in`.
pub data Prediction { percents: List<Percent> }

pub type NoteText = Text
  where not it.is_blank() and it.char_count() <= 2_000,
    "Say what you found, in up to 2,000 characters."

// For one engineer in one survey. Every reader of the results is sent every note, and none is ever
// removed, so with no limit one account could keep the results from opening.
pub const max_notes = 500

pub data VisitNote { author_id: Text, day: time.Date, text: NoteText }
