// What the page calls things.
import locale
import ../../src/fix_list { FixState }
import ../../src/roles { Role }
import ../../src/survey { Stage, Topic }
import ../../src/surveys { Summary }

pub table role_title(role: Role) -> Str {
  :miner    => "Miner"
  :engineer => "Ventilation engineer"
  :officer  => "Safety officer"
  :admin    => "Admin"
}

pub table topic_title(topic: Topic) -> Str {
  :heat    => "Heat"
  :dust    => "Dust"
  :airflow => "Airflow"
}

pub table fix_state_title(state: FixState) -> Str {
  :open    => "Open"
  :done    => "Done"
  :worked  => "Worked"
  :dropped => "Dropped"
}

// The stages' names, in order.
pub const stage_titles: [Str] = ["Draft", "Engineers predict", "Crews answer", "Results"]

pub table stage_position(stage: Stage) -> Int {
  :draft        => 0
  :predicting   => 1
  :answering(_) => 2
  :closed(_)    => 3
}

pub fn describe_survey(summary: Summary) -> Text {
  questions = summary.question_count.with_noun("question", "questions")
  size = "{questions} in {summary.area_count.with_noun("work area", "work areas")}"
  match summary.stage {
    :answering(last_day) => "{size} · Last day {locale.date(last_day)}"
    :closed(day) => "{size} · Closed {locale.date(day)}"
    else => size
  }
}
