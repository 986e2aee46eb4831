// Questions to start from. Each is worded so that yes means trouble.
import ../../src/survey { Wording }

pub const suggestions: List<Wording> = [
  Wording {
    topic: :heat,
    text: "In the past week, did you have to stop work because of the heat?",
  },
  Wording {
    topic: :heat,
    text: "In the past week, did the heat make you dizzy or give you cramps?",
  },
  Wording { topic: :heat, text: "Does cool drinking water run out before your shift ends?" },
  Wording { topic: :dust, text: "Can you see dust in your cap lamp's beam for most of the shift?" },
  Wording { topic: :dust, text: "In the past week, was rock drilled or loaded without water?" },
  Wording {
    topic: :dust,
    text: "Is there still dust or smoke at the face when you go in after a blast?",
  },
  Wording { topic: :airflow, text: "Does the air feel still where you work?" },
  Wording { topic: :airflow, text: "In the past week, was a fan off while you were working?" },
  Wording { topic: :airflow, text: "Is the ventilation duct torn, or too far back from the face?" },
]
