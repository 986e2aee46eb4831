// How the page writes what a crew said.
import ../../share/figures { percent }
import ../../src/reading { Said }

// Such as "88.9% (8 of 9)".
pub view CrewFigure(reported: Int, yes_count: Int, replies: Int, is_bold: Bool) {
  if is_bold { <b>{percent(reported)}</b> } else { {percent(reported)} }
  " ({yes_count} of {replies})"
}

pub view SaidFigure(said: Said, is_bold: Bool = false) {
  <CrewFigure
    reported={said.reading.reported}
    yes_count={said.reading.yes_count}
    replies={said.reading.replies}
    is_bold={is_bold}
  />
}

pub view SurveyLink(said: Said) {
  <a href="/surveys/{said.reading.survey_id}">{said.title}</a>
}
