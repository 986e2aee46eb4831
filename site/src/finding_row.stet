// A finding's row in the results: its fixes, its drawing, its figures and last time.
import ../../share/figures { percent, points }
import ../../src/fix_list { SurveyFixes }
import ../../src/ranking { Finding }
import ./crew_figures { CrewFigure, SaidFigure, SurveyLink }
import ./finding_fixes { FindingFixes }
import ./gap_chart { GapChart, Surprise }

// One finding, whose `children` say which it is.
pub view FindingRow(finding: Finding, fixes: read SurveyFixes?, children: view()) {
  <li class="finding">
    <div class="what">children()<FindingFixes finding={finding} all_fixes={fixes}/></div>
    <div class="figures">
      <GapChart finding={finding}/>
      <small>
        "Predicted "
        <b>{percent(finding.predicted)}</b>
        " · Crew "
        <CrewFigure
          reported={finding.reported}
          yes_count={finding.yes_count}
          replies={finding.replies}
          is_bold={true}
        />
        if finding.own is some(own) { " · You said {own}%" }
      </small>
      <div class="last-time">
        if finding.last_time is not none { "Last time: " }
        <LastFigure finding={finding}/>
        if finding.last_time is some(last) { <div>"Change " <b>{points(last.change)}</b></div> }
      </div>
    </div>
    <Surprise finding={finding}/>
  </li>
}

pub view LastFigure(finding: Finding) {
  if finding.last_time is some(last) {
    <span class="last-figure">
      <SurveyLink said={last.said}/>
      " "
      <span><SaidFigure said={last.said} is_bold={true}/></span>
    </span>
  } else {
    <span class="muted">"No earlier figure"</span>
  }
}
