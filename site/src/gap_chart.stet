// The drawing that sets a prediction beside the real answer, with its legend and its surprise.
import ../../share/figures { percent, points }
import ../../src/ranking { Finding }

// A line from 0 to 100%, with a ring at the engineers' median and a dot at the crew's answer.
pub view GapChart(finding: Finding) {
  live low = F64(min(finding.predicted, finding.reported)) / 10.0
  live length = F64(finding.surprise.abs()) / 10.0

  <div
    class="gap"
    class.worse={finding.surprise > 0}
    role="img"
    aria-label="Engineers predicted {percent(finding.predicted)}, and the crew said {percent(finding.reported)}"
  >
    <span class="span" style.left="{@low}%" style.width="{@length}%"></span>
    <span class="ring" style.left="{F64(finding.predicted) / 10.0}%"></span>
    <span class="dot" style.left="{F64(finding.reported) / 10.0}%"></span>
  </div>
}

pub view Legend() {
  <p class="legend">
    <span><span class="ring"></span>"Engineers' median prediction"</span>
    <span class="worse"><span class="dot"></span>"Crew said yes, more than predicted"</span>
    <span><span class="dot"></span>"As predicted, or less"</span>
    <span>"The surprise is the crew's figure minus the prediction."</span>
    <span>"The change is the crew's figure minus last time's, in points."</span>
  </p>
}

pub view Surprise(finding: Finding) {
  <b class="surprise" class.worse={finding.surprise > 0}>{points(finding.surprise)}</b>
}
