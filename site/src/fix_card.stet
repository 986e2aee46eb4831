// One fix, with its history.
import locale
import ../../src/fix_list { Charge, Line, ListedFix, Outline }
import ./crew_figures { SaidFigure, SurveyLink }
import ./fix_forms { FixButtons }
import ./parts { TopicTag }
import ./words { fix_state_title }

// `children` go at the end of its top line.
pub view FixCard(fix: ListedFix, children: view()) {
  live outline = fix.outline

  <article class="card fix">
    <div class="row badges"><FixBadges outline={@outline}/>children()</div>
    <h2>{@outline.text}</h2>
    <p class="about"><b>{fix.area}</b> " · {fix.question} " <TopicTag topic={fix.topic}/></p>
    <dl class="terms">
      <div><dt>"Owner"</dt><dd>{@outline.owner}</dd></div>
      <div><dt>"Due"</dt><dd>{locale.date(@outline.due)}</dd></div>
      <div>
        <dt><SurveyLink said={fix.original}/></dt>
        <dd><SaidFigure said={fix.original}/></dd>
      </div>
      <div><dt>"Target"</dt><dd>"{@outline.target}% or less"</dd></div>
    </dl>
    <ol class="history" aria-label="History">
      for line in fix.history { <HistoryLine fix={fix} line={line}/> }
    </ol>
    <FixButtons fix={fix}/>
  </article>
}

pub view FixBadges(outline: Outline) {
  <span class="badge" class.hue-1={outline.state is :done} class.success={outline.state is :worked}>
    {fix_state_title(outline.state)}
  </span>
  if outline.has_failed { <span class="badge danger">"Didn't work"</span> }
  if outline.is_overdue { <span class="badge danger">"Overdue"</span> }
  if outline.needs_owner { <span class="badge warning">"Needs an owner"</span> }
}

view HistoryLine(fix: ListedFix, line: Line) {
  <li>
    <p>
      match line.step {
        :raised(
          author, charge,
        ) => "{author} raised it for {charge.owner}, due {locale.date(charge.due)}."
        :reassigned(
          author, from, to,
        ) => "{author} changed it from {describe(from)}, to {describe(to)}."
        :done(author, note) => "{author} marked it done: {note}"
        :dropped(author, reason) => "{author} dropped it: {reason}"
        :judged(said, due_again) => {
          <b>
            if due_again is none { "It worked." } else { "It didn't work." }
          </b>
          " In "
          <SurveyLink said={said}/>
          " the crew reported "
          <SaidFigure said={said}/>
          ", against "
          <SaidFigure said={fix.original}/>
          " at first and a target of {fix.outline.target}%."
          if due_again is some(due) { " Open again, due {locale.date(due)}." }
        }
      }
    </p>
    <small class="muted">{locale.date_time(line.at, zone: "Africa/Lusaka")}</small>
  </li>
}

fn describe(charge: Charge) -> Text { "{charge.owner}, due {locale.date(charge.due)}" }
