// The list of surveys.
import icons { Icon }
import ../../src/account { Me }
import ../../src/fix_list { Workload }
import ../../src/surveys { Prompt, Summary }
import ./layout { Shell }
import ./parts { StageTrack }
import ./words { describe_survey, role_title }

view HomeScreen() at "/" in Shell {
  live me = await Server.account.me()
  live listed = await Server.surveys.list()
  live workload = await Server.fix_list.workload()

  <title>"Surveys"</title>
  <header>
    <hgroup>
      <h1>"Ventilation surveys"</h1>
      <p>
        "Signed in as {@me.name} · {role_title(@me.role)}"
        if @me.area is some(area) { " · {area}" }
      </p>
    </hgroup>
    if @me.allowed.has(:run_surveys) {
      <a class="button primary" href="/new-survey"><Icon name={icons.plus}/>"New survey"</a>
    }
  </header>
  if @workload is some(own) { <OwnFixes workload={own}/> }
  if @listed.is_empty() { <NoSurveys me={@me}/> }
  <ul class="surveys">
    for entry in @listed key entry.summary.id {
      <SurveyCard summary={entry.summary} prompt={entry.prompt}/>
    }
  </ul>
}

view OwnFixes(workload: Workload) {
  <p class="alert own-fixes" class.warning={workload.overdue > 0}>
    if workload.open == 0 {
      "You have no open fixes."
    } else {
      <a href="/fixes?filter=owner:{workload.owner_id},state:open">
        "You have {workload.open.with_noun("open fix", "open fixes")}, of which {workload.overdue.with_noun("is", "are")} overdue."
      </a>
    }
  </p>
}

view NoSurveys(me: Me) {
  if me.allowed.has(:run_surveys) {
    <div class="card stack">
      <h2>"Find out what the office doesn't know"</h2>
      <ol>
        <li>"List the mine's " <a href="/areas">"work areas"</a> "."</li>
        <li>
          "Add the "
          <a href="/people">"miners and ventilation engineers"</a>
          ", and hand out their slips."
        </li>
        <li>"Write a survey. The engineers predict the answers, and then the crews give them."</li>
        <li>"Close it, and send the engineers where they most underestimated trouble."</li>
      </ol>
    </div>
  } else {
    <p class="empty">
      "There's no survey for you yet. It'll be here when your safety officer opens one."
    </p>
  }
}

view SurveyCard(summary: Summary, prompt: Prompt) {
  live is_wanted = prompt is :answer or (prompt is :predict(areas_left) and areas_left > 0)

  <li>
    <a
      class="card survey"
      class.wanted={@is_wanted}
      href="/surveys/{summary.id}"
      aria-label="Open {summary.title}"
    >
      <div>
        <h2>{summary.title}</h2>
        <p class="muted">{describe_survey(summary)}</p>
      </div>
      <StageTrack stage={summary.stage}/>
      <span class="button prompt" class.primary={@is_wanted}>{prompt_text(prompt)}</span>
    </a>
  </li>
}

fn prompt_text(prompt: Prompt) -> Text {
  match prompt {
    :write => "Keep writing"
    :follow => "See progress"
    :predict(0) => "Review predictions"
    :predict(areas_left) => "Predict {areas_left.with_noun("area", "areas")}"
    :wait => "View"
    :answer => "Answer now"
    :answered => "You've answered"
    :read => "See the results"
  }
}
