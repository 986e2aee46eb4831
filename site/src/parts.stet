// Small pieces that several screens draw.
import icons { Icon }
import widgets/dialog
import ../../src/survey { Stage, Topic }
import ./words { stage_position, stage_titles, topic_title }

pub view TopicTag(topic: Topic) {
  <span class="topic topic-{topic.name}">
    match topic {
      :heat => <Icon name={icons.thermometer_sun}/>
      :dust => <Icon name={icons.haze}/>
      :airflow => <Icon name={icons.wind}/>
    }
    {topic_title(topic)}
  </span>
}

pub view QuestionText(topic: Topic, text: Str) {
  <TopicTag topic={topic}/>
  <p>{text}</p>
}

pub view StageTrack(stage: Stage) {
  live current = stage_position(stage)

  <ol class="stages" aria-label="Stages">
    for position, title in stage_titles key position {
      <li class.passed={position < @current} aria-current={if position == @current { "step" }}>
        {title}
      </li>
    }
  </ol>
}

// A dialog for a form. Once anything in it has been typed or changed, only its own buttons close
// it.
pub view FormDialog(label: Str, on.close, children: view()) {
  var is_touched = false

  <dialog.Dialog
    aria-label={label}
    on.input={@is_touched = true}
    on.change={@is_touched = true}
    // A date field sends no input until it's whole.
    on.keydown={
      if event.in_text_field and event.key.parse_digits(10) is not none { @is_touched = true }
    }
    on.close={if not @is_touched { on.close() }}
  >
    children()
  </dialog.Dialog>
}

// Goes at the end of a form. `children` are the words on the button that sends it.
pub view FormFooter(on.cancel, is_destructive: Bool = false, children: view()) {
  <footer>
    <button type="button" on.click={on.cancel()}>"Cancel"</button>
    <button class={if is_destructive { "danger" } else { "primary" }}>
      children()
    </button>
  </footer>
}

// A field for text that's published as it's written.
pub view Remark(label: Str, ...textarea) {
  <div><label>{label} <textarea required autofocus ...></textarea></label></div>
  <small class="muted">
    "Everyone can read this, and it can't be changed. Don't name any miner."
  </small>
}
