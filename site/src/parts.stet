// Small pieces that several screens draw.
import icons { Icon }
import ../../src/survey { Stage, Topic }
import ./words { stage_position, stage_titles, topic_title }

pub view TopicTag(topic: Topic) {
  <span class="topic topic-{topic.name}">
    match topic {
      :heat => <Icon name={icons.thermometer_sun}/>
      :dust => <Icon name={icons.haze}/>
      :airflow => <Icon name={icons.wind}/>
    }
    {topic_title(topic)}
  </span>
}

pub view QuestionText(topic: Topic, text: Str) {
  <TopicTag topic={topic}/>
  <p>{text}</p>
}

pub view StageTrack(stage: Stage) {
  live current = stage_position(stage)

  <ol class="stages" aria-label="Stages">
    for position, title in stage_titles key position {
      <li class.passed={position < @current} aria-current={if position == @current { "step" }}>
        {title}
      </li>
    }
  </ol>
}
