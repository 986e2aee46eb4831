// What a safety officer sees while a survey is under way: who has taken part, and never what they
// said.
import ../../src/stages { Progress }
import ./parts { TopicTag }

pub view PredictionProgress(progress: Progress) {
  <div class="columns">
    <section class="wide">
      <h2>"Predictions so far"</h2>
      <ul class="list progress">
        for area in progress.areas {
          <li>
            <div>{area.name}<small>{area.predicted_by.join(", ")}</small></div>
            if area.predicted_by.is_empty() {
              <span class="badge warning">"Nobody yet"</span>
            } else {
              <span class="badge success">
                {area.predicted_by.size.with_noun("engineer", "engineers")}
              </span>
            }
          </li>
        }
      </ul>
    </section>
    <QuestionList progress={progress}/>
  </div>
}

view QuestionList(progress: Progress) {
  <section>
    <h2>"Questions"</h2>
    <ul class="list">
      for question in progress.questions {
        <li><div><TopicTag topic={question.wording.topic}/><p>{question.wording.text}</p></div></li>
      }
    </ul>
  </section>
}
