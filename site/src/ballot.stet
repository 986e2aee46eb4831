// Where a miner answers, usually on a phone.
import icons { Icon }
import ../../src/replies { Ballot, Turn }
import ../../src/survey { Question }
import ./parts { TopicTag }

pub view MinersTurn(id: Str, turn: Turn) {
  match turn {
    :asked(ballot) => <BallotForm key={ballot.area_id} id={id} ballot={ballot}/>
    :waiting => <p class="empty">
      "A second safety officer or an admin must confirm you before you can answer. That's needed whenever an officer adds a miner, moves them or makes them a new slip."
    </p>
    :answered => <ThankYou/>
    :predicted => <p class="empty">
      "You predicted this survey as an engineer, so you can't answer it. Your prediction still counts."
    </p>
    :no_area => <p class="empty">
      "You haven't been given a work area yet. Ask your safety officer, and then you can answer."
    </p>
    :not_surveyed(area) => <p class="empty">
      "This survey doesn't ask about {area}, where you work."
    </p>
  }
}

view BallotForm(id: Str, ballot: Ballot) {
  var answers = List<Bool?>.filled(ballot.questions.size, none)
  live given = @answers.filter_map(answer => answer)

  fn send() {
    await Server.replies.send(id, ballot.area_id, @given) catch e {
      // They may be saved, and it may be an officer with a new slip who signs in here next.
      if e.kind is :uncertain { @answers.fill(none) }
      fail e
    }
  }

  // Phones get shared and borrowed, so the answers are never stored on the device.
  <form class="ballot" data-never-store="" on.submit={await send()}>
    <div class="card next-step">
      <div>
        <h2>"How is it in {ballot.area}?"</h2>
        <p>
          "Your answers are never shown. People see only your area's totals, after the survey closes, and only if at least {ballot.min_replies} of you reply. If you all give the same answer, the total will show that."
        </p>
        <small class="muted">
          "If you don't work there now, tell your safety officer before you answer."
        </small>
      </div>
    </div>
    for i, question in ballot.questions {
      <YesOrNo question={question} answer={@answers[i]} on.answer={@answers[i] = value}/>
    }
    <button class="primary send" disabled={@given.size < @answers.size}>"Send my answers"</button>
    <p class="muted" role="status">
      "{@given.size} of {@answers.size} answered. You can't change them once they're sent."
    </p>
  </form>
}

view YesOrNo(question: Question, answer: Bool?, on.answer: Bool) {
  live text = question.wording.text

  <div class="card yes-or-no" role="group" aria-label={@text}>
    <TopicTag topic={question.wording.topic}/>
    <p>{@text}</p>
    <button
      type="button"
      aria-label="Yes: {@text}"
      aria-pressed={answer == true}
      on.click={on.answer(true)}
    >
      "Yes"
    </button>
    <button
      type="button"
      aria-label="No: {@text}"
      aria-pressed={answer == false}
      on.click={on.answer(false)}
    >
      "No"
    </button>
  </div>
}

view ThankYou() {
  <div class="card thanks">
    <Icon name={icons.circle_check_big}/>
    <h2>"Thank you. Your answers are counted."</h2>
    <p class="muted">
      "When the survey closes, come back to see the results, and where the engineers will visit."
    </p>
    <button on.click={Server.sign_out("/")}>"Sign out and pass the phone on"</button>
  </div>
}
