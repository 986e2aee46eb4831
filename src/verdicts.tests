import server/scenarios { becomes_true, kill, move_clock, start, wait }
import ./fix_list { FixState }
import ./fixes { Proposal }
import ./helpers/steps { body_for, refusal, seen_by }
import ./main { play }
import ./replies
import ./stages
import ./trial { Trial, air, heat, march, new_trial }

with scenarios

// Sets the server's clock to this long after the start of that day in UTC.
fn jump_to(day: time.Date, hour: Duration) {
  move_clock(day.start_of_day() + hour - Moment.from_ms(scenarios.checkpoint().at))
}

fn wait_until_closed(trial: Trial, id: Str) {
  expect becomes_true(1m, () => body_for(trial.grace, id) is :results(_))
}

test "a fix has worked once a survey closes at its target, and then never changes" {
  play(() => {
    trial = new_trial()
    id = trial.raise_duct()
    trial.mark_done(id)
    done = trial.fix(id)
    wait(1m)
    survey_id = trial.answered("March", trial.north, 3, 10)
    expect trial.fix(id) == done
    trial.close(survey_id)

    worked = trial.fix(id)
    expect worked.outline.state is :worked and worked.outline.target == 30
    expect (worked.original.reported, worked.original.yes_count, worked.original.replies)
      == (889, 8, 9)
    expect trial.history(id)[2..] == ["March said 30% (3 of 10), so it worked"]
    expect refusal(trial.grace, Server.fixes.drop(trial.seen(id), "No"))
      == "That fix is finished, so it can't be dropped."

    later = trial.answered("April", trial.north, 10, 10)
    trial.close(later)
    expect trial.fix(id) == worked
    _ = trial.natasha.send(trial.raising(later, trial.north.area_id, air, trial.duct()))
  })
}

test "a fix that didn't work is open again for 14 days, and its history survives a restart" {
  play(() => {
    trial = new_trial()
    id = trial.raise_duct()
    trial.mark_done(id, "Added 10 m")
    survey_id = trial.answered("March", trial.north, 1, 3)
    jump_to(march(12), 22h)
    wait_until_closed(trial, survey_id)
    shown = trial.fix(id).outline
    expect shown.state is :open and shown.has_failed
    expect shown.owner == "Joseph" and shown.due == march(26)

    jump_to(march(26), 22h - 1s)
    expect not trial.fix(id).outline.is_overdue
    wait(1s)
    expect trial.fix(id).outline.is_overdue

    trial.mark_done(id, "Added 20 m")
    expect not trial.fix(id).outline.has_failed and not trial.fix(id).outline.is_overdue
    trial.close(trial.answered("April", trial.north, 0, 4, last_day: march(31)))
    kill()
    start([])
    expect trial.fix(id).outline.state is :worked
    expect trial.history(id) == [
      "Grace raised it for Joseph 2027-03-10",
      "Joseph did it: Added 10 m",
      "March said 33.3% (1 of 3), so it's due 2027-03-26",
      "Joseph did it: Added 20 m",
      "April said 0% (0 of 4), so it worked",
    ]
  })
}

test "no trace is left by a survey that began earlier, asked something else or left the area out" {
  play(() => {
    trial = new_trial()
    id = trial.raise_duct()
    earlier = trial.answered("Earlier", trial.north, 0, 10)
    wait(1m)
    trial.mark_done(id)
    done = trial.fix(id)

    // The north is in this one's results, for another question.
    only_south = trial.predicted("Only South", [trial.north, trial.south], [heat], south_only: air)
    trial.grace.send(Server.stages.ask_crews(only_south, march(12)))
    for (crew, answers) in [(trial.north, [false][..]), (trial.south, [false, false][..])] {
      for miner in crew.miners {
        miner.send(Server.replies.send(only_south, crew.area_id, answers))
      }
    }

    for survey_id in [
      earlier,
      trial.answered("Reworded", trial.north, 0, 10, questions: ["Is the air still?"]),
      trial.answered("South", trial.south, 0, 5),
      only_south,
      trial.answered("Too few", trial.north, 0, 2),
    ] {
      trial.close(survey_id)
      expect trial.fix(id) == done
    }

    trial.close(trial.answered("Respelled", trial.north, 0, 3, questions: [
      heat,
      " does the AIR feel still?",
    ]))
    expect trial.fix(id).outline.state is :worked
  })
}

test "which came first doesn't go by the clock, which may be set back" {
  play(() => {
    trial = new_trial()
    id = trial.raise_duct()
    earlier = trial.answered("Earlier", trial.north, 0, 3)
    move_clock(-2h)
    trial.mark_done(id)
    trial.close(earlier)
    expect trial.fix(id).outline.state is :done

    move_clock(-2h)
    trial.close(trial.answered("Later", trial.north, 0, 3))
    expect trial.fix(id).outline.state is :worked
  })
}

test "the first survey to close judges, and the other was asked too soon for a second try" {
  play(() => {
    trial = new_trial()
    id = trial.raise_duct()
    trial.mark_done(id)
    (a, b) = (trial.answered("A", trial.north, 0, 10), trial.answered("B", trial.north, 5, 10))
    trial.close(b)
    expect trial.fix(id).outline.state is :open and trial.fix(id).outline.due == march(15)
    trial.mark_done(id)
    trial.close(a)
    expect trial.fix(id).outline.state is :done and trial.history(id).size == 4
  })
}

test "of two that close at one midnight, the one that asked its crews first judges" {
  play(() => {
    trial = new_trial()
    id = trial.raise_duct()
    trial.mark_done(id)

    // Which was written first makes no difference.
    written = [
      trial.predicted("One", [trial.north], [air]),
      trial.predicted("Two", [trial.north], [air]),
    ]
    first = each(0, 1)
    for (survey_id, yeses) in [(written[first], 0), (written[1 - first], 5)] {
      trial.grace.send(Server.stages.ask_crews(survey_id, march(12)))
      for seat, miner in trial.north.miners {
        miner.send(Server.replies.send(survey_id, trial.north.area_id, [seat < yeses]))
      }
    }

    jump_to(march(12), 22h)
    for survey_id in written { wait_until_closed(trial, survey_id) }
    expect trial.fix(id).outline.state is :worked and trial.history(id).size == 3
  })
}

// `closing_another` and `dropping` get in before the job that closes a survey.
type Lateness = server_down | closing_another | dropping

test "a survey that ended first judges as of its midnight, however late it's closed" {
  play(() => {
    trial = new_trial()
    id = trial.raise_duct()
    trial.mark_done(id)
    a = trial.answered("A", trial.north, 0, 3, last_day: march(each(13, 20)))
    b = trial.answered("B", trial.north, 3, 3, last_day: march(12))
    closing = Server.stages.close(seen_by(trial.grace, a))
    dropping = Server.fixes.drop(trial.seen(id), "Before they can say")

    lateness = Lateness.all[each(0..3)]
    if lateness is :server_down { kill() }
    move_clock(14 * 24h)
    match lateness {
      :server_down => start([])
      :closing_another => trial.grace.send(closing)
      :dropping => expect refusal(trial.grace, dropping)
        == "A survey that may judge that fix has just ended. Look again in a moment."
    }

    wait_until_closed(trial, b)
    expect trial.history(id)[2..] == ["B said 100% (3 of 3), so it's due 2027-03-26"]
    expect trial.fix(id).history[2].at == march(12).start_of_day() + 22h
  })
}

test "the verdict goes by the percentage that's shown, and not by the exact one" {
  // 61 of 203 is 30.049%, and 55 of 183 is 30.055%.
  (yeses, replies, has_worked) = each((61, 203, true), (55, 183, false))
  var db = state.with_second_survey(yeses, replies, target: 30)
  judge_fixes(edit db, Moment.epoch(), ["april"])
  expect (db.fixes.get("fix")?.status == some(:worked)) == has_worked
}

// ## A plain model

type Yeses = Int where 0 <= it <= 3
type Few = Int where 0 <= it <= 2

// A survey that `is_short` has too few replies. `close` picks among those that are open.
type Move =
  | mark_done
  | ask(yeses: Yeses, days: Few, is_short: Bool)
  | close(Few)
  | next_day
  | restart

data Asked { id: Text, title: Text, step: Int, yeses: Int, last_day: Int, is_short: Bool }

// One fix with a target of 40%. `open` has the surveys in the order that they asked, and days are
// those of March.
data Model {
  today: Int = 1,
  open: List<Asked> = [],
  state: FixState = :open,
  done_at_step: Int = 0,
  due: Int = 10,
  judges: List<Text> = [],
}

fn Model.close(edit self, survey: Asked) {
  @open.retain(it => it.id != survey.id)
  if @state is not :done or survey.step < @done_at_step or survey.is_short { return }
  @judges.push(survey.title)
  if survey.yeses <= 1 { @state = :worked } else { (@state, @due) = (:open, @today + 14) }
}

test "whatever the order of work, surveys and midnights, a fix goes as a plain model says" (
  moves: [Move; 12],
) {
  set_time_limit(2m)
  play(() => {
    trial = new_trial()
    proposal = Proposal { ..trial.duct(), target: 40 }
    id = trial.grace.send(trial.raising(trial.february, trial.north.area_id, air, proposal))
    var model = Model {}
    for step, move in [Move.mark_done] + moves[..] + List.filled(3, Move.next_day) {
      match move {
        :mark_done => {
          marking = trial.joseph.post_call(Server.fixes.mark_done(trial.seen(id), "Done"))
          expect (marking.status() == 200) == (model.state is :open)
          if model.state is :open { (model.state, model.done_at_step) = (:done, step) }
        }
        :ask(yeses, days, is_short) => {
          (title, last_day, count) =
            ("Step {step}", model.today + days, if is_short { 2 } else { 3 })
          survey_id = trial.answered(title, trial.north, yeses, count, last_day: march(last_day))
          model.open.push(Asked { id: survey_id, title, step, yeses, last_day, is_short })
        }
        :close(pick) => if not model.open.is_empty() {
          survey = copy model.open[pick % model.open.size]
          trial.close(survey.id)
          model.close(survey)
        }
        :next_day => {
          move_clock(24h)
          for survey in model.open.filter(it => it.last_day == model.today) {
            wait_until_closed(trial, survey.id)
            model.close(survey)
          }

          model.today += 1
        }
        :restart => {
          kill()
          start([])
        }
      }

      shown = trial.fix(id)
      expect (shown.outline.state, shown.outline.due) == (model.state, march(model.due))
      expect model.judges == shown.history.filter_map(line => {
        if line.step is :judged(said, _) { some(copy said.survey) } else { none }
      })
    }
  })
}
