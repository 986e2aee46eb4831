import server/scenarios { becomes_true, kill, move_clock, start, wait }
import ./fix_list { FixState }
import ./fixes { Proposal }
import ./helpers/mine { Mine, air, heat, march, mine_after_february, said_yes }
import ./helpers/rows { with_second_survey }
import ./helpers/steps { body_for, figures_of, refusal, seen_by }
import ./main { play }
import ./stages

with scenarios

// Sets the server's clock to this long after the start of that day in UTC.
fn jump_to(day: time.Date, hour: Duration) {
  move_clock(day.start_of_day() + hour - Moment.from_ms(scenarios.checkpoint().at))
}

fn wait_until_closed(mine: Mine, id: Str) {
  expect becomes_true(1m, () => body_for(mine.grace, id) is :results(_))
}

test "a fix has worked once a survey closes at its target, and then never changes" {
  play(() => {
    mine = mine_after_february()
    id = mine.raise_duct()
    mine.mark_done(id)
    done = mine.fix(id)
    wait(1m)
    survey_id = mine.answered("March", mine.north, 3, 10)
    expect mine.fix(id) == done
    mine.close(survey_id)

    worked = mine.fix(id)
    expect worked.outline.state is :worked and worked.outline.target == 30
    expect figures_of(worked.original) == "88.9% (8 of 9)"
    expect mine.history(id)[2..] == ["March said 30% (3 of 10), so it worked"]
    expect refusal(mine.grace, Server.fixes.drop(mine.seen(id), "No"))
      == "That fix is finished, so it can't be dropped."

    later = mine.answered("April", mine.north, 10, 10)
    mine.close(later)
    expect mine.fix(id) == worked
    _ = mine.natasha.send(mine.raising(later, mine.north, air, mine.duct()))
  })
}

test "a fix that didn't work is open again for 14 days, and its history survives a restart" {
  play(() => {
    mine = mine_after_february()
    id = mine.raise_duct()
    mine.mark_done(id, "Added 10 m")
    survey_id = mine.answered("March", mine.north, 1, 3)
    jump_to(march(12), 22h)
    wait_until_closed(mine, survey_id)
    shown = mine.fix(id).outline
    expect shown.state is :open and shown.has_failed
    expect shown.owner == "Joseph" and shown.due == march(26)

    jump_to(march(26), 22h - 1s)
    expect not mine.fix(id).outline.is_overdue
    wait(1s)
    expect mine.fix(id).outline.is_overdue

    mine.mark_done(id, "Added 20 m")
    expect not mine.fix(id).outline.has_failed and not mine.fix(id).outline.is_overdue
    mine.close(mine.answered("April", mine.north, 0, 4, last_day: march(31)))
    kill()
    start([])
    expect mine.fix(id).outline.state is :worked
    expect mine.history(id) == [
      "Grace raised it for Joseph 2027-03-10",
      "Joseph did it: Added 10 m",
      "March said 33.3% (1 of 3), so it's due 2027-03-26",
      "Joseph did it: Added 20 m",
      "April said 0% (0 of 4), so it worked",
    ]
  })
}

test "no trace is left by a survey that began earlier, asked something else or left the area out" {
  play(() => {
    mine = mine_after_february()
    id = mine.raise_duct()
    earlier = mine.answered("Earlier", mine.north, 0, 10)
    wait(1m)
    mine.mark_done(id)
    done = mine.fix(id)

    // The north is in this one's results, for another question.
    both = [copy mine.north, copy mine.south]
    only_south = mine.predicted("Only South", both, [heat, air], last_only_in: [mine.south])
    mine.ask_crews(only_south, march(12))
    mine.crew_answers(only_south, mine.north, said_yes(0, 10))
    mine.crew_answers(only_south, mine.south, said_yes(0, 5, question_count: 2))

    for survey_id in [
      earlier,
      mine.answered("Reworded", mine.north, 0, 10, questions: ["Is the air still?"]),
      mine.answered("South", mine.south, 0, 5),
      only_south,
      mine.answered("Too few", mine.north, 0, 2),
    ] {
      mine.close(survey_id)
      expect mine.fix(id) == done
    }

    mine.close(mine.answered("Respelled", mine.north, 0, 3, questions: [
      heat,
      " does the AIR feel still?",
    ]))
    expect mine.fix(id).outline.state is :worked
  })
}

test "which came first doesn't go by the clock, which may be set back" {
  play(() => {
    mine = mine_after_february()
    id = mine.raise_duct()
    earlier = mine.answered("Earlier", mine.north, 0, 3)
    move_clock(-2h)
    mine.mark_done(id)
    mine.close(earlier)
    expect mine.fix(id).outline.state is :done

    move_clock(-2h)
    mine.close(mine.answered("Later", mine.north, 0, 3))
    expect mine.fix(id).outline.state is :worked
  })
}

test "the first survey to close judges, and the other was asked too soon for a second try" {
  play(() => {
    mine = mine_after_february()
    id = mine.raise_duct()
    mine.mark_done(id)
    (a, b) = (mine.answered("A", mine.north, 0, 10), mine.answered("B", mine.north, 5, 10))
    mine.close(b)
    expect mine.fix(id).outline.state is :open and mine.fix(id).outline.due == march(15)
    mine.mark_done(id)
    mine.close(a)
    expect mine.fix(id).outline.state is :done and mine.history(id).size == 4
  })
}

test "of two that close at one midnight, the one that asked its crews first judges" {
  play(() => {
    mine = mine_after_february()
    id = mine.raise_duct()
    mine.mark_done(id)

    // Which was written first makes no difference.
    written = [
      mine.predicted("One", [mine.north], [air]),
      mine.predicted("Two", [mine.north], [air]),
    ]
    first = each(0, 1)
    for (survey_id, yeses) in [(written[first], 0), (written[1 - first], 5)] {
      mine.ask_crews(survey_id, march(12))
      mine.crew_answers(survey_id, mine.north, said_yes(yeses, 10))
    }

    jump_to(march(12), 22h)
    for survey_id in written { wait_until_closed(mine, survey_id) }
    expect mine.fix(id).outline.state is :worked and mine.history(id).size == 3
  })
}

// `closing_another` and `dropping` get in before the job that closes a survey.
type Lateness = server_down | closing_another | dropping

test "a survey that ended first judges as of its midnight, however late it's closed" {
  play(() => {
    mine = mine_after_february()
    id = mine.raise_duct()
    mine.mark_done(id)
    a = mine.answered("A", mine.north, 0, 3, last_day: march(each(13, 20)))
    b = mine.answered("B", mine.north, 3, 3, last_day: march(12))
    closing = Server.stages.close(seen_by(mine.grace, a))
    dropping = Server.fixes.drop(mine.seen(id), "Before they can say")

    lateness = Lateness.all[each(0..3)]
    if lateness is :server_down { kill() }
    move_clock(14 * 24h)
    match lateness {
      :server_down => start([])
      :closing_another => mine.grace.send(closing)
      :dropping => expect refusal(mine.grace, dropping)
        == "A survey that may judge that fix has just ended. Look again in a moment."
    }

    wait_until_closed(mine, b)
    expect mine.history(id)[2..] == ["B said 100% (3 of 3), so it's due 2027-03-26"]
    expect mine.fix(id).history[2].at == march(12).start_of_day() + 22h
  })
}

test "the verdict goes by the percentage that's shown, and not by the exact one" {
  // 61 of 203 is 30.049%, and 55 of 183 is 30.055%.
  (yeses, replies, has_worked) = each((61, 203, true), (55, 183, false))
  var db = with_second_survey(yeses, replies, target: 30)
  judge_fixes(edit db, Moment.epoch(), ["april"])
  expect (db.fixes.get("fix")?.status == some(:worked)) == has_worked
}

// ## A plain model

type Yeses = Int where 0 <= it <= 3
type Few = Int where 0 <= it <= 2

// A survey that `is_short` has too few replies. `close` picks among those that are open.
type Move =
  | mark_done
  | ask(yeses: Yeses, days: Few, is_short: Bool)
  | close(Few)
  | next_day
  | restart

data Asked { id: Text, title: Text, step: Int, yeses: Int, last_day: Int, is_short: Bool }

// One fix with a target of 40%. `open` has the surveys in the order that they asked, and days are
// those of March.
data Model {
  today: Int = 1,
  open: List<Asked> = [],
  state: FixState = :open,
  done_at_step: Int = 0,
  due: Int = 10,
  judges: List<Text> = [],
}

fn Model.close(edit self, survey: Asked) {
  @open.retain(it => it.id != survey.id)
  if @state is not :done or survey.step < @done_at_step or survey.is_short { return }
  @judges.push(survey.title)
  if survey.yeses <= 1 { @state = :worked } else { (@state, @due) = (:open, @today + 14) }
}

test "whatever the order of work, surveys and midnights, a fix goes as a plain model says" (
  moves: [Move; 12],
) {
  set_time_limit(2m)
  play(() => {
    mine = mine_after_february()
    proposal = Proposal { ..mine.duct(), target: 40 }
    id = mine.grace.send(mine.raising(mine.february, mine.north, air, proposal))
    var model = Model {}
    for step, move in [Move.mark_done] + moves[..] + List.filled(3, Move.next_day) {
      match move {
        :mark_done => {
          marking = mine.joseph.post_call(Server.fixes.mark_done(mine.seen(id), "Done"))
          expect (marking.status() == 200) == (model.state is :open)
          if model.state is :open { (model.state, model.done_at_step) = (:done, step) }
        }
        :ask(yeses, days, is_short) => {
          (title, last_day, count) =
            ("Step {step}", model.today + days, if is_short { 2 } else { 3 })
          survey_id = mine.answered(title, mine.north, yeses, count, last_day: march(last_day))
          model.open.push(Asked { id: survey_id, title, step, yeses, last_day, is_short })
        }
        :close(pick) => if not model.open.is_empty() {
          survey = copy model.open[pick % model.open.size]
          mine.close(survey.id)
          model.close(survey)
        }
        :next_day => {
          move_clock(24h)
          for survey in model.open.filter(it => it.last_day == model.today) {
            wait_until_closed(mine, survey.id)
            model.close(survey)
          }

          model.today += 1
        }
        :restart => {
          kill()
          start([])
        }
      }

      shown = mine.fix(id)
      expect (shown.outline.state, shown.outline.due) == (model.state, march(model.due))
      expect model.judges == shown.history.filter_map(line => {
        if line.step is :judged(said, _) { some(copy said.title) } else { none }
      })
    }
  })
}
