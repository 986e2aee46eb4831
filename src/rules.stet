// The tests behind `State.rules`. Each says whether a change from `before` to `after` keeps one
// rule.
import server/private_rows
import server/saved_state { Tx }
import ../share/mine_time
import ../share/text_key
import ./facts
import ./fix { Assignment, Event, Fix, Terms }
import ./ranking
import ./reading { Reading }
import ./roles { Role }
import ./state { State, Wait }
import ./survey { Stage, max_notes }
import ./tally { Tally }

// These don't ask access.stet, or a mistake there would change the rules along with the code.
fn is_officer(tx: Tx) -> Bool { tx.role >= Role.officer.rank() }
fn is_admin(tx: Tx) -> Bool { tx.role == Role.admin.rank() }
fn is_engineer(tx: Tx) -> Bool { tx.role == Role.engineer.rank() }

pub fn only_officers_keep_roster(before: State, after: State, tx: Tx) -> Bool {
  is_officer(tx)
    or (after.names.all_changes(before.names, (_, _, _) => false)
      and after.areas.all_changes(before.areas, (_, _, _) => false)
      and after.postings.all_changes(before.postings, (_, _, _) => false))
}

fn has_change_by(wait: Wait, officer_id: Str) -> Bool {
  wait.changes.any(change => change.officer_id == officer_id)
}

fn waits_after(db: State, miner_id: Str, officer_id: Str) -> Bool {
  db.waits.get(miner_id) is some(wait) and has_change_by(wait, officer_id)
}

// Slips aren't in these tables, so `people.new_slip` claims the same of those.
pub fn officers_changes_wait(before: State, after: State, tx: Tx) -> Bool {
  added_wait = after.names.all_changes(before.names, (id, was, now) => {
    was is not none or now is none or waits_after(after, id, tx.user_id)
  })

  moved_wait = after.postings.all_changes(before.postings, (id, was, now) => {
    now is none or now == was or waits_after(after, id, tx.user_id)
  })

  is_admin(tx) or (added_wait and moved_wait)
}

// Until a wait ends, no officer's name is taken off it. It also goes with a deleted account.
pub fn only_second_person_confirms(before: State, after: State, tx: Tx) -> Bool {
  after.waits.all_changes(before.waits, (id, old_wait, new_wait) => {
    if not is_officer(tx) { return false }
    was = old_wait else return true
    if new_wait is some(now) {
      return was.changes.all(change => has_change_by(now, change.officer_id))
    }

    is_deleted = not after.names.has(id) and not after.postings.has(id)
    is_deleted or not has_change_by(was, tx.user_id)
  })
}

pub fn waiting_miners_dont_answer(before: State, after: State) -> Bool {
  after.receipts.all_changes(before.receipts, ((_, miner_id), _, _) => {
    not before.waits.has(miner_id)
  })
}

pub fn used_accounts_stay_marked(before: State, after: State) -> Bool {
  after.used_before.all_changes(before.used_before, (_, _, mark) => mark is not none)
}

pub fn areas_stay(before: State, after: State) -> Bool {
  after.areas.all_changes(before.areas, (_, _, area) => area is not none)
}

pub fn new_names_are_free(before: State, after: State) -> Bool {
  after.areas.all_new_values(
    before.areas,
    area => area.name,
    name => after.areas.count_by(it => it.name, text_key.of(name)) == 1,
  )
}

// A survey also closes by itself, once its last day has ended.
pub fn only_officers_run_surveys(before: State, after: State, tx: Tx) -> Bool {
  after.surveys.all_changes(before.surveys, (_, was, now) => {
    is_over = was?.stage is some(:answering(last_day)) and tx.now >= mine_time.end_of(last_day)
    is_officer(tx) or (is_over and now?.stage is some(:closed(_)))
  })
}

pub fn stages_go_in_order(before: State, after: State) -> Bool {
  after.surveys.all_changes(before.surveys, (_, was, now) => may_follow(was?.stage, now?.stage))
}

// A stage is none before the survey is added, and after it's deleted.
fn may_follow(earlier: Stage?, later: Stage?) -> Bool {
  match earlier {
    none => later is some(:draft)
    some(:draft) => later is none | some(:draft) | some(:predicting)
    some(:predicting) => later is none | some(:predicting) | some(:answering(_))
    some(:answering(_)) => later is some(:answering(_)) | some(:closed(_))
    some(:closed(_)) => later == earlier
  }
}

// The job that closes a survey may be late, and nothing that's done meanwhile changes how it ends.
pub fn ended_surveys_only_close(before: State, after: State, tx: Tx) -> Bool {
  after.surveys.all_changes(before.surveys, (_, was, now) => {
    some(:answering(last_day)) = was?.stage else return true
    tx.now < mine_time.end_of(last_day) or now?.stage == Stage.closed(last_day)
  })
}

pub fn only_drafts_are_edited(before: State, after: State) -> Bool {
  after.surveys.all_changes(before.surveys, (_, old_survey, new_survey) => {
    (some(was), some(now)) = (old_survey, new_survey) else return true
    was.stage is :draft or (now.setup == was.setup and now.questions == was.questions)
  })
}

// A survey's predictions go with it when it's deleted, whoever made them.
pub fn predictions_are_own(before: State, after: State, tx: Tx) -> Bool {
  after.predictions.all_changes(before.predictions, ((survey_id, _, engineer_id), _, row) => {
    saved = row else return not after.surveys.has(survey_id)
    is_engineer(tx) and engineer_id == tx.user_id and saved.owner == tx.user_id
  })
}

pub fn predictions_lock(before: State, after: State) -> Bool {
  after.predictions.all_changes(before.predictions, ((survey_id, _, _), _, _) => {
    before.surveys.get(survey_id)?.stage is some(:draft) | some(:predicting)
  })
}

pub fn miners_answer_once(before: State, after: State, tx: Tx) -> Bool {
  after.receipts.all_changes(before.receipts, ((survey_id, miner_id), old_receipt, new_receipt) => {
    (none, some(receipt)) = (old_receipt, new_receipt) else return false
    survey = before.surveys.get(survey_id) else return false
    :answering(last_day) = survey.stage else return false
    tx.role == Role.miner.rank()
      and miner_id == tx.user_id
      and tx.now < mine_time.end_of(last_day)
      and before.postings.get(miner_id)?.area_id == receipt.area_id
      and survey.setup.area_ids.has(receipt.area_id)
  })
}

// Predictions have locked by the time that anyone replies, so only a reply could break this.
pub fn predictors_dont_answer(before: State, after: State) -> Bool {
  after.receipts.all_changes(before.receipts, ((survey_id, miner_id), _, _) => {
    survey = before.surveys.get(survey_id) else return false
    survey.setup.area_ids.all(area_id => not before.predictions.has((survey_id, area_id, miner_id)))
  })
}

// A tally only changes along with the caller's new receipt, and each such receipt adds one reply.
pub fn replies_count_once(before: State, after: State, tx: Tx) -> Bool {
  has_receipt = after.tallies.all_changes(before.tallies, ((survey_id, area_id), _, _) => {
    not before.receipts.has((survey_id, tx.user_id))
      and after.receipts.get((survey_id, tx.user_id))?.area_id == area_id
  })

  is_counted = after.receipts.all_changes(before.receipts, ((survey_id, _), _, new_receipt) => {
    receipt = new_receipt else return false
    new_tally = tally_in(after, survey_id, receipt.area_id) else return false
    old_tally = tally_in(before, survey_id, receipt.area_id) else return new_tally.replies == 1
    has_one_more_reply(old_tally, new_tally)
  })

  has_receipt and is_counted
}

fn tally_in(db: State, survey_id: Str, area_id: Str) -> Tally? {
  stored = try db.tallies.get((survey_id, area_id))
  copy try stored.read(private_rows.read_as(stored.owner))
}

fn has_one_more_reply(was: Tally, now: Tally) -> Bool {
  if now.replies != was.replies + 1 or now.yes_counts.size != was.yes_counts.size { return false }
  for i, count in was.yes_counts {
    if not (count <= now.yes_counts[i] <= count + 1) { return false }
  }

  true
}

pub fn visits_are_taken_fairly(before: State, after: State, tx: Tx) -> Bool {
  after.visitors.all_changes(before.visitors, ((survey_id, area_id), was, now) => {
    engineer_id = now else return was == tx.user_id or is_officer(tx)
    is_engineer(tx)
      and engineer_id == tx.user_id
      and (was is none or was == tx.user_id)
      and is_on_list(before, survey_id, area_id)
  })
}

pub fn notes_are_own_and_final(before: State, after: State, tx: Tx) -> Bool {
  after.visit_notes.all_changes(before.visit_notes, ((survey_id, area_id, _), was, now) => {
    (none, some(note)) = (was, now) else return false
    is_engineer(tx) and note.author_id == tx.user_id and is_on_list(before, survey_id, area_id)
  })
}

pub fn notes_stay_within_limit(before: State, after: State) -> Bool {
  after.visit_notes.all_changes(before.visit_notes, ((survey_id, _, _), _, now) => {
    note = now else return true
    after.visit_notes.count_by(it => it.author, (survey_id, note.author_id)) <= max_notes
  })
}

// Whether the area is on the list of places to visit. This works that out from the rows, and not
// from the results that are shown.
fn is_on_list(db: State, survey_id: Str, area_id: Str) -> Bool {
  claim result == facts.needs_visit(db, survey_id, area_id)

  survey = db.surveys.get(survey_id) else return false
  tally = tally_in(db, survey_id, area_id) else return false
  if survey.stage is not :closed(_) or tally.replies < survey.setup.min_replies { return false }
  keys = db.predictions.keys_in(:under((survey_id, area_id)))
  if keys.is_empty() { return false }
  for position in 0..survey.question_count_in(area_id) {
    percents = keys.map(key => {
      stored = db.predictions.get(key) else never
      (stored.read(private_rows.read_as(stored.owner)) else never).percents[position]
    })

    if ranking.percentage(tally.yes_counts[position], tally.replies) > ranking.median(percents) {
      return true
    }
  }

  false
}

// ## Fixes

pub fn askings_are_numbered(before: State, after: State) -> Bool {
  are_next = after.askings.all_changes(before.askings, (id, was, now) => {
    (none, some(number)) = (was, now) else return false
    number == before.askings.size() + 1
      and number == after.askings.size()
      and before.surveys.get(id)?.stage is some(:predicting)
      and after.surveys.get(id)?.stage is some(:answering(_))
  })

  none_is_missed = after.surveys.all_changes(before.surveys, (id, was, now) => {
    was?.stage is not some(:predicting)
      or now?.stage is not some(:answering(_))
      or after.askings.has(id)
  })

  are_next and none_is_missed
}

pub fn fix_history_only_grows(before: State, after: State) -> Bool {
  after.fix_history.all_changes(before.fix_history, ((id, number), was, _) => {
    was is none
      and after.fixes.get(id)?.revision == number
      and before.fixes.get(id)?.revision != number
  })
}

// A fix is never removed, and each change to it is the next entry in its history.
pub fn fixes_change_as_recorded(before: State, after: State, tx: Tx) -> Bool {
  after.fixes.all_changes(before.fixes, (id, was, new_fix) => {
    now = new_fix else return false
    entry = after.fix_history.get((id, now.revision)) else return false
    not before.fix_history.has((id, now.revision))
      and now.changed_at == entry.at
      and if was is some(earlier) {
        is_next_step(earlier, now, entry.event, tx, before.askings.size())
      } else {
        is_raising(now, entry.event, tx)
      }
  })
}

fn is_raising(now: Fix, event: Event, tx: Tx) -> Bool {
  (is_engineer(tx) or is_officer(tx))
    and event == :raised(tx.user_id, now.assignment)
    and now.status == :open(false)
    and now.revision == 1
}

// Nothing follows a fix that's finished.
fn is_next_step(was: Fix, now: Fix, event: Event, tx: Tx, asking_count: Int) -> Bool {
  if now.terms != was.terms or now.revision - 1 != was.revision { return false }
  match event {
    :raised(_, _) => false
    :reassigned(author_id, from, to) => is_officer(tx)
      and author_id == tx.user_id
      and was.status is :open(_)
      and now.status == was.status
      and from == was.assignment
      and to == now.assignment
    :done(author_id, _) => is_engineer(tx)
      and author_id == tx.user_id
      and was.assignment.owner_id == tx.user_id
      and was.status is :open(_)
      and now.status == :done(asking_count)
      and now.assignment == was.assignment
    :dropped(author_id, _) => is_officer(tx)
      and author_id == tx.user_id
      and was.status is :open(_) | :done(_)
      and now.status is :dropped
      and now.assignment == was.assignment
    :judged(reading, none) => was.status is :done(_)
      and reading.reported <= 10 * was.terms.target
      and now.status is :worked
      and now.assignment == was.assignment
    :judged(reading, some(due)) => was.status is :done(_)
      and reading.reported > 10 * was.terms.target
      and now.status is :open(true)
      and now.assignment == Assignment { ..was.assignment, due }
  }
}

pub fn fixes_start_from_findings(before: State, after: State) -> Bool {
  after.fixes.all_changes(before.fixes, (_, was, now) => {
    (none, some(raised)) = (was, now) else return true
    is_crews_word(before, raised.terms, raised.terms.original)
      and 10 * raised.terms.target < raised.terms.original.reported
  })
}

// A fix's terms never change, and a finished one stays so. Only a new one could make a second.
pub fn new_fixes_are_alone(before: State, after: State) -> Bool {
  after.fixes.all_changes(before.fixes, (_, was, now) => {
    (none, some(raised)) = (was, now) else return true
    key = (copy raised.terms.area_id, text_key.of(raised.terms.question))
    after.fixes.count_by(it => it.unfinished, key) <= 1
  })
}

// A verdict only comes as its survey closes.
pub fn verdicts_are_the_crews(before: State, after: State) -> Bool {
  after.fix_history.all_changes(before.fix_history, ((id, _), _, entry) => {
    some(:judged(reading, due_again)) = entry?.event else return true
    was = before.fixes.get(id) else return false
    :done(askings_before) = was.status else return false
    asking = before.askings.get(reading.survey_id) else return false
    some(:closed(day)) = after.surveys.get(reading.survey_id)?.stage else return false
    asking > askings_before
      and before.surveys.get(reading.survey_id)?.stage is some(:answering(_))
      and is_crews_word(after, was.terms, reading)
      and (due_again is none or due_again == day.plus_days(14))
  })
}

// Whether the reading is in a closed survey's results, for this fix's area and question.
fn is_crews_word(db: State, terms: Terms, reading: Reading) -> Bool {
  claim result == facts.is_reading(db, terms.area_id, terms.question, reading)

  survey = db.surveys.get(reading.survey_id) else return false
  tally = tally_in(db, reading.survey_id, terms.area_id) else return false
  if survey.stage is not :closed(_) or tally.replies < survey.setup.min_replies { return false }
  for position, question in survey.questions_in(terms.area_id) {
    if question.id == reading.question_id
        and text_key.of(question.wording.text) == text_key.of(terms.question)
        and reading.yes_count == tally.yes_counts[position]
        and reading.replies == tally.replies
        and reading.reported == ranking.percentage(tally.yes_counts[position], tally.replies) {
      return true
    }
  }

  false
}
