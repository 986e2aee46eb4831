// What the server saves, and the rules that it follows. Rows are held in memory, and each change is
// synced to a log on disk before the reply is sent.
import server/members
import server/private_rows { Private }
import server/saved_state
import server/store
import ../share/mine_time
import ../share/text_key
import ./facts
import ./fix { Entry, Fix }
import ./invariants
import ./roles { Role }
import ./rules
import ./survey { Prediction, Survey, VisitNote }
import ./tally { Tally }

// A form shows the message that follows each `where`.
pub type FullName = Text
  where not it.is_blank() and it.char_count() <= 100, "Enter a name of up to 100 characters."

pub type AreaName = Text
  where not it.is_blank() and it.char_count() <= 60, "Enter a name of up to 60 characters."

// An area is retired and never removed, since past surveys name it.
pub data Area { name: AreaName, is_retired: Bool = false }

// The key isn't unique, since twins share one (older_data.stet).
pub data AreaIndexes { name: store.Index<Text> }

pub AreaIndexes is store.Indexes<Text, Area> {
  fn add_keys(edit self, _id: Text, area: Area) { @name.add(text_key.of(area.name)) }
}

// Where a miner works.
pub data Posting { area_id: Text }

pub data PostingIndexes { area: store.Index<Text> }

pub PostingIndexes is store.Indexes<Text, Posting> {
  fn add_keys(edit self, _miner_id: Text, posting: Posting) { @area.add(posting.area_id) }
}

// What a safety officer did to a miner. `from` and `to` are the ids of work areas.
pub type Deed = added | moved(from: Text?, to: Text) | new_slip

pub data Change { officer_id: Text, deed: Deed }

// A miner's changes that no second person has confirmed, oldest first. `revision` is new after each
// move or slip, even one that looks like the last.
pub data Wait { changes: List<Change>, revision: Text }

pub data SurveyIndexes { closes: store.Due }

pub SurveyIndexes is store.Indexes<Text, Survey> {
  fn add_keys(edit self, _id: Text, survey: Survey) {
    if survey.stage is :answering(last_day) { @closes.add(mine_time.end_of(last_day)) }
  }
}

// This shows that a miner has replied, and has nothing of what they said.
pub data Receipt { area_id: Text }

pub data ReceiptIndexes { area: store.Index<(Text, Text)> }

pub ReceiptIndexes is store.Indexes<(Text, Text), Receipt> {
  fn add_keys(edit self, key: (Text, Text), receipt: Receipt) {
    @area.add((key.0, receipt.area_id))
  }
}

pub data VisitNoteIndexes { author: store.Index<(Text, Text)> }

pub VisitNoteIndexes is store.Indexes<(Text, Text, Text), VisitNote> {
  fn add_keys(edit self, key: (Text, Text, Text), note: VisitNote) {
    @author.add((key.0, note.author_id))
  }
}

// `unfinished` is by area and question. It isn't unique, since twins share one (older_data.stet).
pub data FixIndexes {
  survey: store.Index<Text>,
  open_for: store.Index<Text>,
  unfinished: store.Index<(Text, Text)>,
}

pub FixIndexes is store.Indexes<Text, Fix> {
  fn add_keys(edit self, _id: Text, fix: Fix) {
    @survey.add(fix.terms.original.survey_id)
    if fix.status is :open(_) { @open_for.add(fix.assignment.owner_id) }
    if fix.is_finished() { return }
    @unfinished.add((fix.terms.area_id, text_key.of(fix.terms.question)))
  }
}

pub data EntryIndexes { judge: store.Index<Text> }

pub EntryIndexes is store.Indexes<(Text, Int), Entry> {
  fn add_keys(edit self, _key: (Text, Int), entry: Entry) {
    if entry.event is :judged(reading, _) { @judge.add(reading.survey_id) }
  }
}

pub type State {
  // By user id.
  pub names: store.Table<Text, FullName> = store.Table(),
  pub postings: store.Table<Text, Posting, store.InMemory, PostingIndexes> = store.Table(),
  pub waits: store.Table<Text, Wait> = store.Table(),

  // The ids of the accounts that were used before their latest slip, and so can't be deleted.
  // `Member.invited` doesn't tell those from new ones.
  pub used_before: store.Table<Text, ()> = store.Table(),

  // By their own ids.
  pub areas: store.Table<Text, Area, store.InMemory, AreaIndexes> = store.Table(),
  pub surveys: store.Table<Text, Survey, store.InMemory, SurveyIndexes> = store.Table(),

  // By survey, area and engineer. Each is owned by its engineer.
  pub predictions: store.Table<(Text, Text, Text), Private<Prediction>> = store.Table(),

  // By survey and miner.
  pub receipts: store.Table<(Text, Text), Receipt, store.InMemory, ReceiptIndexes> = store.Table(),

  // By survey and area. Each is owned by its area, and so by no person.
  pub tallies: store.Table<(Text, Text), Private<Tally>> = store.Table(),

  // The id of the engineer who is going to each place, by survey and area.
  pub visitors: store.Table<(Text, Text), Text> = store.Table(),

  // By survey, area and id.
  pub visit_notes: store.Table<(Text, Text, Text), VisitNote, store.InMemory, VisitNoteIndexes> =
    store.Table(),

  // The order in which surveys asked their crews, from 1, by survey. Times wouldn't do, since a
  // clock can stand still or go back. It lacks the unnumbered surveys (older_data.stet).
  pub askings: store.Table<Text, Int> = store.Table(),

  // By their own ids.
  pub fixes: store.Table<Text, Fix, store.InMemory, FixIndexes> = store.Table(),

  // By fix and number, from 1.
  pub fix_history: store.Table<(Text, Int), Entry, store.InMemory, EntryIndexes> = store.Table(),
}

pub State is store.Tables

pub const database = saved_state.Database<State>.new()

// Users sign in with a username, which for a miner is their mine number. Their session is in a
// cookie.
pub const store_options: saved_state.Options = saved_state.Options {
  members: members.Options {
    token_transport: :cookie,
    names: :words,
    // So that an admin who leaves can be removed by another. Any admin can then demote or disable
    // the rest.
    top_role: Role.admin.rank(),
  },
}

pub State is saved_state.Stored {
  keeps_members = true
  keeps_jobs = true
  staff_role = Role.officer.rank()  // The lowest rank for an export that takes `Staff`.

  // This runs after every change, whichever mutation or job made it. If a rule is broken,
  // nothing is saved. `stet prove` also shows that no mutation can break a `keeps_rule`. The two
  // that say `guard_rule` aren't proved, and are only checked here.
  fn rules(before: State, after: State, edit tx: saved_state.Tx) {
    // A new table won't compile until it's listed here. Give it a rule in rules.stet.
    State {
      names: _,
      areas: _,
      postings: _,
      waits: _,
      used_before: _,
      surveys: _,
      predictions: _,
      receipts: _,
      tallies: _,
      visitors: _,
      visit_notes: _,
      askings: _,
      fixes: _,
      fix_history: _,
    } = after

    kept_roster = tx.keeps_rule(
      "only a safety officer changes names, work areas or who works where",
      rules.only_officers_keep_roster(before, after, tx),
    )
    proved require kept_roster

    kept_waits = tx.keeps_rule(
      "a miner whom an officer adds or moves is waiting, in that officer's name",
      rules.officers_changes_wait(before, after, tx),
    )
    proved require kept_waits

    kept_second_person = tx.keeps_rule(
      "only a second person ends a wait",
      rules.only_second_person_confirms(before, after, tx),
    )
    proved require kept_second_person

    kept_waiting_out = tx.keeps_rule(
      "a waiting miner doesn't answer",
      rules.waiting_miners_dont_answer(before, after),
    )
    proved require kept_waiting_out

    kept_used = tx.keeps_rule(
      "an account that has been used stays marked",
      rules.used_accounts_stay_marked(before, after),
    )
    proved require kept_used

    kept_areas = tx.keeps_rule("a work area is never removed", rules.areas_stay(before, after))
    proved require kept_areas

    tx.guard_rule("no work area is given another's name", rules.new_names_are_free(before, after))

    kept_officers = tx.keeps_rule(
      "only a safety officer writes or runs a survey",
      rules.only_officers_run_surveys(before, after, tx),
    )
    proved require kept_officers

    kept_stages = tx.keeps_rule(
      "a survey goes through its stages in order",
      rules.stages_go_in_order(before, after),
    )
    proved require kept_stages

    kept_ending = tx.keeps_rule(
      "once its last day has ended, a survey only closes, as of that day",
      rules.ended_surveys_only_close(before, after, tx),
    )
    proved require kept_ending

    kept_questions =
      tx.keeps_rule("only a draft is edited", rules.only_drafts_are_edited(before, after))
    proved require kept_questions

    kept_own = tx.keeps_rule(
      "only an engineer predicts, and in their own name",
      rules.predictions_are_own(before, after, tx),
    )
    proved require kept_own

    kept_locked = tx.keeps_rule(
      "predictions lock when the crews are asked",
      rules.predictions_lock(before, after),
    )
    proved require kept_locked

    kept_replies = tx.keeps_rule(
      "a miner answers once, in time, for the area where they work",
      rules.miners_answer_once(before, after, tx),
    )
    proved require kept_replies

    kept_parts = tx.keeps_rule(
      "nobody answers a survey that they predicted",
      rules.predictors_dont_answer(before, after),
    )
    proved require kept_parts

    kept_counts = tx.keeps_rule(
      "each reply is counted exactly once",
      rules.replies_count_once(before, after, tx),
    )
    proved require kept_counts

    kept_visitors = tx.keeps_rule(
      "an engineer only takes on a visit that's on the list and free, for themselves",
      rules.visits_are_taken_fairly(before, after, tx),
    )
    proved require kept_visitors

    kept_notes = tx.keeps_rule(
      "a visit's note is an engineer's own, about a place on the list, and never changes",
      rules.notes_are_own_and_final(before, after, tx),
    )
    proved require kept_notes

    kept_note_limit = tx.keeps_rule(
      "an engineer's notes for a survey stay within the limit",
      rules.notes_stay_within_limit(before, after),
    )
    proved require kept_note_limit

    kept_askings = tx.keeps_rule(
      "surveys are numbered in the order that they ask their crews",
      rules.askings_are_numbered(before, after),
    )
    proved require kept_askings

    kept_history = tx.keeps_rule(
      "a fix's history is only added to, as the fix changes",
      rules.fix_history_only_grows(before, after),
    )
    proved require kept_history

    kept_fixes = tx.keeps_rule(
      "a fix only changes as its history says, by someone who may do that",
      rules.fixes_change_as_recorded(before, after, tx),
    )
    proved require kept_fixes

    kept_findings = tx.keeps_rule(
      "a fix is raised on a finding in the results, with a target below it",
      rules.fixes_start_from_findings(before, after),
    )
    proved require kept_findings

    tx.guard_rule(
      "a new fix is its area's only unfinished one for that question",
      rules.new_fixes_are_alone(before, after),
    )

    kept_verdicts = tx.keeps_rule(
      "a verdict is what the fix's own crew said, when asked after it was done",
      rules.verdicts_are_the_crews(before, after),
    )
    proved require kept_verdicts
  }

  // These are true of the rows themselves, so a release also tests them on those that it starts
  // with.
  fn invariants(before: State, after: State, edit checks: saved_state.Checks) {
    // At a start, `before` is empty. The proof below needs this walk, ahead of the other guards.
    if before.surveys.size() == 0 and not invariants.all_rows_are_valid(after) {
      checks.guard_rule("the rows that a server starts with are valid", false)

      // Only a long search, which may fail, shows this of the library's guard.
      if checks.have_passed() { panic("a false guard is a broken rule") }
    }

    // This is proved of a start, and of every change, which needs no guard to stop it.
    proved require if facts.is_valid(before) and checks.have_passed() { facts.is_valid(after) }

    // These test each change as it's made too.
    State { surveys, predictions, tallies, .. } = after
    checks.guard_rule(
      "a survey has real areas, no id twice, and a question for each area once it leaves the draft",
      surveys.all_changes(before.surveys, (_, _, row) => {
        invariants.is_complete(after, row else return true)
      }),
    )
    checks.guard_rule(
      "every area has a prediction once the crews are asked",
      surveys.all_changes(before.surveys, (id, _, row) => {
        invariants.is_predicted(after, id, row else return true)
      }),
    )
    checks.guard_rule(
      "a prediction has one figure for each of its area's questions",
      predictions.all_changes(before.predictions, (key, _, row) => {
        invariants.prediction_fits(after, key, row else return true)
      }),
    )
    checks.guard_rule(
      "a tally has one figure for each of its area's questions",
      tallies.all_changes(before.tallies, (key, _, row) => {
        invariants.tally_fits(after, key, row else return true)
      }),
    )
  }
}
