// All that earlier releases may have saved and this one wouldn't, and the code that allows for it.
// Every one of these has to go on opening. Other comments call them by these names.
//
// Unmarked accounts were used, and then given a new slip, before `State.used_before` was kept.
// - `mark_used_accounts` marks them at each start.
//
// Kept keys are the retry keys of miners who began to wait before `waits.record` forgot them.
// - `forget_kept_keys` forgets them at each start.
//
// Miners from before there were waits had no second person to confirm them.
// - They have no row in `State.waits`, so they count as confirmed.
//
// Unnumbered surveys asked their crews before there were fixes, so `State.askings` lacks them.
// - `last_time.turn_of` puts them first, by closing day, and `facts.asked_before` says the same.
// - `verdicts.asking_since_done` lets them judge no fix.
//
// Long notes are a fix's notes and reasons from before those had a limit.
// - `fix.DoneNote` and `fix.Reason` are saved with none, and `NewNote` and `NewReason` have it.
//
// Twins are two questions of a survey, or two areas' names, that differ only in their spacing, from
// before `text_key.of` ignored that. Twin questions may each have an unfinished fix in one area.
// - `state.AreaIndexes` and `state.FixIndexes` have no unique key. In its place,
//   `rules.new_names_are_free` and `rules.new_fixes_are_alone` refuse only new twins.
// - `drafts.problem` stops a draft that has twin questions, but not one that has twin areas.
// - `readings.find` takes the first twin, for last time and for verdicts, and `readings.of_finding`
//   takes the very one that a fix is raised on.
// - `fix_list.add_obstacles` has one twin point to the other's fix.
import server/members
import server/rules as server_rules
import ./account
import ./people
import ./state { database }

// Call this at a start, before any request is served. Running it again changes nothing.
pub fn upgrade() {
  mark_used_accounts()
  forget_kept_keys()
}

// Stet only tells whether an account has been used by refusing to delete it, so this tries that in
// a change that's never saved.
fn mark_used_accounts() {
  used_ids = database.change(server_rules.no_caller(), (db, tx) => {
    tx.rollback()
    var refused = List<Text>()
    for member in tx.members.list().items.filter(it => people.is_unused(db, it)) {
      members.withdraw_invitation(edit tx, member.id, members.allowed_by_app(), database) catch e {
        if e.code != "in_use" { fail e }
        refused.push(member.id)
      }
    }

    refused
  })

  if used_ids.is_empty() { return }
  database.change(server_rules.no_caller(), (db, _) => {
    for id in used_ids { db.used_before.put(id, ()) }
  })
}

fn forget_kept_keys() {
  database.change(server_rules.no_caller(), (db, tx) => {
    for miner_id in db.waits.all().keys() { account.forget_saves(edit tx, miner_id) }
  })
}
