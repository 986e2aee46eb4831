// An officer could make a miner up, move one into a made-up crew, or use their slip. So each of
// those leaves the miner waiting, and unable to answer, until a second person confirms it.
import calls { Seen }
import server/backend { Staff, Tx }
import server/members { Member }
import ./access
import ./account
import ./areas
import ./facts
import ./roles { Role }
import ./state { Change, Deed, State, Wait, database }

// All that a confirmer goes by. It leaves out whether the slip has been used, or a crew who were
// signing in could never be confirmed.
pub data WaitingMiner {
  key id: Text,
  name: Text,
  username: Text,
  area: Text?,
  changes: List<Text>,
  revision: Text,
  may_confirm: Bool,
}

// Call this whenever the caller adds a miner, gives them another area or makes them a slip.
pub fn record(edit db: State, edit tx: Tx, miner_id: Str, deed: Deed) {
  claim identical(db, State { ..old db, waits: db.waits })
  claim db.waits.differs_only_at(old db.waits, miner_id)
  claim every officer_id: Text {
    facts.waits_after(db, miner_id, officer_id)
      == (facts.waits_after(old db, miner_id, officer_id)
        or (officer_id == old tx.user_id and old tx.role != Role.admin.rank()))
  }

  var changes = db.waits.get(miner_id)?.changes else []
  if access.needs_confirming(tx.role) {
    // Otherwise an officer could lengthen the list until People wouldn't open.
    changes.retain(it => it.officer_id != tx.user_id or not is_same_kind(it.deed, deed))
    changes.push(Change { officer_id: tx.user_id, deed })
  }

  if not changes.is_empty() {
    db.waits.put(miner_id, Wait { changes, revision: tx.new_id() })
    account.forget_saves(edit tx, miner_id)
  }
}

fn is_same_kind(first: Deed, second: Deed) -> Bool {
  first == second or (first is :moved(_, _) and second is :moved(_, _))
}

// This counts those who have replied too, or it would tell an officer who had.
pub fn count_in(db: State, area_ids: [Text]) -> Int {
  db.waits.all()
    .keys()
    .count(id => db.postings.get(id) is some(posting) and area_ids.has(posting.area_id))
}

// Someone who is disabled, or has another role, keeps their wait for when they're a miner again.
fn describe(db: State, staff: Staff, member: Member) -> WaitingMiner? {
  wait = try db.waits.get(member.id)
  if member.disabled or roles.with_rank(member.role) is not :miner { return none }
  WaitingMiner {
    id: member.id,
    name: account.name_of(db, member.id),
    username: member.name,
    area: areas.workplace_of(db, member.id),
    changes: wait.changes.map(change => describe_change(db, change)),
    revision: wait.revision,
    may_confirm: access.may_confirm(staff.id, wait),
  }
}

fn describe_change(db: State, change: Change) -> Text {
  officer = account.name_of(db, change.officer_id)
  match change.deed {
    :added => "Added by {officer}"
    :moved(some(from), to) =>
      "Moved from {areas.name_of(db, from)} to {areas.name_of(db, to)} by {officer}"
    :moved(none, to) => "Moved to {areas.name_of(db, to)} by {officer}"
    :new_slip => "New slip made by {officer}"
  }
}

export query list(staff: Staff) -> List<WaitingMiner> {
  db = database.state()
  database.members().list().items.filter_map(member => describe(db, staff, member))
}

// Confirms all of these miners, or none, since a refusal saves nothing.
export mutation confirm(staff: Staff, edit db: State, edit tx: Tx, seen: Seen<List<WaitingMiner>>) {
  var current = List<WaitingMiner>()
  for miner in seen.value {
    // Each wait is as it was, or has been ended by a second person.
    invariant every id: Text {
      identical(db.waits.row(id), (old db).waits.row(id))
        or (db.waits.row(id) is none and not facts.waits_after(old db, id, tx.user_id))
    }

    member = access.member_to_manage(staff, tx, miner.id)
    if db.waits.get(miner.id) is some(wait) and not access.may_confirm(tx.user_id, wait) {
      fail calls.forbidden(
        "You made a change to {account.name_of(db, miner.id)}, so someone else has to confirm them. Nobody was confirmed."
      )
    }

    if describe(db, staff, member) is some(saved) { current.push(saved) }
    db.waits.remove(miner.id)
  }

  seen.check_unchanged(
    current,
    message: "One of those miners has changed since you looked, so nobody was confirmed. Look again.",
  )
}
