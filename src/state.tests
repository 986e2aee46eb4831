// These tests break each rule in `State.rules` on purpose. The mutations never do, so nothing else
// would notice if a rule were weakened or removed.

// Mo is a miner in the north area.
fn mine() -> State {
  var sample = State {}
  for id in ["north", "south"] { sample.areas.insert(id, Area { name: id }) }
  sample.postings.insert("mo", Posting { area_id: "north" })
  sample
}

table role_of(user_id: Str) -> Role {
  "olive"       => :officer
  "eve" or "ed" => :engineer
  else          => :miner
}

// Returns whether the rules let `user_id` make this edit.
fn is_allowed(before: State, user_id: Str, make_edit: fn(edit State)) -> Bool {
  var after = copy before
  var tx = saved_state.fake_tx(user_id, Moment.epoch(), role_of(user_id).rank())
  make_edit(edit after)
  saved_state.run_rules(before, after, edit tx)
  tx.broken_rule is none
}

test "only a safety officer changes names, work areas or who works where" {
  user = each("olive", "eve", "mo")
  is_officer = user == "olive"
  expect is_allowed(mine(), user, db => db.names.put("mo", "Mo")) == is_officer
  expect is_allowed(mine(), user, db => db.areas.put("east", Area { name: "East" })) == is_officer
  expect is_allowed(mine(), user, db => db.postings.put("mo", Posting { area_id: "south" }))
    == is_officer
}

test "a work area is never removed" {
  expect not is_allowed(mine(), "olive", db => db.areas.remove("south"))
}
