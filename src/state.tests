// These tests break each rule in `State.rules` on purpose. The mutations never do, so nothing else
// would notice if a rule were weakened or removed.

pub fn boat_of(owner_id: Str, length: Int = 1_000) -> Boat {
  Boat {
    owner_id,
    name: "Osprey",
    sail_number: "",
    measurements: Measurements { length, weight: 4_000, sail_area: 6_000 },
    measured_at: Moment.epoch(),
    measured_by_id: owner_id,
  }
}

// Returns whether the rules let `user_id` make this edit, starting from a club in which Ann has one
// boat.
fn is_allowed(user_id: Str, role: Role = :member, make_edit: fn(edit State)) -> Bool {
  var before = State {}
  before.boats.insert("osprey", boat_of("ann"))
  var after = copy before, tx = saved_state.fake_tx(user_id, Moment.epoch(), role.rank)
  make_edit(edit after)
  saved_state.run_rules(before, after, edit tx)
  tx.broken_rule is none
}

test "only staff can set someone else's name" {
  expect is_allowed("ann", current => current.names.put("ann", "Ann"))
  expect not is_allowed("bo", current => current.names.put("ann", "Ann"))
  expect is_allowed("bo", :secretary, current => current.names.put("ann", "Ann"))
}

test "a boat belongs for good to whoever registered her" {
  expect is_allowed("bo", current => current.boats.put("tern", boat_of("bo")))
  expect not is_allowed("bo", current => current.boats.put("tern", boat_of("ann")))
  expect not is_allowed(each("ann", "bo"), current => current.boats.put("osprey", boat_of("bo")))
}

test "only a member changes the fleet" {
  expect not is_allowed("bo", :waiting, current => current.boats.put("tern", boat_of("bo")))
  expect not is_allowed("ann", :waiting, current => current.boats.remove("osprey"))
}
