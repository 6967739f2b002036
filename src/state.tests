// These tests break each rule in `State.rules` on purpose. The routes never do, so nothing else
// would notice if a rule were weakened or removed.

// Returns whether the rules let someone with this id and role make the change.
fn is_allowed(before: State, user_id: Str, role: Int, change: fn(edit State)) -> Bool {
  var after = copy before, tx = saved_state.fake_tx(user_id, Moment.epoch(), role)
  change(edit after)
  saved_state.run_rules(before, after, edit tx)
  tx.broken_rule is none
}

test "only an administrator changes a team" {
  role = each(0, admin_role)
  seat = Seat { added_by: "ann" }
  expect is_allowed(State {}, "ann", role, state => state.seats.put(("ann", "red"), seat))
    == (role == admin_role)
}
