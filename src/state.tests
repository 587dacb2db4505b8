// These tests break each rule in `State.rules` on purpose. The mutations never do, so nothing else
// would notice if a rule were weakened or removed.

// Returns the name of the rule that `user_id` would break by this edit, if any.
fn broken_by(user_id: Str, before: State, make_edit: fn(edit State)) -> Text? {
  var after = copy before, tx = saved_state.fake_tx(user_id, Moment.epoch())
  make_edit(edit after)
  saved_state.run_rules(before, after, edit tx)
  tx.broken_rule.map(rule => "{rule.text()}")
}

test "nobody can set someone else's name" {
  expect broken_by("ann", State {}, db => db.names.put("ann", "Ann")) is none
  expect broken_by("bo", State {}, db => db.names.put("ann", "Ann")) is not none
}

test "a ride's host is whoever opened it" {
  anns_ride = Ride { host_id: "ann", opened_at: Moment.epoch() }
  expect broken_by("ann", State {}, db => db.rides.put("BUS", anns_ride)) is none
  expect broken_by("bo", State {}, db => db.rides.put("BUS", anns_ride)) is not none
}
