// These tests break each rule in `State.rules` on purpose. The routes never do, so nothing else
// would notice if a rule were weakened or removed.

const march = Contest { name: "March", host_id: "host", nights: 2 }

// Returns whether the rules let `user_id` make this edit.
fn State.allows(self, user_id: Str, make_edit: fn(edit State)) -> Bool {
  var after = copy self, tx = saved_state.fake_tx(user_id, Moment.epoch())
  make_edit(edit after)
  saved_state.run_rules(self, after, edit tx)
  tx.broken_rule is none
}

fn State.add_contests(edit self, count: Int) {
  for number in 0..count { @contests.put("{number}", march) }
}

test "a host has at most 1,000 contests" {
  expect State {}.allows("host", state => state.add_contests(1_000))
  expect not State {}.allows("host", state => state.add_contests(1_001))
}
