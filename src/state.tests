// These tests break each rule in `State.rules` on purpose. The routes never do, so nothing else
// would notice if a rule were weakened or removed.

fn is_allowed(before: State, user_id: Str, make_edit: fn(edit State)) -> Bool {
  var after = copy before, tx = saved_state.fake_tx(user_id, Moment.epoch())
  make_edit(edit after)
  saved_state.run_rules(before, after, edit tx)
  tx.broken_rule is none
}

fn anns_sale() -> Sale {
  Sale { title: "Live", seller: "ann", created_at: Moment.epoch() }
}

fn State.add_sales(edit self, count: Int) {
  for i in 0..count { @sales.put("{i}", Private("{i}", anns_sale())) }
}

test "a seller has at most 1,000 sales" {
  expect is_allowed(State {}, "ann", state => state.add_sales(1_000))
  expect not is_allowed(State {}, "ann", state => state.add_sales(1_001))
}
