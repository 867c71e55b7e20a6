// These tests break each rule in `State.rules` on purpose. The routes never do, so nothing else
// would notice if a rule were weakened or removed.

const hash = "a".repeat(64)

fn sample_state() -> State {
  var state = State {}
  state.contents.insert(hash, Content { size: 1 })
  state
}

// Returns the name of the rule that this edit of the sample breaks, if any.
fn broken_rule(make_edit: fn(edit State)) -> Text? {
  before = sample_state()
  var after = copy before, tx = saved_state.fake_tx("staff:ann", Moment.epoch())
  make_edit(edit after)
  saved_state.run_rules(before, after, edit tx)
  tx.broken_rule.map(rule => "{rule}")
}

test "a content never changes" {
  rule = "a content never changes"
  expect broken_rule(state => state.contents.put("b".repeat(64), Content { size: 2 })) is none
  expect broken_rule(state => state.contents.put(hash, Content { size: 2 })) == rule
  expect broken_rule(state => state.contents.remove(hash)) == rule
}
