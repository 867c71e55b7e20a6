// These tests break each rule in `State.rules` on purpose. The routes never do, so nothing else
// would notice if a rule were weakened or removed.

const hash = "a".repeat(64)

fn file_at(path: Str) -> File { File { path, sha256: hash, size: 1 } }

fn sample_state() -> State {
  var state = State {}
  state.contents.insert(hash, Content { size: 1 })
  for path in ["a", "b", "c"] { _ = state.number_file(file_at(path)) }
  state
}

// Returns the name of the rule that this edit of the sample breaks, if any.
fn broken_rule(make_edit: fn(edit State)) -> Text? {
  before = sample_state()
  var after = copy before, tx = saved_state.fake_tx("staff:ann", Moment.epoch())
  make_edit(edit after)
  saved_state.run_rules(before, after, edit tx)
  tx.broken_rule.map(rule => "{rule}")
}

test "a content never changes" {
  rule = "a content never changes"
  expect broken_rule(state => state.contents.put("b".repeat(64), Content { size: 2 })) is none
  expect broken_rule(state => state.contents.put(hash, Content { size: 2 })) == rule
  expect broken_rule(state => state.contents.remove(hash)) == rule
}

test "a file keeps its number, and never changes" {
  var numbered = sample_state()
  expect numbered.number_file(file_at("b")) == 1 and numbered.number_file(file_at("d")) == 3
  expect broken_rule(state => state.files.put(0, file_at("d"))) == "a file never changes"
  expect broken_rule(state => state.files.remove(0)) == "a file never changes"
}

test "a file's content is stored" {
  expect broken_rule(state => state.files.put(3, file_at("d"))) is none
  file = each(File { ..file_at("d"), size: 2 }, File { ..file_at("d"), sha256: "b".repeat(64) })
  expect broken_rule(state => state.files.put(3, file)) == "a file's content is stored"
}
