// These tests break each rule in `State.rules` on purpose. The routes never do, so nothing else
// would notice if a rule were weakened or removed.

const hash = "a".repeat(64)

fn file_at(path: Str) -> File { File { path, sha256: hash, size: 1 } }

fn layer_id(number: Int) -> Digest { "{number}".repeat(64) }

fn with_layers(numbers: [Int]) -> Published {
  Published { version: hash, layers: numbers.map(number => layer_id(number)) }
}

// Art has files 0 and 1. Layers 0 to 2 each have that file, and layer 3 has both of art's.
fn sample_state() -> State {
  var state = State {}
  state.contents.insert(hash, Content { size: 1 })
  for id, path in ["a", "b", "c"] { state.files.insert(id, file_at(path)) }
  state.uploads.insert("art", Upload { version: hash, files: [0, 1] })
  layers: List<List<FileId>> = [[0], [1], [2], [0, 1]]
  for number, files in layers {
    state.layers.insert(layer_id(number), Layer { files, bytes: 0 })
  }

  state.published.insert("art", with_layers([0, 1]))
  state
}

// Returns the name of the rule that this edit of the sample breaks, if any.
fn broken_rule(make_edit: fn(edit State)) -> Text? {
  before = sample_state()
  var after = copy before, tx = saved_state.fake_tx("staff:ann", Moment.epoch())
  make_edit(edit after)
  saved_state.run_rules(before, after, edit tx)
  tx.broken_rule.map(rule => "{rule}")
}

test "a content never changes" {
  rule = "a content never changes"
  expect broken_rule(state => state.contents.put("b".repeat(64), Content { size: 2 })) is none
  expect broken_rule(state => state.contents.put(hash, Content { size: 2 })) == rule
  expect broken_rule(state => state.contents.remove(hash)) == rule
}

test "a file never changes" {
  expect broken_rule(state => state.files.put(0, file_at("d"))) == "a file never changes"
  expect broken_rule(state => state.files.remove(0)) == "a file never changes"
}

test "a file's content is stored" {
  expect broken_rule(state => state.files.put(3, file_at("d"))) is none
  file = each(File { ..file_at("d"), size: 2 }, File { ..file_at("d"), sha256: "b".repeat(64) })
  expect broken_rule(state => state.files.put(3, file)) == "a file's content is stored"
}

test "a layer never changes" {
  rule = "a layer never changes"
  expect broken_rule(state => state.layers.put(layer_id(2), Layer { files: [], bytes: 0 })) == rule
  expect broken_rule(state => state.layers.remove(layer_id(2))) == rule
}

test "an upload or a removal alters no other setup" {
  rule = "an upload or a removal alters no other setup"
  math = Upload { version: hash, files: [2] }
  expect broken_rule(state => state.uploads.put("math", math)) is none
  expect broken_rule(state => {
    state.uploads.put("math", math)
    state.published.put("art", with_layers([3]))
  }) == rule
}

test "a setup has downloads until it's removed" {
  rule = "a setup has downloads until it's removed"
  expect broken_rule(state => state.published.remove("art")) == rule
  expect broken_rule(state => {
    state.uploads.remove("art")
    state.published.remove("art")
  }) is none
}

test "a setup's layers are exactly its upload" {
  rule = "a setup's layers are exactly its upload"
  expect broken_rule(state => state.published.put("art", with_layers([3]))) is none
  expect broken_rule(state => state.published.put("math", with_layers([3]))) == rule

  // A file that's missing, extra, wrong or repeated, and a layer that doesn't exist.
  wrong: List<List<Int>> = [[0], [3, 2], [0, 2], [3, 0], [3, 9]]
  for numbers in wrong {
    expect broken_rule(state => state.published.put("art", with_layers(numbers))) == rule
  }

  mislabeled = Published { ..with_layers([3]), version: layer_id(0) }
  expect broken_rule(state => state.published.put("art", mislabeled)) == rule
}

test "no setup exceeds the layer limit" {
  rule = "no setup exceeds the layer limit"
  expect broken_rule(state => state.layer_limit = 2) is none
  expect broken_rule(state => state.layer_limit = 1) == rule
  expect broken_rule(state => {
    state.layers.insert(layer_id(4), Layer { files: [], bytes: 0 })
    state.published.put("art", with_layers([3, 4, 4, 4, 4, 4, 4, 4, 4]))
  }) == rule
}
