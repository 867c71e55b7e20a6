fn file_at(path: Str) -> File { File { path, sha256: "a".repeat(64), size: 1 } }

test "a file keeps its number, and a new one gets the next" {
  var state = State {}
  for id, path in ["a", "b", "c"] { expect number_file(edit state, file_at(path)) == id }
  expect number_file(edit state, file_at("b")) == 1 and number_file(edit state, file_at("d")) == 3
}
