test "a stored layer stands in for a planned one only if they're the same" {
  id: Digest = "1".repeat(64)
  stored = Layer { files: [1], bytes: 0 }
  var state = State {}
  state.layers.insert(id, stored)
  expect add_layers(edit state, Map.of_pairs([(id, stored)])) succeeds

  other = each(Layer { files: [2], bytes: 0 }, Layer { files: [1], bytes: 512 })
  expect add_layers(edit state, Map.of_pairs([(id, other)])) fails error.Error { status: 500, .. }
}
