// The terms and lemmas that grouping's own proofs use.
part of grouping

// How many times a setup gets a file from those of the first `count` layers that it reuses.
spec fn reused(
  published: [Layer],
  reusers: [BitSet],
  count: Int,
  setup: Size,
  file: FileId,
) -> Int {
  decreases count
  claim result >= 0

  if count <= 0 or count > published.size or count > reusers.size { return 0 }
  last = if reusers[count - 1].has(setup) { published[count - 1].files.count_of(file) } else { 0 }
  reused(published, reusers, count - 1, setup, file) + last
}

// What changes when a setup takes up or drops one layer.
proof fn one_more_reuser(
  published: [Layer],
  before: [BitSet],
  after: [BitSet],
  count: Int,
  layer: Size,
  setup: Size,
  file: FileId,
) {
  require before.size == published.size, after.size == published.size, layer < published.size
  require 0 <= count <= published.size
  require every i in 0..published.size { i == layer or after[i].has(setup) == before[i].has(setup) }
  claim reused(published, after, count, setup, file)
    == reused(published, before, count, setup, file)
      + if layer >= count or after[layer].has(setup) == before[layer].has(setup) {
        0
      } else if after[layer].has(setup) {
        published[layer].files.count_of(file)
      } else {
        -published[layer].files.count_of(file)
      }
}

// The setup needs a new layer for this file.
spec fn is_new_to(uses: Map<FileId, Use>, setup: Size, file: FileId) -> Bool {
  uses.get(file) is some(found) and found.setups.has(setup)
}
