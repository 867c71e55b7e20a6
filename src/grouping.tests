// Returns each group's files and setups, and whether it's published. A file's number is its size.
fn groups_of(setups: [Setup], published: [List<FileId>]) -> List<(List<FileId>, List<Size>, Bool)> {
  groups =
    group_files(setups, published.map(files => Layer { files, bytes: files.sum() }), file => file)
  expect groups.all(group => group.bytes == group.files.sum())
  groups.map(group => (group.files, group.setups.list(), group.is_published))
}

test "files that the same setups need are one group" {
  needs: List<List<FileId>> = [[1, 2, 3], [1, 2, 4], [], [1, 2, 4, 5]]
  expect groups_of(needs.map(files => Setup { files }), [])
    == [([1, 2], [0, 1, 3], false), ([3], [0], false), ([4], [1, 3], false), ([5], [3], false)]
}

test "the largest published layers that fit are reused, and never two that overlap" {
  expect groups_of([Setup { files: [1, 2, 3, 4] }], [[1, 2], [2, 3], [4, 5]])
    == [([2, 3], [0], true), ([1], [0], false), ([4], [0], false)]
}

test "a setup keeps its own layers, even if a larger one fits" {
  expect groups_of([Setup { files: [1, 2], layers: [0, 1] }], [[1], [2], [1, 2]])
    == [([1], [0], true), ([2], [0], true)]
}

test "a changed file is kept apart from the rest of its old layer" {
  expect groups_of([Setup { files: [1, 2, 4], layers: [0] }], [[1, 2, 3]])
    == [([1, 2], [0], false), ([4], [0], false)]
}
