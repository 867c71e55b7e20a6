import ./state { Layer }

// In these tests a file's number is also its size.
fn merge(setups: [List<FileId>], limit: LayerLimit, published: [List<FileId>]) -> List<Group> {
  layers = published.map(files => Layer { files, bytes: files.sum() })
  groups = grouping.group_files(setups.map(files => grouping.Setup { files }), layers, file => file)
  merge_to_limit(groups, setups.size, limit)
}

fn layers_for(
  setups: [List<FileId>],
  limit: LayerLimit,
  published: [List<FileId>] = [],
) -> List<List<List<FileId>>> {
  merged = merge(setups, limit, published)
  List.filled_by(setups.size, setup => {
    merged.filter(group => group.setups.has(setup)).map(group => group.files).sorted()
  })
}

test "groups that fit in the limit aren't combined" {
  expect layers_for([[1, 100], [2, 100]], 2) == [[[1], [100]], [[2], [100]]]
}

test "with a limit of one, each setup is one layer, which identical setups share" {
  setups: List<List<FileId>> = [[1, 100], [2, 100], [1, 100]]
  expect layers_for(setups, 1) == [[[1, 100]], [[2, 100]], [[1, 100]]]
  expect merge(setups, 1, []).size == 2
}

test "the small shared group is duplicated, and the large one stays shared" {
  expect layers_for([[1, 5, 100], [5], [100]], 2) == [[[1, 5], [100]], [[5]], [[100]]]
}

test "a small base is duplicated to keep large groups shared" {
  // 10 is in every setup, and 100 and 200 are two models' drivers.
  setups: List<List<FileId>> = [[1, 10, 100], [2, 10, 100], [3, 10, 200], [4, 10, 200]]
  expect layers_for(setups, 2)
    == [[[1], [10, 100]], [[2], [10, 100]], [[3], [10, 200]], [[4], [10, 200]]]
}

test "new files are combined before a published layer is replaced" {
  expect layers_for([[1, 50, 60]], 2, [[1], [50, 99]]) == [[[1], [50, 60]]]
}

test "a setup that's within the limit keeps its published layers" {
  expect layers_for([[1, 2, 100], [1, 2]], 2, [[1], [2], [100]]) == [[[1, 2], [100]], [[1], [2]]]
}

type SmallLimit = Int where 1 <= it <= 5
type SmallFile = Int where 0 <= it < 24

fn as_file_set(drawn: [SmallFile]) -> List<FileId> {
  List.filled_by<FileId>(24, file => file).filter(file => drawn.has(file))
}

test "each setup gets exactly its files, within the limit" (
  drawn: List<List<SmallFile>>,
  drawn_layers: List<List<SmallFile>>,
  limit: SmallLimit,
) {
  setups = drawn.map(files => as_file_set(files))
  published = drawn_layers.map(files => as_file_set(files)).filter(files => not files.is_empty())
  for setup, layers in layers_for(setups, limit, published) {
    expect layers.size <= limit and layers.all(layer => not layer.is_empty())
    expect layers.flat_map(layer => layer).sorted() == setups[setup]
  }
}

test "setups with more groups than a step looks at still get within the limit" {
  // Each of the 255 files is needed by a different combination of the setups.
  all_files = List.filled_by<FileId>(256, file => file)
  setups = List.filled_by(8, setup => all_files.filter(file => ((file >> setup) & 1) == 1))
  limit = each(1, 4, 40)
  for setup, layers in layers_for(setups, limit) {
    expect layers.size <= limit and layers.flat_map(layer => layer).sorted() == setups[setup]
  }
}
