// Groups files by which setups need them. Setups and published layers are known here by their
// positions in lists.
import bitset { BitSet }
import ./state { FileId, Layer }

// Files that are downloaded together by each of `setups`. A group that's already a published layer
// costs nothing to keep, and technicians may hold it.
pub data Group { files: List<FileId>, bytes: Size, setups: BitSet, is_published: Bool = false }

// A setup's files, and the published layers that it has now.
pub data Setup { files: List<FileId>, layers: List<Size> = [] }

// Returns groups that give each setup each of its files once. They reuse the published layers that
// fit, and no other file is in two of them, but a setup may need too many.
pub fn group_files(
  setups: [Setup],
  published: [Layer],
  bytes_of: fn(FileId) -> Size,
) -> List<Group> {
  var largest_first = List.filled_by<Size>(published.size, layer => layer)
  largest_first.sort_by(layer => -published[layer].bytes)

  var reusers = List.filled_by(published.size, _ => BitSet.new()), uses = Map<FileId, Use>()
  for position, setup in setups {
    // Its own layers come first, so that a setup whose files haven't changed keeps them all.
    var left = BitSet.of(setup.files)
    for candidates in [setup.layers[..], largest_first[..]] {
      for layer in candidates {
        if take_out(published[layer].files, edit left) { reusers[layer].add(position) }
      }
    }

    for file in left.iter() {
      uses.get_or_insert_by(file, () => Use {}).setups.add(position)
    }
  }

  var groups = List<Group>()
  for layer, Layer { files, .. } in published {
    for file in files {
      if edit uses.get(file) is some(found) { found.layers.push(layer) }
    }

    if not reusers[layer].is_empty() {
      bytes = files.sum(file => bytes_of(file))
      groups.push(Group { files, bytes, setups: reusers[layer], is_published: true })
    }
  }

  groups + group_by_use(uses, bytes_of)
}

// Removes a layer's files from `left`, if it has them all.
fn take_out(layer: [FileId], edit left: BitSet) -> Bool {
  // The newest files are the likeliest to be missing.
  for _, file in reverse layer {
    if not left.has(file) { return false }
  }

  for file in layer { left.remove(file) }
  true
}

// Which setups need a new layer for a file, and which published layers have it. Telling files apart
// by those layers too keeps what has just changed away from what hasn't, and what other setups have
// away from what they don't, so that later publications find more to reuse.
data Use { setups: BitSet = BitSet.new(), layers: List<Size> = [] }

fn group_by_use(uses: Map<FileId, Use>, bytes_of: fn(FileId) -> Size) -> List<Group> {
  var groups = List<Group>(), positions = Map<(List<u64>, List<Size>), Size>()
  for file, Use { setups, layers } in uses {
    position = positions.get_or_insert((setups.key(), layers), groups.size)
    if position == groups.size { groups.push(Group { files: [], bytes: 0, setups }) }
    groups[position].files.push(file)
    groups[position].bytes += bytes_of(file)
  }

  groups
}
