// Groups files by which setups need them. Setups and published layers are known here by their
// positions in lists.
part proofs/grouping

import bitset { BitSet }
import ./state { FileId, Layer }

// Files that are downloaded together by each of `setups`. A group that's already a published layer
// costs nothing to keep, and technicians may hold it.
pub data Group { files: List<FileId>, bytes: Size, setups: BitSet, is_published: Bool = false }

// A setup's files, and the published layers that it has now.
pub data Setup { files: [FileId], layers: List<Size> = [] }

// How many times a setup gets a file, if it downloads each of its groups.
pub spec fn copies(groups: [Group], setup: Size, file: FileId) -> Int {
  groups.sum(group => if group.setups.has(setup) { group.files.count_of(file) } else { 0 })
}

// Returns groups that give each setup each of its files once. They reuse the published layers that
// fit, and no other file is in two of them, but a setup may need too many.
pub fn group_files(
  setups: [Setup],
  published: [Layer],
  bytes_of: fn(FileId) -> Size,
) -> List<Group> {
  claim every setup in 0..setups.size {
    every file: FileId {
      copies(result, setup, file) == Int(setups[setup].files.has(file))
    }
  }

  var largest_first = List.filled_by<Size>(published.size, layer => layer)
  largest_first.sort_by(layer => -published[layer].bytes)

  var reusers = List.filled_by(published.size, _ => BitSet.new()), uses = Map<FileId, Use>()
  for position, setup in setups {
    invariant reusers.size == published.size
    invariant every other: Size {
      every file: FileId {
        reused(published, reusers, published.size, other, file) + Int(is_new_to(uses, other, file))
          == Int(other < position and setups[other].files.has(file))
      }
    }

    // Its own layers come first, so that a setup whose files haven't changed keeps them all.
    var left = BitSet.of(setup.files)
    reuse(published, setup.layers, position, edit reusers, edit left)
    reuse(published, largest_first, position, edit reusers, edit left)
    note_new_files(left, position, edit uses)
  }

  note_layers(published, edit uses)
  reused_groups(published, reusers, bytes_of) + group_by_use(uses, bytes_of)
}

// Gives the setup each of the candidates in turn whose files are all still in `left`.
fn reuse(
  published: [Layer],
  candidates: [Size],
  setup: Size,
  edit reusers: List<BitSet>,
  edit left: BitSet,
) {
  proved require reusers.size == published.size
  claim reusers.size == published.size
  claim every other: Size {
    every file: FileId {
      reused(published, reusers, published.size, other, file)
        == reused(published, old reusers, published.size, other, file)
          + if other == setup { Int((old left).has(file)) - Int(left.has(file)) } else { 0 }
    }
  }

  for layer in candidates {
    if not reusers[layer].has(setup) and take_out(published[layer].files, edit left) {
      spec before = reusers
      reusers[layer].add(setup)
      prove every other: Size {
        every file: FileId {
          reused(published, reusers, published.size, other, file)
            == reused(published, before, published.size, other, file)
              + if other == setup { published[layer].files.count_of(file) } else { 0 }
        }
      } by {
        one_more_reuser(published, before, reusers, published.size, layer, other, file)
      }
    }
  }
}

// Removes a layer's files from `left`, if it has them all.
fn take_out(layer: [FileId], edit left: BitSet) -> Bool {
  claim every file: FileId {
    Int((old left).has(file)) == Int(left.has(file)) + if result { layer.count_of(file) } else { 0 }
  }

  // The newest files are the likeliest to be missing.
  for _, file in reverse layer {
    if not left.has(file) { return false }
  }

  for done, file in layer {
    invariant every other: FileId {
      Int((old left).has(other)) == Int(left.has(other)) + layer[..done].count_of(other)
    }

    if not left.remove(file) { panic("a published layer has no file twice") }
  }

  true
}

fn reused_groups(
  published: [Layer],
  reusers: [BitSet],
  bytes_of: fn(FileId) -> Size,
) -> List<Group> {
  proved require reusers.size == published.size
  claim every setup: Size {
    every file: FileId {
      copies(result, setup, file) == reused(published, reusers, published.size, setup, file)
    }
  }

  var groups = List<Group>()
  for layer, Layer { files, .. } in published {
    invariant every setup: Size {
      every file: FileId {
        copies(groups, setup, file) == reused(published, reusers, layer, setup, file)
      }
    }

    if not reusers[layer].is_empty() {
      bytes = files.sum(file => bytes_of(file))
      groups.push(Group { files, bytes, setups: reusers[layer], is_published: true })
    }
  }

  groups
}

// Which setups need a new layer for a file, and which published layers have it. Telling files apart
// by those layers too keeps what has just changed away from what hasn't, and what other setups have
// away from what they don't, so that later publications find more to reuse.
data Use { setups: BitSet = BitSet.new(), layers: List<Size> = [] }

fn note_new_files(files: BitSet, setup: Size, edit uses: Map<FileId, Use>) {
  claim every other: Size {
    every file: FileId {
      is_new_to(uses, other, file)
        == (is_new_to(old uses, other, file) or (other == setup and files.has(file)))
    }
  }

  listed = files.list()
  for done, new_file in listed {
    invariant every other: Size {
      every file: FileId {
        is_new_to(uses, other, file)
          == (is_new_to(old uses, other, file) or (other == setup and listed[..done].has(file)))
      }
    }

    uses.get_or_insert_by(new_file, () => Use {}).setups.add(setup)
  }
}

fn note_layers(published: [Layer], edit uses: Map<FileId, Use>) {
  claim every setup: Size {
    every file: FileId {
      is_new_to(uses, setup, file) == is_new_to(old uses, setup, file)
    }
  }

  for layer, Layer { files, .. } in published {
    for file in files {
      if edit uses.get(file) is some(found) { found.layers.push(layer) }
    }
  }
}

fn group_by_use(uses: Map<FileId, Use>, bytes_of: fn(FileId) -> Size) -> List<Group> {
  claim every setup: Size {
    every file: FileId {
      copies(result, setup, file) == Int(is_new_to(uses, setup, file))
    }
  }

  // `BitSet.key` is shorter than `list`, but a proof can't tell that equal keys are equal sets.
  var groups = List<Group>(), positions = Map<(List<Size>, List<Size>), Size>()
  for file, Use { setups, layers } in uses {
    invariant every key, position in positions {
      position < groups.size
        and every setup: Size { groups[position].setups.has(setup) == key.0.has(setup) }
    }

    invariant every setup: Size {
      every other: FileId {
        copies(groups, setup, other) == Int(is_new_to(uses, setup, other) and not _rest.has(other))
      }
    }

    position = positions.get_or_insert((setups.list(), copy layers), groups.size)
    if position == groups.size { groups.push(Group { files: [], bytes: 0, setups }) }
    groups[position].files.push(file)
    groups[position].bytes += bytes_of(file)
  }

  groups
}
