// Works out the layers for some setups.
import bitset { BitSet }
import error
import ./archive
import ./digest { Digest }
import ./file_sets { File, Listing }
import ./grouping { Group }
import ./merging
import ./plans { Plan, PlannedSetup }
import ./state { no_file, FileId, Layer, LayerLimit, SetupName, State, Upload }

// Returns layers for the latest uploads of the named setups. With `regroup`, a layer that only
// named setups have now isn't reused. One that any other setup has still is, wherever it fits, so a
// named setup may keep it.
pub fn plan(state: State, names: [SetupName], limit: LayerLimit, regroup: Bool) -> Plan {
  claim succeeds == every name in names { state.uploads.row(name) is not none }
  claim if succeeds { result.limit == limit }

  // It plans for each setup that was named, and for no other.
  claim if succeeds {
    every name: SetupName { result.setups.has(name) == names.has(name) }
  }

  claim if succeeds {
    every name, setup in result.setups { state.uploads.row(name) == setup.upload.value }
  }

  claim if succeeds {
    every id, layer in result.layers { state.is_labeled_right(id, layer) }
  }

  uploads = latest_uploads(state, names)
  (published, own_layers) = layers_in_use(state, names, regroup)
  needs = List.filled_by(names.size, i => grouping.Setup {
    files: uploads[i].files,
    layers: own_layers[i],
  })

  catalog = Catalog.of(state, needs)
  groups = grouping.group_files(needs, published, id => catalog.entry(id).bytes)
  merged = merging.merge_to_limit(groups, names.size, limit)
  (layers, stacks) = catalog.layers_for(proof_only(state), merged, names.size)
  prove every i, ids in stacks {
    ids.size <= limit and plans.add_up_to(layers, ids, uploads[i].files)
  }

  var setups = Map<SetupName, PlannedSetup>()
  for i, name in names {
    ids = stacks[i].sorted()
    proof plans.order_is_ignored(layers, stacks[i], ids, uploads[i].files)
    setups[name] = PlannedSetup { upload: uploads[i], layers: ids }
  }

  Plan(limit, layers, setups)
}

fn latest_uploads(state: State, names: [SetupName]) -> List<Frozen<Upload>> {
  claim succeeds == every name in names { state.uploads.row(name) is not none }
  claim if succeeds {
    result.size == names.size
      and every i, name in names { state.uploads.row(name) == result[i].value }
  }

  var uploads = List<Frozen<Upload>>()
  for name in names {
    upload = state.uploads.get(name)
      else fail error.with_field(error.not_found("no setup has this name"), name)

    uploads.push(Frozen.of(upload))
  }

  uploads
}

// Returns the published layers that may be reused, and which of them each named setup has now.
fn layers_in_use(
  state: State,
  names: [SetupName],
  regroup: Bool,
) -> (List<Layer>, List<List<Size>>) {
  var current = Map.of(state.published.all().to_list(), ((name, setup)) => (name, setup.layers))
  named = Set.of(names)
  if regroup { current.retain((name, _) => not named.has(name)) }

  // Only layers that some setup has now are reused, since technicians may have dropped the others.
  var in_use = Map<Digest, Size>(), published = List<Layer>()
  for _, ids in current {
    for id in ids {
      if in_use.has(id) { continue }
      in_use[id] = published.size
      published.push(state.layer(id))
    }
  }

  (published, names.map(name => (current.get(name) else []).map(id => in_use[id])))
}

// Makes each group a layer. Returns those by their ids, and the ids of each setup's.
fn Catalog.layers_for(
  self,
  state: ProofOnly<State>,
  groups: [Group],
  setup_count: Size,
) -> (Map<Digest, Layer>, List<List<Digest>>) {
  proved require @is_from(state)
  claim every id, layer in result.0 { state.is_labeled_right(id, layer) }
  claim result.1.size == setup_count
  claim every setup, ids in result.1 { are_layers_for(result.0, ids, groups, setup) }

  var layers = Map<Digest, Layer>(), stacks = List.filled_by(setup_count, _ => List<Digest>())
  for done, group in groups {
    invariant every id, layer in layers { state.is_labeled_right(id, layer) }
    invariant stacks.size == setup_count
    invariant every setup, ids in stacks { are_layers_for(layers, ids, groups[..done], setup) }

    (id, layer) = @layer_of(state, group.files)
    spec (earlier_layers, earlier_stacks) = (layers, stacks)
    add_layer(edit layers, id, layer)
    add_to_stacks(edit stacks, id, group.setups)
    prove every setup, ids in stacks { are_layers_for(layers, ids, groups[..done + 1], setup) } by {
      prove every file: FileId {
        plans.copies(layers, earlier_stacks[setup], file)
          == plans.copies(earlier_layers, earlier_stacks[setup], file)
      }
    }
  }

  (layers, stacks)
}

// The layers with these ids are as many as the setup's groups, and have the same files.
spec fn are_layers_for(
  layers: Map<Digest, Layer>,
  ids: [Digest],
  groups: [Group],
  setup: Size,
) -> Bool {
  ids.size == groups.count(group => group.setups.has(setup))
    and (every id in ids { layers.has(id) })
    and every file: FileId {
      plans.copies(layers, ids, file) == grouping.copies(groups, setup, file)
    }
}

// Two groups can end up with the same files, and are then one layer.
fn add_layer(edit layers: Map<Digest, Layer>, id: Digest, take layer: Layer) {
  claim layers.get(id) == layer
  claim every other: Digest {
    if other != id or (old layers).has(id) { layers.get(other) == (old layers).get(other) }
  }

  if layers.get(id) is some(earlier) and earlier != layer {
    panic("different files have different hashes")
  }

  layers[id] = layer
}

fn add_to_stacks(edit stacks: List<List<Digest>>, id: Digest, setups: BitSet) {
  claim stacks.size == (old stacks).size
  claim every setup, ids in stacks {
    ids == if setups.has(setup) { (old stacks)[setup] + [id] } else { (old stacks)[setup] }
  }

  listed = setups.list()
  for done, setup in listed {
    invariant every other, ids in stacks {
      ids
        == if listed[..done].has(other) { (old stacks)[other] + [id] } else { (old stacks)[other] }
    }

    stacks[setup].push(id)
  }
}

// The files that a plan is about, each read from the store once. `entries` is in the order of their
// paths.
type Catalog { entries: List<Entry>, positions: Map<FileId, Size> }
data Entry { id: FileId, file: File, bytes: Size }

spec fn Entry.is_from(self, state: State) -> Bool {
  state.files.row(@id) == @file and @bytes == archive.size_of(@file)
}

spec fn Catalog.is_from(self, state: State) -> Bool {
  (every entry in @entries { entry.is_from(state) })
    and (every id, position in @positions {
      position < @entries.size and @entries[position].id == id
    })
    and every j in 0..@entries.size {
      every i in 0..j { @entries[i].file.path <= @entries[j].file.path }
    }
}

fn Catalog.of(state: State, needs: [grouping.Setup]) -> Catalog {
  claim result.is_from(state)

  var ids = Set<FileId>()
  for setup in needs { ids.extend(setup.files) }

  var entries = List<Entry>()
  for id in ids {
    file = state.file(id)
    entries.push(Entry { id, bytes: archive.entry_size(file), file })
  }

  entries.sort_by(entry => entry.file.path[..])
  var positions = Map<FileId, Size>()
  for position, entry in entries { positions[entry.id] = position }
  Catalog { entries, positions }
}

fn Catalog.position(self, id: FileId) -> Size {
  @positions.get(id) else panic("the catalog has each file that's needed")
}

fn Catalog.entry(self, id: FileId) -> read Entry { @entries[@position(id)] }

// Returns the layer of these files, and its id.
fn Catalog.layer_of(self, state: ProofOnly<State>, files: [FileId]) -> (Digest, Layer) {
  require files.size <= file_sets.max_listed_files
  proved require @is_from(state)
  claim result.1.files == files and state.is_labeled_right(result.0, result.1)

  var positions = files.map(id => @position(id))
  spec unsorted = positions
  positions.sort()
  var listing = Listing.new(), bytes = archive.end_marker.size
  for done, position in positions {
    invariant listing.files == @files_at(positions[..done])
    invariant bytes == archive.length_of(listing.files)

    listing.add(@entries[position].file)
    bytes += @entries[position].bytes
  }

  prove @files_at(unsorted) == state.files_of(files)
  prove is_permutation(listing.files, state.files_of(files))

  id = listing.digest()
  proof file_sets.name_ignores_order(id, listing.files, state.files_of(files))
  (id, Layer { files, bytes })
}

spec fn Catalog.file_at(self, position: Size) -> File { @entries.get(position)?.file else no_file }

spec fn Catalog.files_at(self, positions: [Size]) -> [File] {
  positions.map(position => @file_at(position))
}
