// Works out the layers for some setups. Nothing here is trusted: `State.rules` checks a plan as
// it's saved.
import error
import ./archive
import ./digest { Digest }
import ./file_sets { File, Listing }
import ./grouping
import ./merging
import ./state { FileId, Layer, LayerLimit, Plan, Published, SetupName, State }

// Returns layers for the latest uploads of the named setups. With `regroup`, it ignores the layers
// that they have now.
pub fn plan(state: State, names: [SetupName], limit: LayerLimit, regroup: Bool) -> Plan {
  // It plans for each setup that was named, and for no other.
  claim if succeeds {
    every name: SetupName { result.setups.has(name) == names.has(name) }
  }

  var current = Map.of(state.published.all().to_list(), ((name, setup)) => (name, setup.layers))
  if regroup { current.retain((name, _) => not names.has(name)) }

  // Only layers that some setup has now are reused, since technicians may have dropped the others.
  var in_use = Map<Digest, Size>(), published = List<Layer>()
  for _, ids in current {
    for id in ids {
      if in_use.has(id) { continue }
      in_use[id] = published.size
      published.push(state.layer(id))
    }
  }

  var versions = List<Digest>(), needs = List<grouping.Setup>()
  for name in names {
    upload = state.uploads.get(name)
      else fail error.with_field(error.not_found("no setup has this name"), name)

    own_layers = (current.get(name) else []).map(id => in_use[id])
    versions.push(upload.version)
    needs.push(grouping.Setup { files: upload.files, layers: own_layers })
  }

  catalog = Catalog.of(state, needs)
  groups = grouping.group_files(needs, published, id => catalog.entry(id).bytes)

  var layers = Map<Digest, Layer>(), stacks = List.filled_by(names.size, _ => List<Digest>())
  for group in merging.merge_to_limit(groups, names.size, limit) {
    id = catalog.digest_of(group.files)
    for setup in group.setups.iter() { stacks[setup].push(id) }
    layers[id] = Layer { files: group.files, bytes: group.bytes + archive.end_marker.size }
  }

  var setups = Map<SetupName, Published>()
  for i, name in names {
    setups[name] = Published { version: versions[i], layers: stacks[i].sorted() }
  }

  Plan { limit, layers, setups }
}

// The files that a plan is about, each read from the store once. `entries` is in the order of their
// paths.
type Catalog { entries: List<Entry>, positions: Map<FileId, Size> }
data Entry { id: FileId, file: File, bytes: Size }

fn Catalog.of(state: State, needs: [grouping.Setup]) -> Catalog {
  var ids = Set<FileId>()
  for setup in needs { ids.extend(setup.files) }

  var entries = ids.map(id => {
    file = state.file(id)
    Entry { id, bytes: archive.entry_size(file), file }
  })

  entries.sort_by(entry => entry.file.path[..])
  var positions = Map<FileId, Size>()
  for position, entry in entries { positions[entry.id] = position }
  Catalog { entries, positions }
}

fn Catalog.position(self, id: FileId) -> Size {
  @positions.get(id) else panic("the catalog has each file that's needed")
}

fn Catalog.entry(self, id: FileId) -> read Entry { @entries[@position(id)] }

fn Catalog.digest_of(self, files: [FileId]) -> Digest {
  var listing = Listing.new()
  for position in files.map(id => @position(id)).sorted() { listing.add(@entries[position].file) }
  listing.digest()
}
