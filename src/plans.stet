// New downloads for some setups. A plan is made from one state of the store and saved in a later
// one, so it carries all that its claims are about.
import error
import ./digest { Digest }
import ./state { FileId, Layer, LayerLimit, Published, SetupName, State, Upload }

// A setup's new layers, and the upload that they were made from. That's frozen so that it isn't
// copied when the plan leaves the thread that made it.
pub data PlannedSetup { upload: Frozen<Upload>, layers: List<Digest> }

// `layers` has each layer that the setups use, new or not.
pub type Plan {
  pub readonly limit: LayerLimit,
  pub readonly layers: Map<Digest, Layer>,
  pub readonly setups: Map<SetupName, PlannedSetup>,
}
  claim every _, setup in @setups { setup.is_right(@layers, @limit) }

pub fn Plan.new(
  limit: LayerLimit,
  take layers: Map<Digest, Layer>,
  take setups: Map<SetupName, PlannedSetup>,
) -> Plan {
  proved require every _, setup in setups { setup.is_right(layers, limit) }

  Plan { limit, layers, setups }
}

// How many times unpacking the layers with these ids writes a file.
pub spec fn copies(layers: Map<Digest, Layer>, ids: [Digest], file: FileId) -> Int {
  ids.sum(id => if layers.get(id) is some(layer) { layer.files.count_of(file) } else { 0 })
}

// These layers have each of the files once, and no other file.
pub spec fn add_up_to(layers: Map<Digest, Layer>, ids: [Digest], files: [FileId]) -> Bool {
  (every id in ids { layers.has(id) })
    and every file: FileId { copies(layers, ids, file) == Int(files.has(file)) }
}

pub spec fn PlannedSetup.is_right(self, layers: Map<Digest, Layer>, limit: LayerLimit) -> Bool {
  @layers.size <= limit and add_up_to(layers, @layers, @upload.files)
}

pub proof fn order_is_ignored(
  layers: Map<Digest, Layer>,
  ids: [Digest],
  reordered: [Digest],
  files: [FileId],
) {
  require add_up_to(layers, ids, files), is_permutation(reordered, ids)
  claim add_up_to(layers, reordered, files)
}

// The row that saving the plan gives a setup.
pub fn Plan.published(self, name: SetupName) -> Published? {
  setup = try @setups.get(name)
  Published { version: setup.upload.version, layers: setup.layers }
}

pub fn Plan.save(self, edit state: State, names: [SetupName]) {
  // The named setups get the plan's layers, and every other setup keeps the ones that it had.
  claim every name: SetupName {
    state.published.row(name)
      == if succeeds and names.has(name) {
        @published(name)
      } else {
        (old state.published).row(name)
      }
  }

  claim if succeeds {
    state.layer_limit == @limit and every name in names { @setups.has(name) }
  }

  // The plan's layers are stored as they were planned, and no other is added.
  claim if succeeds {
    every id: Digest {
      state.layers.row(id) == (@layers.get(id) else (old state.layers).row(id))
    }
  }

  // No published layer is replaced.
  claim every id: Digest {
    if (old state.layers).row(id) is some(layer) { state.layers.row(id) == layer }
  }

  add_layers(edit state, @layers)
  for name in names {
    state.published.put(name, @published(name) else panic("a plan has each setup that's named"))
  }

  state.layer_limit = @limit
}

// A layer's id is a hash of its files, so one that's stored under the same id should be the same.
fn add_layers(edit state: State, layers: Map<Digest, Layer>) {
  claim identical(state, State { ..old state, layers: state.layers })
  claim if succeeds {
    every id: Digest {
      state.layers.row(id) == (layers.get(id) else (old state.layers).row(id))
    }
  }

  // No published layer is replaced.
  claim every id: Digest {
    if (old state.layers).row(id) is some(layer) { state.layers.row(id) == layer }
  }

  for id, layer in layers {
    match state.layers.read(id, stored => stored == layer) {
      none => state.layers.insert(id, layer)
      some(true) => {}
      some(false) => fail error.other("two different layers have the id {id}")
    }
  }
}
