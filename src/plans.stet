// New downloads for some setups. A plan is made from one state of the store and saved in a later
// one, so it carries all that its claims are about.
import ./digest { Digest }
import ./state { FileId, Layer, LayerLimit, Published, SetupName, Upload }

// A setup's new layers, and the upload that they were made from. That's frozen so that it isn't
// copied when the plan leaves the thread that made it.
pub data PlannedSetup { upload: Frozen<Upload>, layers: List<Digest> }

// `layers` has each layer that the setups use, new or not.
pub type Plan {
  pub readonly limit: LayerLimit,
  pub readonly layers: Map<Digest, Layer>,
  pub readonly setups: Map<SetupName, PlannedSetup>,
}
  claim every _, setup in @setups { setup.is_right(@layers, @limit) }

pub fn Plan.new(
  limit: LayerLimit,
  take layers: Map<Digest, Layer>,
  take setups: Map<SetupName, PlannedSetup>,
) -> Plan {
  proved require every _, setup in setups { setup.is_right(layers, limit) }

  Plan { limit, layers, setups }
}

// How many times unpacking the layers with these ids writes a file.
pub spec fn copies(layers: Map<Digest, Layer>, ids: [Digest], file: FileId) -> Int {
  ids.sum(id => if layers.get(id) is some(layer) { layer.files.count_of(file) } else { 0 })
}

// These layers have each of the files once, and no other file.
pub spec fn add_up_to(layers: Map<Digest, Layer>, ids: [Digest], files: [FileId]) -> Bool {
  (every id in ids { layers.has(id) })
    and every file: FileId { copies(layers, ids, file) == Int(files.has(file)) }
}

pub spec fn PlannedSetup.is_right(self, layers: Map<Digest, Layer>, limit: LayerLimit) -> Bool {
  @layers.size <= limit and add_up_to(layers, @layers, @upload.files)
}

pub proof fn order_is_ignored(
  layers: Map<Digest, Layer>,
  ids: [Digest],
  reordered: [Digest],
  files: [FileId],
) {
  require add_up_to(layers, ids, files), is_permutation(reordered, ids)
  claim add_up_to(layers, reordered, files)
}

// The row that saving the plan gives a setup.
pub fn Plan.published(self, name: SetupName) -> Published? {
  setup = try @setups.get(name)
  Published { version: setup.upload.version, layers: setup.layers }
}
