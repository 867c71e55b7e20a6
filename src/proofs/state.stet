// The terms and lemmas that claims about the stored data use.
part of state

// Each number that the earlier state had given out still stands for the same file.
pub spec fn State.keeps_files_of(self, earlier: State) -> Bool {
  every id: FileId {
    if earlier.files.row(id) is some(known) { @files.row(id) == known }
  }
}

// A spec function has to have an answer for any input, so it gives this for a file that isn't
// there. Its fields mean nothing, and no code that runs uses it.
pub const no_file = File { path: "none", sha256: "0".repeat(64), size: 0 }

pub spec fn State.has_files(self, ids: [FileId]) -> Bool {
  every id in ids { @files.row(id) is not none }
}

// The files that have these numbers. If `has_files` holds, it never falls back on `no_file`.
pub spec fn State.files_of(self, ids: [FileId]) -> [File] {
  ids.map(id => @files.row(id) else no_file)
}

pub proof fn State.files_ignore_order(self, ids: [FileId], reordered: [FileId]) {
  require is_permutation(ids, reordered)
  claim is_permutation(@files_of(ids), @files_of(reordered))
}

// The layer's id and size are those of its files.
pub spec fn State.is_labeled_right(self, id: Digest, layer: Layer) -> Bool {
  @has_files(layer.files)
    and file_sets.is_name_of(id, @files_of(layer.files))
    and layer.bytes == archive.length_of(@files_of(layer.files))
}

// Every setup but this one has the upload and the downloads that it had before.
pub spec fn State.differs_only_in(self, before: State, name: SetupName) -> Bool {
  every other: SetupName {
    if other != name {
      @uploads.row(other) == before.uploads.row(other)
        and @published.row(other) == before.published.row(other)
    }
  }
}

// How many times unpacking these layers writes a file.
pub spec fn State.copies(self, ids: [Digest], file: FileId) -> Int {
  ids.sum(id => if @layers.row(id) is some(layer) { layer.files.count_of(file) } else { 0 })
}

// The setup's layers are stored, and have each file of its latest upload once, and no other file.
pub spec fn State.has_exact_layers(self, name: SetupName) -> Bool {
  @published.row(name) is some(setup)
    and @uploads.row(name) is some(upload)
    and setup.version == upload.version
    and (every id in setup.layers { @layers.row(id) is not none })
    and every file: FileId { @copies(setup.layers, file) == Int(upload.files.has(file)) }
}

// The setup's layers were made from the files that it has now, and are within this limit.
pub spec fn State.is_up_to_date(self, name: SetupName, limit: LayerLimit) -> Bool {
  @published.row(name) is some(setup)
    and @uploads.row(name)?.version == setup.version
    and setup.layers.size <= limit
}

// Every published setup is within the limit, and has only layers that can be downloaded.
pub spec fn State.has_stored_layers_within_limit(self) -> Bool {
  every name: SetupName {
    if @published.row(name) is some(setup) {
      setup.layers.size <= @layer_limit and every id in setup.layers { @layers.row(id) is not none }
    }
  }
}

pub proof fn new_state_has_stored_layers_within_limit() {
  claim State {}.has_stored_layers_within_limit()
}

// The files that unpacking these layers writes, with any repeats.
pub spec fn State.unpacked(self, ids: [Digest]) -> [FileId] {
  ids.flat_map(id => @layers.row(id)?.files else [])
}
