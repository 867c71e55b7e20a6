// The stored data, and the rules that it follows.
import server/saved_state { Tx }
import server/store
import ./archive
import ./digest { Digest }
import ./file_sets { ContentSize, File }

// The bytes themselves are in a file, which is saved before this row is (contents.stet).
pub data Content { size: ContentSize }

// Setups have most of their files in common, so each path with its hash and mark is stored once,
// and is known elsewhere by a number. Clients never see the numbers.
pub type FileId = Size

pub data FileIndexes { pub identity: store.Index<(Text, Text, Bool)> }

FileIndexes is store.Indexes<FileId, File> {
  fn add_keys(edit self, _id: FileId, file: File) {
    @identity.add_unique((file.path, file.sha256, file.executable))
  }
}

pub type SetupName = Text where is_setup_name(it), "must be up to 100 letters, digits, ., _ and -"

fn is_setup_name(name: Str) -> Bool {
  1 <= name.size <= 100
    and name[0] != '.'
    and name.bytes.all(byte => byte.is_letter() or byte.is_digit() or byte is '.' | '_' | '-')
}

// The latest set of files that staff sent for a setup. `version` is the digest of their listing,
// and `files` is in increasing order.
pub data Upload { version: Digest, files: List<FileId> }

// One download, whose key is the digest of its files' listing. `files` is in increasing order, and
// `bytes` is the size of the archive.
pub data Layer { files: List<FileId>, bytes: Size }

// What technicians download for a setup, and the version of the upload that it was made from.
pub data Published { version: Digest, layers: List<Digest> }

pub type LayerLimit = Int where 1 <= it <= 100

pub type State {
  pub contents: store.Table<Digest, Content> = store.Table(),
  pub files: store.Table<FileId, File, store.InMemory, FileIndexes> = store.Table(),
  pub uploads: store.Table<SetupName, Upload> = store.Table(),
  pub layers: store.Table<Digest, Layer> = store.Table(),
  pub published: store.Table<SetupName, Published> = store.Table(),
  pub layer_limit: LayerLimit = 8,
}

pub State is store.Tables

pub const database = saved_state.Database<State>.new()

// Each number that the earlier state had given out still stands for the same file.
pub spec fn State.keeps_files_of(self, earlier: State) -> Bool {
  every id: FileId {
    if earlier.files.row(id) is some(known) { @files.row(id) == known }
  }
}

pub const no_file = File { path: "none", sha256: "0".repeat(64), size: 0 }

pub spec fn State.has_files(self, ids: [FileId]) -> Bool {
  every id in ids { @files.row(id) is not none }
}

// The files that have these numbers. It's only used together with `has_files`.
pub spec fn State.files_of(self, ids: [FileId]) -> [File] {
  ids.map(id => @files.row(id) else no_file)
}

pub proof fn State.files_ignore_order(self, ids: [FileId], reordered: [FileId]) {
  require is_permutation(ids, reordered)
  claim is_permutation(@files_of(ids), @files_of(reordered))
}

// The layer's id and size are those of its files.
pub spec fn State.is_labeled_right(self, id: Digest, layer: Layer) -> Bool {
  @has_files(layer.files)
    and file_sets.is_name_of(id, @files_of(layer.files))
    and layer.bytes == archive.length_of(@files_of(layer.files))
}

pub fn State.content(self, sha256: Digest) -> Content {
  @contents.get(sha256) else panic("a file's content is stored")
}

pub fn State.file(self, id: FileId) -> File {
  @files.get(id) else panic("a file that has a number is never removed")
}

pub fn State.layer(self, id: Digest) -> Layer {
  @layers.get(id) else panic("a published layer is never removed")
}

// Every setup but this one has the upload and the downloads that it had before.
pub spec fn State.differs_only_in(self, before: State, name: SetupName) -> Bool {
  every other: SetupName {
    if other != name {
      @uploads.row(other) == before.uploads.row(other)
        and @published.row(other) == before.published.row(other)
    }
  }
}

// How many times unpacking these layers writes a file.
pub spec fn State.copies(self, ids: [Digest], file: FileId) -> Int {
  ids.sum(id => if @layers.row(id) is some(layer) { layer.files.count_of(file) } else { 0 })
}

// The setup's layers are stored, and have each file of its latest upload once, and no other file.
pub spec fn State.has_exact_layers(self, name: SetupName) -> Bool {
  @published.row(name) is some(setup)
    and @uploads.row(name) is some(upload)
    and setup.version == upload.version
    and (every id in setup.layers { @layers.row(id) is not none })
    and every file: FileId { @copies(setup.layers, file) == Int(upload.files.has(file)) }
}

// The setup's layers were made from the files that it has now, and are within this limit.
pub spec fn State.is_up_to_date(self, name: SetupName, limit: LayerLimit) -> Bool {
  @published.row(name) is some(setup)
    and @uploads.row(name)?.version == setup.version
    and setup.layers.size <= limit
}

// Every published setup is within the limit, and has only layers that can be downloaded.
pub spec fn State.is_valid(self) -> Bool {
  every name: SetupName {
    if @published.row(name) is some(setup) {
      setup.layers.size <= @layer_limit and every id in setup.layers { @layers.row(id) is not none }
    }
  }
}

pub proof fn new_state_is_valid() { claim State {}.is_valid() }

// The files that unpacking these layers writes, with any repeats.
pub spec fn State.unpacked(self, ids: [Digest]) -> [FileId] {
  ids.flat_map(id => @layers.row(id)?.files else [])
}

// Returns whether these layers, put together, are the setup's latest upload.
fn State.is_exact(self, name: SetupName, setup: Published) -> Bool {
  claim if result {
    every id in setup.layers { @layers.row(id) is not none }
  }

  claim if result {
    @uploads.row(name) is some(sent) and is_permutation(@unpacked(setup.layers), sent.files)
  }

  upload = @uploads.get(name) else return false
  var combined = List<FileId>()
  for id in setup.layers {
    layer = @layers.get(id) else return false
    combined.extend(layer.files)
  }

  combined.sort()
  setup.version == upload.version and combined == upload.files
}

pub State is saved_state.Stored {
  // This runs after every change. If a rule is broken, nothing is saved.
  fn rules(before: State, after: State, edit tx: Tx) {
    // A new table won't compile until it's listed here.
    State { contents, files, uploads, layers, published, layer_limit } = after

    // A layer's archive is written from these three tables, so no route may edit or remove a row.
    kept_contents =
      tx.keeps_rule("a content never changes", contents.all_old_rows(before.contents, _ => false))
    proved require kept_contents

    kept_files = tx.keeps_rule("a file never changes", files.all_old_rows(before.files, _ => false))
    proved require kept_files
    proved require tx.skips_proof or after.keeps_files_of(before)

    kept_layers =
      tx.keeps_rule("a layer never changes", layers.all_old_rows(before.layers, _ => false))
    proved require kept_layers

    // With its layers fixed, a setup's downloads depend only on its row in `published`.
    leaves_others = uploads.all_changes(before.uploads, (name, _, _) => {
      published.all_changes(before.published, (altered, _, _) => altered == name)
    })

    kept_others = tx.keeps_rule("an upload or a removal alters no other setup", leaves_others)
    proved require kept_others

    stay_published = published.all_changes(before.published, (name, _, new_setup) => {
      new_setup is not none or not uploads.has(name)
    })

    kept_published = tx.keeps_rule("a setup has downloads until it's removed", stay_published)
    proved require kept_published

    are_stored = files.all_changes(before.files, (_, _, new_file) => {
      file = new_file else return true
      contents.get(file.sha256)?.size == file.size
    })

    tx.guard_rule("a file's content is stored", are_stored)

    are_exact = published.all_changes(before.published, (name, _, new_setup) => {
      after.is_exact(name, new_setup else return true)
    })

    tx.guard_rule("a setup's layers are exactly its upload", are_exact)

    within_limit = if layer_limit < before.layer_limit {
      published.all().values().all(setup => setup.layers.size <= layer_limit)
    } else {
      published.all_new_values(
        before.published,
        setup => setup.layers.size,
        size => size <= layer_limit,
      )
    }

    tx.guard_rule("no setup exceeds the layer limit", within_limit)

    // Those last two are proved as well. Only tests can skip a proof (package.stet).
    if not tx.skips_proof {
      proved require every name: SetupName {
        now = published.row(name)
        now is none or now == before.published.row(name) or after.has_exact_layers(name)
      }

      proved require if before.is_valid() { after.is_valid() }
    }
  }
}
