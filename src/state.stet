// The stored data. Every change to it has to pass the rules in rules.stet.
part rules, proofs/state

import server/saved_state { Tx }
import server/store
import ./archive
import ./digest { Digest }
import ./file_sets { ContentSize, File }

// The bytes themselves are in a file, which is saved before this row is (contents.stet).
pub data Content { size: ContentSize }

// Setups have most of their files in common, so each path with its hash and mark is stored once,
// and is known elsewhere by a number. Clients never see the numbers.
pub type FileId = Size

pub data FileIndexes { pub identity: store.Index<(Text, Text, Bool)> }

FileIndexes is store.Indexes<FileId, File> {
  fn add_keys(edit self, _id: FileId, file: File) {
    @identity.add_unique((file.path, file.sha256, file.executable))
  }
}

pub type SetupName = Text where is_setup_name(it), "must be up to 100 letters, digits, ., _ and -"

fn is_setup_name(name: Str) -> Bool {
  1 <= name.size <= 100
    and name[0] != '.'
    and name.bytes.all(byte => byte.is_letter() or byte.is_digit() or byte is '.' | '_' | '-')
}

// The latest set of files that staff sent for a setup. `version` is the digest of their listing,
// and `files` is in increasing order.
pub data Upload { version: Digest, files: List<FileId> }

// One download, whose key is the digest of its files' listing. `files` is in increasing order, and
// `bytes` is the size of the archive.
pub data Layer { files: List<FileId>, bytes: Size }

// What technicians download for a setup, and the version of the upload that it was made from.
pub data Published { version: Digest, layers: List<Digest> }

pub type LayerLimit = Int where 1 <= it <= 100

pub type State {
  pub contents: store.Table<Digest, Content> = store.Table(),
  pub files: store.Table<FileId, File, store.InMemory, FileIndexes> = store.Table(),
  pub uploads: store.Table<SetupName, Upload> = store.Table(),
  pub layers: store.Table<Digest, Layer> = store.Table(),
  pub published: store.Table<SetupName, Published> = store.Table(),
  pub layer_limit: LayerLimit = 8,
}

pub State is store.Tables

pub const database = saved_state.Database<State>.new()

pub fn State.content(self, sha256: Digest) -> Content {
  @contents.get(sha256) else panic("a file's content is stored")
}

pub fn State.file(self, id: FileId) -> File {
  @files.get(id) else panic("a file that has a number is never removed")
}

pub fn State.layer(self, id: Digest) -> Layer {
  @layers.get(id) else panic("a published layer is never removed")
}
