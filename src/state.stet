// The stored data, and the rules that it follows.
import server/saved_state { Tx }
import server/store
import ./digest { Digest }
import ./file_sets { ContentSize, File }

// The bytes themselves are in a file, which is saved before this row is (contents.stet).
pub data Content { size: ContentSize }

// Setups have most of their files in common, so each path with its hash is stored once, and is
// known elsewhere by a number. Clients never see the numbers.
pub type FileId = Size

pub data FileIndexes { pub path_and_hash: store.Index<(Text, Text)> }

FileIndexes is store.Indexes<FileId, File> {
  fn add_keys(edit self, _id: FileId, file: File) {
    @path_and_hash.add_unique((file.path, file.sha256))
  }
}

pub type SetupName = Text where is_setup_name(it), "must be up to 100 letters, digits, ., _ and -"

fn is_setup_name(name: Str) -> Bool {
  1 <= name.size <= 100
    and name[0] != '.'
    and name.bytes.all(byte => byte.is_letter() or byte.is_digit() or byte is '.' | '_' | '-')
}

// The latest set of files that staff sent for a setup. `version` is the digest of their listing,
// and `files` is in increasing order.
pub data Upload { version: Digest, files: List<FileId> }

pub type LayerLimit = Int where 1 <= it <= 1_000

pub type State {
  pub contents: store.Table<Digest, Content> = store.Table(),
  pub files: store.Table<FileId, File, store.InMemory, FileIndexes> = store.Table(),
  pub uploads: store.Table<SetupName, Upload> = store.Table(),
}

pub State is store.Tables

pub const database = saved_state.Database<State>.new()

// Returns the file's number, giving it one if it's new.
pub fn State.number_file(edit self, file: File) -> FileId {
  if @files.find(it => it.path_and_hash, (file.path, file.sha256)) is some((known, _)) {
    return known
  }

  id = @files.size()
  @files.insert(id, file)
  id
}

pub State is saved_state.Stored {
  // This runs after every change. If a rule is broken, nothing is saved.
  fn rules(before: State, after: State, edit tx: Tx) {
    // A new table won't compile until it's listed here.
    State { contents, files, uploads: _ } = after

    tx.guard_rule("a content never changes", contents.all_old_rows(before.contents, _ => false))
    tx.guard_rule("a file never changes", files.all_old_rows(before.files, _ => false))

    are_stored = files.all_changes(before.files, (_, _, new_file) => {
      file = new_file else return true
      contents.get(file.sha256)?.size == file.size
    })

    tx.guard_rule("a file's content is stored", are_stored)
  }
}
