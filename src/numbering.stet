// Turns a setup's files into the list of numbers that's saved for it.
import server/http { Staff }
import ./digest { Digest }
import ./file_sets { File }
import ./manifests { FileSet }
import ./state { database, FileId, SetupName, State, Upload }

// Other writers wait for a change, so a setup's files are numbered a batch at a time.
pub const files_per_change = 5_000

// An upload that's ready to save. For proofs, it keeps the files that it was made from, and the
// state that each batch left.
pub type Numbered {
  pub readonly upload: Upload,
  pub readonly sent: ProofOnly<FileSet>,
  states: ProofOnly<List<State>>,
}
  claim every later: State {
    if comes_after(later, @states) { is_upload_of(later, @upload, @sent) }
  }

// The rule that a file never changes makes this true of any later state of the store.
spec fn comes_after(later: State, states: [State]) -> Bool {
  every earlier in states { later.keeps_files_of(earlier) }
}

pub spec fn Numbered.was_made_before(self, later: State) -> Bool { comes_after(later, @states) }

// In this state, the upload has the set's version and each of its files once, and no other file.
pub spec fn is_upload_of(state: State, upload: Upload, set: FileSet) -> Bool {
  upload.version == set.version
    and state.has_files(upload.files)
    and is_permutation(state.files_of(upload.files), set.files)
}

pub fn Numbered.save(self, edit state: State, name: SetupName) { state.uploads.put(name, @upload) }

// Returns the file's number, giving it one if it's new.
fn number_file(edit state: State, file: File) -> FileId {
  claim state.files.row(result) == file and state.keeps_files_of(old state)

  if state.files.find(it => it.identity, (file.path, file.sha256, file.executable))
      is some((id, known)) {
    if known.size != file.size { panic("a content's size never changes") }
    return id
  }

  id = state.files.size()
  state.files.insert(id, file)
  id
}

data Batch { ids: List<FileId>, state: ProofOnly<State> }

fn number_batch(edit state: State, files: [File]) -> Batch {
  claim state.keeps_files_of(old state)
  claim state.has_files(result.ids) and state.files_of(result.ids) == files

  var ids = List<FileId>()
  for file in files { ids.push(number_file(edit state, file)) }

  Batch { ids, state: proof_only(state) }
}

pub fn number(caller: Staff<Text>, sent: FileSet) -> Numbered {
  claim if succeeds { identical(result.sent, sent) }

  var ids = List<FileId>()
  spec var states = List<State>()
  while ids.size < sent.files.size {
    invariant every later: State {
      if comes_after(later, states) {
        every i, id in ids { later.files.row(id) == sent.files[i] }
      }
    }

    files = sent.files[ids.size..].first_items(files_per_change)
    batch = database.change(caller, (state, _) => number_batch(edit state, files))
    spec states = states + [batch.state]
    ids.append(batch.ids)
  }

  spec in_path_order = ids
  ids.sort()
  prove every later: State {
    if comes_after(later, states) {
      later.has_files(ids) and is_permutation(later.files_of(ids), sent.files)
    }
  } by {
    prove later.files_of(in_path_order) == sent.files
  }

  Numbered {
    upload: Upload { version: sent.version, files: ids },
    sent: proof_only(sent),
    states: proof_only(states),
  }
}

// The rule of exactness is about numbers, and this is what it means for a laptop: unpacking a
// setup's layers writes each file that was sent once, and nothing else.
pub proof fn layers_unpack_to_what_was_sent(state: State, name: SetupName, sent: FileSet) {
  require state.has_exact_layers(name)
  require state.uploads.row(name) is some(upload) and is_upload_of(state, upload, sent)
  claim state.published.row(name) is some(setup)
    and is_permutation(state.files_of(state.unpacked(setup.layers)), sent.files)

  if state.published.row(name) is some(setup) and state.uploads.row(name) is some(upload) {
    unpacked = state.unpacked(setup.layers)
    permutation_distinct(state.files_of(upload.files), sent.files, file => file.path)
    prove every id: FileId { unpacked.count_of(id) == upload.files.count_of(id) } by {
      unpacking_adds_up(state, setup.layers, id)
    }

    state.files_ignore_order(unpacked, upload.files)
  }
}

proof fn unpacking_adds_up(state: State, layers: [Digest], id: FileId) {
  claim state.unpacked(layers).count_of(id) == state.copies(layers, id)
}
