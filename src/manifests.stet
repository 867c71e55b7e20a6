// The list of files that staff send for a setup, and the checks that it has to pass.
import error
import json { Json }
import ./digest { Digest }
import ./file_sets { File, FilePath }
import ./state { State }

const max_files = 250_000

pub data Entry { path: FilePath, sha256: Digest, executable: Bool = false }
type Entries = List<Entry> where it.size <= max_files, "may have at most 250,000 files"
pub data Manifest is Json { files: Entries }

pub data MissingContents is Json {
  error: Text = "missing_contents",
  message: Text = "Upload these contents, and then send the setup again.",
  missing: List<Digest>,
}

// Files that can all be unpacked in one folder, and their version.
pub type FileSet { pub readonly files: List<File>, pub readonly version: Digest }
  claim not file_sets.has_clash(@files.map(file => file.path))
  claim file_sets.is_name_of(@version, @files)

spec fn entry_for(file: File) -> Entry {
  Entry { path: file.path, sha256: file.sha256, executable: file.executable }
}

// The files are the manifest's paths, hashes and marks, each as many times, and nothing else.
pub spec fn Manifest.lists(self, files: [File]) -> Bool {
  is_permutation(files.map(file => entry_for(file)), @files)
}

// Returns the manifest's files, with the sizes of their contents.
pub fn Manifest.check(self, state: State) -> FileSet {
  claim succeeds
    == (not file_sets.has_clash(@files.map(entry => entry.path))
      and every entry in @files { state.contents.row(entry.sha256) is not none })

  claim if succeeds { @lists(result.files) }
  claim if succeeds {
    every file in result.files { state.contents.row(file.sha256)?.size == file.size }
  }

  paths: List<Text> = @files.map(entry => entry.path)
  if file_sets.find_clash(paths) is some(path) {
    reason = error.bad_request("is listed twice, or is also a folder", code: "path_clash")
    fail error.with_field(reason, path)
  }

  var files = @find_contents(state)
  spec unsorted = files
  files.sort_by(file => file.path[..])
  proof permutation_map(files, unsorted, file => entry_for(file))
  proof permutation_map(files, unsorted, file => file.path)
  proof file_sets.clash_ignores_order(files.map(file => file.path), unsorted.map(file => file.path))
  FileSet { version: file_sets.name_of(files), files }
}

fn Manifest.find_contents(self, state: State) -> List<File> {
  claim succeeds == every entry in @files { state.contents.row(entry.sha256) is not none }
  claim if succeeds {
    result.size == @files.size and every i, file in result {
      entry_for(file) == @files[i] and state.contents.row(file.sha256)?.size == file.size
    }
  }

  var files = List<File>(), missing = Set<Digest>()
  for done, entry in @files {
    invariant if missing.is_empty() {
      files.size == done and every i, file in files {
        entry_for(file) == @files[i] and state.contents.row(file.sha256)?.size == file.size
      }
    }

    match state.contents.get(entry.sha256) {
      some(content) => files.push(File {
        path: entry.path,
        sha256: entry.sha256,
        size: content.size,
        executable: entry.executable,
      })
      none => _ = missing.add(entry.sha256)
    }
  }

  if not missing.is_empty() { fail MissingContents { missing: missing.keys() } }
  files
}
