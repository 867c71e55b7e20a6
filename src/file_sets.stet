// Files as a laptop sees them: a path, the bytes that belong there, and whether they can be run.
import json { Json }
import sha256 { Sha256 }
import ./digest { Digest }

pub const max_content_bytes = 1 << 40
pub type ContentSize = Int where 0 <= it <= max_content_bytes

// A path that stays inside the folder that a layer is unpacked in, on Windows too.
pub type FilePath = Text where is_file_path(it), "must be a relative path, with / between its names"

fn is_file_path(path: Str) -> Bool {
  has_drive = path.size >= 2 and path[0].is_letter() and path[1] == ':'
  path.size <= 4096
    and not has_drive
    and path.bytes.all(byte => byte >= ' ' and byte != 0x7f and byte != '\\')
    and path.split('/').all(name => name != "" and name != "." and name != "..")
}

pub data File { path: FilePath, sha256: Digest, size: ContentSize, executable: Bool = false }
pub File is Json { omits_defaults = true }

// Two of the paths are the same, or one is a folder that another is in.
pub spec fn has_clash(paths: [Text]) -> Bool {
  not paths.all_distinct(path => path) or any inner in paths {
    any folder in paths { is_inside(inner, folder) }
  }
}

spec fn is_inside(path: Text, folder: Text) -> Bool {
  folder.size < path.size and path[folder.size] == '/' and path.bytes[..folder.size] == folder.bytes
}

pub proof fn clash_ignores_order(paths: [Text], reordered: [Text]) {
  require is_permutation(paths, reordered)
  claim has_clash(paths) == has_clash(reordered)
}

// Returns a path that's listed twice, or that's needed for both a file and a folder.
pub fn find_clash(paths: [Text]) -> Text? {
  claim (result is not none) == has_clash(paths)
  claim if result is some(path) { paths.has(path) }

  var seen = Set<Text>()
  for done, path in paths {
    invariant every other: Text { seen.has(other) == paths[..done].has(other) }

    if not seen.add(path) { return path }
  }

  for path in paths {
    for at, byte in path.bytes {
      if byte == '/' and seen.has(path[..at]) { return path[..at] }
    }
  }

  none
}

// What sha256sum prints for these files, with its --binary form for the executable ones.
pub spec fn lines_for(files: [File]) -> [u8] {
  files.flat_map(
    file => file.sha256 + (if file.executable { " *" } else { "  " }) + file.path + "\n"
  )
}

// A marked file never has the same line as an unmarked one, however their paths are spelled.
pub proof fn a_line_shows_the_mark(file: File, other: File) {
  require lines_for([file]) == lines_for([other])
  claim file.executable == other.executable
}

pub spec fn are_in_path_order(files: [File]) -> Bool {
  every j in 0..files.size {
    every i in 0..j { files[i].path <= files[j].path }
  }
}

// A set of files is named by the hash of their lines, in the order of their paths, so anyone can
// check the name.
pub spec fn is_name_of(name: Digest, files: [File]) -> Bool {
  any listed: List<File> {
    is_permutation(listed, files)
      and are_in_path_order(listed)
      and name == digest.digest_of(lines_for(listed))
  }
}

// The lines for any more could be too long for SHA-256.
pub const max_listed_files = 1 << 47

// Works out the name of a set of files, which have to be added in the order of their paths.
pub type Listing { hash: Sha256, pub readonly files: ProofOnly<List<File>> }
  claim @hash.has_input(lines_for(@files)) and lines_for(@files).size <= @files.size * 8192
  claim @files.size <= max_listed_files

pub fn Listing.new() -> Listing {
  claim result.files.size == 0

  Listing { hash: Sha256.new(), files: proof_only([]) }
}

pub fn Listing.add(edit self, file: File) {
  proved require @files.size < max_listed_files
  claim @files == old @files + [file]

  @hash.add(file.sha256)
  @hash.add(if file.executable { " *" } else { "  " })
  @hash.add(file.path)
  @hash.add("\n")
  @files = proof_only(@files + [file])
}

pub fn Listing.digest(self) -> Digest {
  claim if are_in_path_order(@files) { is_name_of(result, @files) }

  digest.finish(@hash)
}

pub fn name_of(files: [File]) -> Digest {
  require files.size <= max_listed_files
  claim if are_in_path_order(files) { is_name_of(result, files) }

  var listing = Listing.new()
  for done, file in files {
    invariant listing.files == files[..done]

    listing.add(file)
  }

  listing.digest()
}

pub proof fn name_ignores_order(name: Digest, files: [File], reordered: [File]) {
  require is_name_of(name, files), is_permutation(files, reordered)
  claim is_name_of(name, reordered)
}
