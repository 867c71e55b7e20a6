// Files as a laptop sees them: a path, and the bytes that belong there.
import json { Json }
import sha256 { Sha256 }
import ./digest { Digest }

pub const max_content_bytes = 1 << 40
pub type ContentSize = Int where 0 <= it <= max_content_bytes

// A path that stays inside the folder that a layer is unpacked in, on Windows too.
pub type FilePath = Text where is_file_path(it), "must be a relative path, with / between its names"

fn is_file_path(path: Str) -> Bool {
  has_drive = path.size >= 2 and path[0].is_letter() and path[1] == ':'
  path.size <= 4096
    and not has_drive
    and path.bytes.all(byte => byte >= ' ' and byte != 0x7f and byte != '\\')
    and path.split('/').all(name => name != "" and name != "." and name != "..")
}

pub data File is Json { path: FilePath, sha256: Digest, size: ContentSize }

// Returns a path that's listed twice, or that's needed for both a file and a folder.
pub fn find_clash(paths: [Text]) -> Text? {
  var seen = Set<Text>()
  for path in paths {
    if not seen.add(path) { return path }
  }

  for path in paths {
    for at, byte in path.bytes {
      if byte == '/' and seen.has(path[..at]) { return path[..at] }
    }
  }

  none
}

// Names a set of files by the hash of the lines that sha256sum would print for them, so anyone can
// check it. The files have to be added in the order of their paths.
pub type Listing { hash: Sha256 }

pub fn Listing.new() -> Listing { Listing { hash: Sha256.new() } }

pub fn Listing.add(edit self, file: File) {
  @hash.add(file.sha256)
  @hash.add("  ")
  @hash.add(file.path)
  @hash.add("\n")
}

pub fn Listing.digest(self) -> Digest { digest.finish(@hash) }
