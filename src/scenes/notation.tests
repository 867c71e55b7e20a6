// In the scenes a file is written as "path=content", or as "path*=content" if it's executable.
// These helpers work out what the server should make of such files, without using its code.
import codec
import sha256

pub fn hash_of(content: Str) -> Text { codec.hex(sha256.sha256(content)) }

pub fn content_of(file: Str) -> Str { file.cut('=').1 else panic("a file is path=content") }

pub fn path_of(file: Str) -> Str { file.cut('=').0.trim_suffix("*") }

pub fn is_marked(file: Str) -> Bool { file.cut('=').0.ends_with("*") }

// The id that a layer of these files should have. They're given in the order of their paths.
pub fn layer_id(files: [Text]) -> Text {
  lines = files.map(file => {
    "{hash_of(content_of(file))} {if is_marked(file) { "*" } else { " " }}{path_of(file)}\n"
  })

  hash_of(lines.join(""))
}

// Returns the files in a tar archive, whose modes have to be 644 or 755. It only reads plain
// headers.
pub fn unpack(tar: [u8]) -> List<Text> {
  var files = List<Text>(), at = 0
  while tar[at] != 0 {
    path = tar[at..at + 100].cut(0).0.utf8_lossy()
    size = Int(tar[at + 124..at + 135].parse_digits(8) else panic("a size is octal"))
    mode = tar[at + 100..at + 107].utf8_lossy()
    expect mode == "0000644" or mode == "0000755"
    mark = if mode == "0000755" { "*" } else { "" }
    files.push("{path}{mark}={tar[at + 512..at + 512 + size].utf8_lossy()}")
    at += 512 + size.round_up(512)
  }

  expect tar[at..] == List.filled(1024, u8(0))
  files
}
