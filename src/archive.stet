// The tar format (POSIX pax) in which a layer is downloaded: for each file a header, its bytes and
// padding, and then an end marker.
//
// Layers are written afresh for each download. So any change to these bytes would change layers
// that have already been published.
import ./file_sets { File }

const block_size = 512

// What fits in a plain header. Anything else goes in an extended one before it.
const max_plain_path = 100
const max_plain_size = (1 << 33) - 1

const plain_mode = "0000644"
const executable_mode = "0000755"

pub const end_marker: List<u8> = List.filled(2 * block_size, u8(0))

spec fn in_blocks(size: Int) -> Int { (size + block_size - 1) / block_size * block_size }

// The size of a pax record of up to 9,999 bytes, given that of the part after its length.
spec fn record_size(rest: Int) -> Int {
  rest + if rest < 9 { 1 } else if rest < 98 { 2 } else if rest < 997 { 3 } else { 4 }
}

spec fn header_size(file: File) -> Int {
  if file.path.size <= max_plain_path and file.path.is_ascii() and file.size <= max_plain_size {
    return block_size
  }

  records = record_size(" path=\n".size + file.path.size)
    + record_size(" size=\n".size + signed_decimal(file.size).size)
  2 * block_size + in_blocks(records)
}

// How many bytes a file adds to an archive.
pub spec fn size_of(file: File) -> Int { header_size(file) + in_blocks(file.size) }

// How many bytes the archive of these files has.
pub spec fn length_of(files: [File]) -> Int { files.sum(file => size_of(file)) + end_marker.size }

pub fn length(files: [File]) -> Size {
  claim result == length_of(files)

  var bytes = end_marker.size
  for file in files { bytes += entry_size(file) }

  bytes
}

pub fn entry_size(file: File) -> Size {
  claim result == size_of(file)

  header(file).size + file.size + padding(file.size).size
}

pub fn padding(size: Size) -> List<u8> {
  claim size + result.size == in_blocks(size)

  List.filled(size.round_up(block_size) - size, u8(0))
}

// The digits of the mode that tar gives a file. They're in the last block of its header.
spec fn mode_in(header: [u8]) -> [u8] {
  if header.size < block_size { return [] }
  header[header.size - block_size..][100..107]
}

pub fn header(file: File) -> List<u8> {
  claim result.size == header_size(file)
  claim mode_in(result) == (if file.executable { "0000755" } else { "0000644" }).bytes

  mode = if file.executable { executable_mode } else { plain_mode }
  if file.path.size <= max_plain_path and file.path.is_ascii() and file.size <= max_plain_size {
    return plain_header(file.path, mode, file.size, '0')
  }

  records = pax_record("path", file.path) + pax_record("size", "{file.size}")
  concat([
    plain_header("PaxHeader", plain_mode, records.size, 'x'),
    records,
    padding(records.size),
    // A reader takes the path and the size from the records, and not from here.
    plain_header(file.path.first_bytes(max_plain_path), mode, min(file.size, max_plain_size), '0'),
  ])
}

// A record begins with its own length, which counts those digits too.
fn pax_record(key: Str, value: Str) -> Text {
  proved require key.size + value.size < 9_000
  claim result.size == record_size(key.size + value.size + 3)

  rest = " {key}={value}\n"
  var length = rest.size
  while "{length}".size + rest.size > length {
    invariant rest.size <= length <= record_size(rest.size)

    length += 1
  }

  "{length}{rest}"
}

// Every file has root and 1970 for its owner and time.
fn plain_header(name: Str, mode: Str, size: Size, kind: u8) -> List<u8> {
  require name.size <= max_plain_path, size <= max_plain_size, mode.size == 7
  claim result.size == block_size and mode_in(result) == mode.bytes

  var block = List.filled(block_size, u8(0))
  put(edit block, 0, name)
  put(edit block, 100, mode)
  put(edit block, 108, "0000000")
  put(edit block, 116, "0000000")
  put(edit block, 124, size.to_radix(8, 11))
  put(edit block, 136, "00000000000")
  put(edit block, 148, "        ")  // The checksum is taken with spaces in its own place.
  block[156] = kind
  put(edit block, 257, "ustar")
  put(edit block, 263, "00")

  checksum = block.sum(byte => Int(byte))
  put(edit block, 148, checksum.to_radix(8, 6))
  block[154] = 0
  block
}

fn put(edit block: List<u8>, at: Size, field: [u8]) {
  for i, byte in field { block[at + i] = byte }
}
