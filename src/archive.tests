import codec
import sha256
import ./file_sets { ContentSize, FilePath }

fn file_of(path: FilePath, size: ContentSize) -> File {
  File { path, sha256: "a".repeat(64), size }
}

test entry_size {
  file_of("a", 0)             => 512
  file_of("a", 1)             => 1024
  file_of("a", 512)           => 1024
  file_of("a", 513)           => 1536
  file_of("a".repeat(100), 0) => 512
  file_of("a".repeat(101), 0) => 1536
  file_of("é", 0)             => 1536
  file_of("a", (1 << 33) - 1) => 8_589_935_104
  file_of("a", 1 << 33)       => 8_589_936_128
}

test "a record's length is right where it gains a digit" {
  for size in 0..1_100 {
    record = pax_record("path", "a".repeat(size))
    expect record.cut(' ').0.to_int() == record.size
  }
}

test "a size that doesn't fit a plain header is in a record" {
  expect header(file_of("disk.img", 1 << 40)).contains("17 path=disk.img\n22 size=1099511627776\n")
}

// The hashes are of headers that Python's tarfile wrote. If this fails, published layers have
// changed. Mend the code, and not the hashes.
test "headers never change" {
  plain = header(file_of("etc/motd", 5))
  extended = header(file_of("música/" + "a".repeat(200), 5))
  expect codec.hex(sha256.sha256(plain))
    == "57ae5e7af5dc7e809cd78cc831bae00222874f5831232a26399830be3af4edcf"
  expect codec.hex(sha256.sha256(extended))
    == "7e064bd47677f4e6aa0727342b8d6c6dd71ba7855825d0d144a1017dfdc9a17d"
}

// These hashes are from Python's tarfile too.
test "an executable file's headers never change" {
  plain = header(File { ..file_of("etc/motd", 5), executable: true })
  extended = header(File { ..file_of("música/" + "a".repeat(200), 5), executable: true })
  expect codec.hex(sha256.sha256(plain))
    == "c78164715bf90bc4346e72e52fe171ed1e699d4691001e652df42dc29a893557"
  expect codec.hex(sha256.sha256(extended))
    == "1f1d53be492609b0aab0dc2200df7c429916443751d4d654366f8baf059021d2"
}
