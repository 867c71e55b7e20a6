// The names of contents and layers, which come from what they hold.
import codec
import sha256 { Sha256 }

// A SHA-256 hash in hex. Upper case is refused, so that each hash has one spelling.
pub type Digest = Text where is_digest(it), "must be 64 hex digits in lower case"

fn is_digest(text: Str) -> Bool {
  text.size == 64 and text.bytes.all(byte => byte is '0'..='9' | 'a'..='f')
}

pub spec fn digest_of(input: [u8]) -> [u8] { codec.hex_of(sha256.sha256_of(input)) }

pub fn finish(hash: Sha256) -> Digest {
  claim result == codec.hex_of(hash.digest_spec())

  Digest.of(codec.hex(hash.digest())) else panic("a SHA-256 hash is 64 hex digits")
}

expect finish(Sha256.new()) == "e3b0c44298fc1c149afbf4c8996fb92427ae41e4649b934ca495991b7852b855"
expect not is_digest("A".repeat(64)) and not is_digest("a".repeat(63))
