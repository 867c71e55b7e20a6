// Setups, contents and kinds of damage that scenes in several files use.
import server/scenarios { Reply }
import ./client { fetched_ids, publish, upload, visit }
import ./notation { hash_of, unpack }

pub type Subject = art | math | music

pub fn upload_art_and_math() {
  for name in ["art", "math"] { _ = upload(name, ["app={name}", "os=kernel"]) }
}

// A drawn setup, with a pick for each of four paths.
pub type FilePicks = [u8; 4]

// Each choice is a file without its path, such as "*=tea", or none to leave that path out.
pub fn picked_files(picks: FilePicks, choices: [Text?]) -> List<Text> {
  var files = List<Text>()
  for i, pick in picks {
    if choices[pick % choices.size] is some(choice) { files.push("f{i}{choice}") }
  }

  files
}

// Their hashes are in the order c, d, e, a, b.
pub table Sample | size: Size {
  a              | 1_000_000
  b              | 1_000
  c              | 2_000
  d              | 600
  e              | 100
}

pub fn Sample.content(self) -> Text { @name.repeat(@size) }

pub fn Sample.hash(self) -> Text { hash_of(@content()) }

// What a top-up of these contents, in this order, unpacks to.
pub fn named_by_hash(contents: [Text]) -> List<Text> {
  contents.map(content => "{hash_of(content)}={content}")
}

pub fn has_just(reply: Reply, samples: [Sample]) -> Bool {
  unpack(reply.bytes()) == named_by_hash(samples.map(sample => sample.content()))
}

pub fn system_files(conf: Sample) -> List<Text> {
  ["os/big={Sample.a.content()}", "os/conf={conf.content()}"]
}

// Returns the layers that the two setups then have.
pub fn publish_samples(conf: Sample) -> List<Text> {
  (d, e) = (Sample.d.content(), Sample.e.content())
  _ = upload("art", system_files(conf) + ["paint={d}"])
  _ = upload("math", system_files(conf) + ["graph={e}", "demo={d}"])
  expect publish(["art", "math"]).status() == 200
  fetched_ids(visit(["art", "math"], []))
}

pub type Damage = first_byte | last_byte | shortened | lengthened | lost

const archive_end_size = 1024

pub fn damage_content(content: Str, damage: Damage) {
  path = "data/contents/{hash_of(content)}"
  match damage {
    :first_byte => scenarios.write_file(path, "!{content[1..]}")
    :last_byte => scenarios.write_file(path, "{content[..content.size - 1]}!")
    :shortened => scenarios.write_file(path, content[1..])

    // In a layer's last file, this brings the download to just the length that was promised.
    :lengthened => scenarios.write_file(path, content + "!".repeat(archive_end_size))
    :lost => scenarios.remove_file(path)
  }
}
