// These tests run the real server on a simulated network, disk and clock.
import codec
import json
import sha256
import tasks
import server/scenarios { Reply, TestClient, anonymous, as_user, kill, power_loss, start }
import ./numbering

with scenarios

fn with_server(scene: fn()) {
  tokens = [
    "STAFF_TOKENS=ann:[REDACTED]", "TECHNICIAN_TOKENS=bo:[REDACTED]",
  ]
  scenarios.run(main, settings: tokens, scene)
}

fn staff() -> TestClient {
  as_user("ann").with_header("authorization", "Bearer [REDACTED]")
}

fn technician() -> TestClient {
  as_user("bo").with_header("authorization", "Bearer [REDACTED]")
}

fn hash_of(content: Str) -> Text { codec.hex(sha256.sha256(content)) }

fn put_content(client: TestClient, content: Str) -> Reply {
  client.call_with_bytes("PUT", "/contents/{hash_of(content)}", content)
}

test "a content is stored only under its own hash" {
  with_server(() => {
    for content in ["tea", "tea", ""] { expect put_content(staff(), content).status() == 204 }
    wrong = staff().call_with_bytes("PUT", "/contents/{hash_of("tea")}", "milk")
    expect wrong.status() == 400 and wrong.text_at("error") == "wrong_hash"
    expect staff().call_with_bytes("PUT", "/contents/tea", "tea").status() == 404
  })
}

test "only staff can upload a content" {
  with_server(() => {
    expect put_content(technician(), "tea").status() == 403
    expect put_content(anonymous(), "tea").status() == 401
  })
}

// In these tests a file is written as "path=content", or as "path*=content" if it's executable.
fn content_of(file: Str) -> Str { file.cut('=').1 else panic("a file is path=content") }

fn path_of(file: Str) -> Str { file.cut('=').0.trim_suffix("*") }

fn is_marked(file: Str) -> Bool { file.cut('=').0.ends_with("*") }

// `executable` is any JSON, so that a test can send a wrong one.
data SentFile is json.Json { path: Text, sha256: Text, executable: json.RawJson? }

fn sent_file(file: Str) -> SentFile {
  SentFile {
    path: path_of(file),
    sha256: hash_of(content_of(file)),
    executable: if is_marked(file) { raw_json("true") } else { none },
  }
}

fn raw_json(text: Str) -> json.RawJson { json.decode<json.RawJson>(text) }

fn SentFile.with_mark(self, mark: Str) -> SentFile {
  SentFile { ..self, executable: raw_json(mark) }
}

fn put_files(client: TestClient, name: Str, files: [SentFile]) -> Reply {
  client.put("/setups/{name}", json.object().put("files", files).finish())
}

fn put_setup(client: TestClient, name: Str, files: [Text]) -> Reply {
  put_files(client, name, files.map(file => sent_file(file)))
}

// Uploads a setup as a client would, sending only the contents that the server lacks. Returns its
// version.
fn upload(name: Str, files: [Text]) -> Text {
  first = put_setup(staff(), name, files)
  if first.status() == 200 { return first.text_at("uploaded_version") }
  for file in files {
    content = content_of(file)
    if first.contains(hash_of(content)) { expect put_content(staff(), content).status() == 204 }
  }

  put_setup(staff(), name, files).text_at("uploaded_version")
}

test "a setup is refused until its contents are stored" {
  with_server(() => {
    _ = put_content(staff(), "tea")
    refused = put_setup(staff(), "art", ["a=tea", "b=milk", "c=milk"])
    expect refused.status() == 409 and refused.text_at("error") == "missing_contents"
    expect refused.json_at("missing") == json.encode([hash_of("milk")])
    expect technician().get("/setups/art").status() == 404

    _ = put_content(staff(), "milk")
    expect put_setup(technician(), "art", ["a=tea"]).status() == 403
    expect put_setup(staff(), "art", ["a=tea", "b=milk", "c=milk"]).status() == 200
  })
}

test "a setup with a bad or clashing path is refused" {
  with_server(() => {
    _ = put_content(staff(), "tea")
    expect put_setup(staff(), "art", ["../a=tea"]).text_at("field") == "files[0].path"
    clash = put_setup(staff(), "art", ["a/b=tea", "a=tea"])
    expect clash.status() == 400 and clash.text_at("error") == "path_clash"
    expect clash.text_at("field") == "a"
    expect put_setup(staff(), "art", ["a=tea", "a*=tea"]).text_at("error") == "path_clash"
    expect technician().get("/setups").int_at("setups.size") == 0
  })
}

test "a setup whose files fill several batches is saved whole" {
  with_server(() => {
    files = List.filled_by<Text>(numbering.files_per_change + 1, i => "{i.zero_pad(5)}={i % 2}")
    expect upload("art", files.reversed()) == layer_id(files)
    expect publish(["art"]).status() == 200 and layers_of("art") == [layer_id(files)]
  })
}

test "a setup's version depends only on its files, and survives a crash" {
  with_server(() => {
    version = upload("art", ["b=milk", "a=tea"])
    expect version == hash_of("{hash_of("tea")}  a\n{hash_of("milk")}  b\n")
    expect upload("math", ["a=tea", "b=milk"]) == version

    kill()
    start([])
    expect technician().get("/setups/art").text_at("uploaded_version") == version
    next = technician().get("/setups?limit=1").text_at("next")
    expect technician().get("/setups?from={next}").text_at("setups.0.name") == "math"
  })
}

data SentPublication is json.Json { setups: List<Text>, layer_limit: Int?, regroup: Bool? }

fn publish(names: [Text], limit: Int? = none, regroup: Bool? = none) -> Reply {
  sent = SentPublication { setups: names, layer_limit: limit, regroup }
  staff().post("/publications", json.encode(sent))
}

fn layers_of(name: Str) -> List<Text> {
  json.decode<List<Text>>(technician().get("/setups/{name}").json_at("layers"))
}

// The id that a layer of these files should have. They're given in the order of their paths.
fn layer_id(files: [Text]) -> Text {
  lines = files.map(file => {
    "{hash_of(content_of(file))} {if is_marked(file) { "*" } else { " " }}{path_of(file)}\n"
  })

  hash_of(lines.join(""))
}

test "setups that are published together share a layer" {
  with_server(() => {
    version = upload("art", ["os=kernel", "app=paint"])
    _ = upload("math", ["os=kernel", "app=graphs"])
    expect technician().get("/setups/art").json_at("layers") == "null"

    // A layer of one small file takes 2,048 bytes.
    summary = publish(["art", "math", "art"])
    expect summary.body
      == `{"layer_count":3,"bytes":6144,"new_bytes":6144,"bytes_without_sharing":8192}`
    expect layers_of("art") == [layer_id(["os=kernel"]), layer_id(["app=paint"])].sorted()
    expect layers_of("math") == [layer_id(["os=kernel"]), layer_id(["app=graphs"])].sorted()
    expect technician().get("/setups/art").text_at("published_version") == version
  })
}

test "a publication that's refused publishes nothing" {
  with_server(() => {
    _ = upload("art", ["os=kernel"])
    refused = publish(["art", "music"])
    expect refused.status() == 404 and refused.text_at("field") == "music"
    expect technician().post("/publications", `{"setups":["art"]}`).status() == 403
    expect technician().get("/setups/art").json_at("published_version") == "null"
  })
}

// Returns the files in a tar archive, whose modes have to be 644 or 755. It only reads plain
// headers.
fn unpack(tar: [u8]) -> List<Text> {
  var files = List<Text>(), at = 0
  while tar[at] != 0 {
    path = tar[at..at + 100].cut(0).0.utf8_lossy()
    size = Int(tar[at + 124..at + 135].parse_digits(8) else panic("a size is octal"))
    mode = tar[at + 100..at + 107].utf8_lossy()
    expect mode == "0000644" or mode == "0000755"
    mark = if mode == "0000755" { "*" } else { "" }
    files.push("{path}{mark}={tar[at + 512..at + 512 + size].utf8_lossy()}")
    at += 512 + size.round_up(512)
  }

  expect tar[at..] == List.filled(1024, u8(0))
  files
}

fn download(id: Str) -> List<Text> {
  reply = technician().get("/layers/{id}/tar")
  expect reply.status() == 200
  unpack(reply.bytes())
}

test "a layer is listed and downloaded in the order of its paths" {
  with_server(() => {
    files: List<Text> = [
      "a/empty=",
      "b={"x".repeat(512)}",
      "c={"y".repeat(70_000)}",
      "d=tea",
      "e=tea",
    ]
    _ = upload("art", ["d=tea"])
    _ = upload("art", files.reversed())
    _ = publish(["art"])
    id = layer_id(files)
    expect layers_of("art") == [id] and download(id) == files

    listed = technician().get("/layers/{id}")
    expect listed.int_at("bytes") == technician().get("/layers/{id}/tar").bytes().size
    expect listed.json_at("files.3") == `{"path":"d","sha256":"` + hash_of("tea") + `","size":3}`
    expect technician().get("/layers/{hash_of("tea")}/tar").status() == 404
    expect anonymous().get("/layers/{id}/tar").status() == 401
  })
}

test "a damaged content is never sent as good, and uploading it again mends it" {
  with_server(() => {
    _ = upload("art", ["a=tea"])
    _ = publish(["art"])
    id = layer_id(["a=tea"])
    path = "data/contents/{hash_of("tea")}"
    if each(true, false) { scenarios.write_file(path, "sea") } else { scenarios.remove_file(path) }
    expect technician().get("/layers/{id}/tar").status() == 500

    _ = put_content(staff(), "tea")
    expect download(id) == ["a=tea"]
  })
}

type Damage = first_byte | last_byte | shortened | lengthened | lost

fn damage_content(content: Str, damage: Damage) {
  path = "data/contents/{hash_of(content)}"
  match damage {
    :first_byte => scenarios.write_file(path, "!{content[1..]}")
    :last_byte => scenarios.write_file(path, "{content[..content.size - 1]}!")
    :shortened => scenarios.write_file(path, content[1..])

    // In a layer's last file, this brings the download to just the length that was promised.
    :lengthened => scenarios.write_file(path, content + "!".repeat(archive_end_size))
    :lost => scenarios.remove_file(path)
  }
}

const archive_end_size = 1024

test "a download that has begun breaks off if a content is damaged, until it's uploaded again" {
  with_server(() => {
    // The status is sent after 64 KB, so it has gone by the time that either of these is checked.
    contents = ["x".repeat(400 * 512), "y".repeat(400 * 512)]
    files: List<Text> = ["a={"w".repeat(70_000)}", "b={contents[0]}", "c={contents[1]}"]
    _ = upload("art", files)
    _ = publish(["art"])
    id = layer_id(files)
    intact = archive_of(id)

    for content in contents {
      for damage in Damage.all {
        damage_content(content, damage)
        broken = technician().get("/layers/{id}/tar")
        expect broken.end is :truncated and broken.bytes().size < intact.size

        expect put_content(staff(), content).status() == 204
        expect archive_of(id) == intact
      }
    }

    expect download(id) == files
  })
}

data SentVisit is json.Json { setups: List<Text>, held: List<Text>, top_up: Bool? }

fn visit(names: [Text], held: [Text], top_up: Bool? = none) -> Reply {
  technician().post("/visits", json.encode(SentVisit { setups: names, held, top_up }))
}

fn fetched_ids(reply: Reply) -> List<Text> {
  List.filled_by(reply.int_at("fetch.size"), i => reply.text_at("fetch.{i}.id")).sorted()
}

test "a visit lists each layer that's needed and not held, once" {
  with_server(() => {
    apps = [("art", "paint"), ("math", "graphs"), ("music", "piano")]
    for (name, app) in apps { _ = upload(name, ["os=kernel", "app={app}"]) }
    _ = publish(["art", "math", "music"])
    (os, paint) = (layer_id(["os=kernel"]), layer_id(["app=paint"]))
    (graphs, piano) = (layer_id(["app=graphs"]), layer_id(["app=piano"]))

    empty_handed = visit(["art", "math", "art"], [])
    expect fetched_ids(empty_handed) == [os, paint, graphs].sorted()
    expect empty_handed.int_at("fetch_bytes") == 3 * 2048
    expect empty_handed.json_at("setups.1.layers") == json.encode([os, graphs].sorted())

    unknown = hash_of("some other store's layer")
    stocked = visit(["art", "math"], [piano, os, unknown, piano])
    expect fetched_ids(stocked) == [paint, graphs].sorted()
    expect stocked.json_at("spare") == json.encode([piano, unknown])
    expect visit(["art"], [paint, os]).int_at("fetch_bytes") == 0
  })
}

test "a visit is refused if one of its setups isn't published" {
  with_server(() => {
    for name in ["art", "math"] { _ = upload(name, ["os=kernel"]) }
    _ = publish(["art"])
    for name in ["math", "music"] {
      refused = visit(["art", name], [])
      expect refused.status() == 404 and refused.text_at("field") == name
    }

    expect anonymous().post("/visits", `{"setups":["art"]}`).status() == 401
  })
}

test "an update reuses what it can, and alters no other setup or old layer" {
  with_server(() => {
    _ = upload("art", ["os=kernel", "app=paint"])
    _ = upload("math", ["os=kernel", "app=graphs"])
    _ = publish(["art", "math"])
    (art_before, math_before) = (layers_of("art"), layers_of("math"))

    _ = upload("art", ["os=kernel", "app=clay"])
    expect layers_of("art") == art_before
    expect publish(["art"]).int_at("new_bytes") == 2048
    expect fetched_ids(visit(["art"], art_before)) == [layer_id(["app=clay"])]
    expect layers_of("math") == math_before
    expect download(layer_id(["app=paint"])) == ["app=paint"]
    expect publish(["art", "math"]).int_at("new_bytes") == 0
  })
}

test "setups that are published one at a time come to share a layer" {
  with_server(() => {
    for name in ["art", "math", "music"] {
      _ = upload(name, ["app={name}", "os=kernel"])
      _ = publish([name])
    }

    expect layers_of("art") == [layer_id(["app=art", "os=kernel"])]
    expect ["math", "music"].all(name => layers_of(name).has(layer_id(["os=kernel"])))
  })
}

fn layer_limit() -> Int { technician().get("/setups").int_at("layer_limit") }

fn upload_art_and_math() {
  for name in ["art", "math"] { _ = upload(name, ["app={name}", "os=kernel"]) }
}

test "the limit is lowered only along with every setup that's over it" {
  with_server(() => {
    upload_art_and_math()
    _ = publish(["art", "math"])
    refused = publish(["art"], limit: 1)
    expect refused.status() == 409 and refused.text_at("error") == "over_limit"
    expect refused.text_at("field") == "math"
    expect publish([], limit: 0).status() == 400
    expect layer_limit() == 8 and layers_of("art").size == 2

    expect publish([], limit: 2).status() == 200 and layer_limit() == 2
    expect publish(["art", "math"], limit: 1).status() == 200
    kill()
    start([])
    expect layer_limit() == 1 and layers_of("art") == [layer_id(["app=art", "os=kernel"])]
  })
}

test "regrouping finds sharing that the setups' old layers hide" {
  with_server(() => {
    upload_art_and_math()
    _ = publish(["art", "math"], limit: 1)
    expect publish(["art", "math"], limit: 2).int_at("new_bytes") == 0

    regrouped = publish(["art", "math"], regroup: true)
    expect regrouped.int_at("layer_count") == 3
    expect ["art", "math"].all(name => layers_of(name).has(layer_id(["os=kernel"])))
  })
}

test "a removed setup's layers can still be downloaded" {
  with_server(() => {
    upload_art_and_math()
    _ = publish(["art", "math"])
    expect technician().delete("/setups/art").status() == 403
    expect staff().delete("/setups/art").status() == 204
    expect staff().delete("/setups/art").status() == 404
    expect technician().get("/setups/art").status() == 404 and visit(["art"], []).status() == 404
    expect download(layer_id(["app=art"])) == ["app=art"] and layers_of("math").size == 2
  })
}

// What a technician ends up with after fetching and unpacking a setup.
fn install(name: Str) -> List<Text> {
  fetched_ids(visit([name], [])).flat_map(id => download(id)).sorted()
}

type Subject = art | math | music
type SmallLimit = Int where 1 <= it <= 3

// A drawn setup, with a pick for each of four paths.
type FilePicks = [u8; 4]

// Each choice is a file without its path, such as "*=tea", or none to leave that path out.
fn picked_files(picks: FilePicks, choices: [Text?]) -> List<Text> {
  var files = List<Text>()
  for i, pick in picks {
    if choices[pick % choices.size] is some(choice) { files.push("f{i}{choice}") }
  }

  files
}

// There are few, so that setups often share a file. The first two differ only in their marks.
const few_files: List<Text?> = ["=same", "*=same", "={"x".repeat(600)}", none]

type Action =
  | upload(Subject, FilePicks)
  | publish(subjects: Set<Subject>, limit: SmallLimit?, regroup: Bool)
  | remove(Subject)
  | power_cut

type Actions = List<Action> where it.size <= 8

// What the rules in NOTES.md promise, with no notion of how layers are chosen.
type Model {
  uploaded: Map<Subject, List<Text>> = Map(),
  published: Map<Subject, List<Text>> = Map(),
  layers: Map<Subject, List<Text>> = Map(),
  archives: Map<Text, List<u8>> = Map(),
  limit: Int = 8,
}

fn Model.take_step(edit self, action: Action) {
  match action {
    :upload(subject, picks) => {
      files = picked_files(picks, few_files)
      _ = upload(subject.name, files)
      @uploaded[subject] = files
    }
    :publish(subjects, limit, regroup) => @publish_on_both(subjects, limit, regroup)
    :remove(subject) => {
      status = staff().delete("/setups/{subject.name}").status()
      expect status == if @uploaded.has(subject) { 204 } else { 404 }
      _ = @uploaded.swap_remove(subject)
      _ = @published.swap_remove(subject)
      _ = @layers.swap_remove(subject)
    }
    :power_cut => {
      power_loss()
      start([])
    }
  }
}

fn Model.publish_on_both(edit self, subjects: Set<Subject>, new_limit: SmallLimit?, regroup: Bool) {
  status = publish(subjects.map(subject => subject.name), new_limit, regroup).status()
  limit: Int = new_limit else @limit
  if subjects.any(subject => not @uploaded.has(subject)) {
    expect status == 404
  } else if @layers.any((subject, ids) => ids.size > limit and not subjects.has(subject)) {
    expect status == 409
  } else {
    expect status == 200
    @limit = limit
    for subject in subjects {
      is_unchanged = @published.get(subject) == @uploaded[subject]
      if is_unchanged and not regroup and @layers[subject].size <= limit { continue }
      @published[subject] = @uploaded[subject]
      @layers[subject] = layers_of(subject.name)
    }
  }
}

fn Model.compare(edit self) {
  for subject, ids in @layers {
    expect layers_of(subject.name) == ids and ids.size <= @limit
    expect install(subject.name) == @published[subject]
    for id in ids { _ = @archives.get_or_insert_by(id, () => archive_of(id)) }
  }

  for subject in Subject.all {
    if not @layers.has(subject) { expect visit([subject.name], []).status() == 404 }
  }
}

fn archive_of(id: Str) -> List<u8> { technician().get("/layers/{id}/tar").bytes() }

test "the server keeps its promises through any history" (first: [FilePicks; 3], actions: Actions) {
  set_time_limit(120s)
  with_server(() => {
    var model = Model {}
    for subject in Subject.all { model.take_step(:upload(subject, first[Int(subject)])) }
    model.take_step(:publish(Set.of(Subject.all), 3, false))
    model.compare()
    for action in actions {
      model.take_step(action)
      model.compare()
    }

    for id, tar in model.archives { expect archive_of(id) == tar }
  })
}

test "a publication that races an upload publishes one whole version, or is refused" {
  with_server(() => {
    (first, second): (List<Text>, List<Text>) = (["a=1", "b=1"], ["a=2", "c=2"])
    second_version = upload("art", second)
    first_version = upload("art", first)
    replies = simulate(only: [], () => tasks.map_index(2, i => {
      if i == 0 { put_setup(staff(), "art", second) } else { publish(["art"]) }
    }))

    expect replies[0].text_at("uploaded_version") == second_version
    if replies[1].status() == 200 {
      version = technician().get("/setups/art").text_at("published_version")
      expect install("art") == if version == first_version { first } else { second }
    } else {
      expect replies[1].text_at("error") == "setup_changed" and visit(["art"], []).status() == 404
    }
  })
}

test "a publication that races a lower limit never leaves a setup over it" {
  with_server(() => {
    upload_art_and_math()
    replies = simulate(only: [], () => tasks.map_index(2, i => {
      if i == 0 { publish([], limit: 1) } else { publish(["art", "math"]) }
    }))

    (lowered, published) = (replies[0], replies[1])
    if lowered.status() != 200 {
      expect lowered.text_at("error") == "over_limit" and published.status() == 200
      expect layer_limit() == 8
    } else {
      expect layer_limit() == 1
      expect if published.status() == 200 {
        layers_of("art").size == 1
      } else {
        published.text_at("error") == "limit_changed"
      }
    }
  })
}

test "a publication that races a regrouping doesn't undo it" {
  with_server(() => {
    upload_art_and_math()
    _ = publish(["art", "math"], limit: 1)
    _ = publish([], limit: 2)
    replies = simulate(only: [], () => tasks.map_index(2, i => {
      if i == 0 { publish(["art", "math"], regroup: true) } else { publish(["art"]) }
    }))

    expect replies[0].status() == 200
    expect layers_of("art") == [layer_id(["os=kernel"]), layer_id(["app=art"])].sorted()
    expect replies[1].status() == 200 or replies[1].text_at("error") == "setup_changed"
  })
}

test "staff who upload and publish the same files at once each get their own setup" {
  with_server(() => {
    statuses = simulate(only: [], () => tasks.map(Subject.all, subject => {
      _ = upload(subject.name, ["app={subject.name}", "os=kernel"])
      publish([subject.name]).status()
    }))

    expect statuses == [200, 200, 200]
    for subject in Subject.all {
      expect install(subject.name) == ["app={subject.name}", "os=kernel"]
    }
  })
}

test "staff who upload a file at once, with and without a mark, each get what they sent" {
  with_server(() => {
    sent: List<Text> = ["run*=tea", "run=tea", "run*=tea"]
    statuses = simulate(only: [], () => tasks.map(Subject.all, subject => {
      _ = upload(subject.name, [sent[Int(subject)]])
      publish([subject.name]).status()
    }))

    expect statuses == [200, 200, 200]
    for subject in Subject.all { expect install(subject.name) == [sent[Int(subject)]] }
  })
}

test "whatever fails, a content that a setup was allowed to use can be downloaded" {
  with_server(() => {
    stored = simulate(() => put_content(staff(), "tea"))
    accepted = put_setup(staff(), "art", ["a=tea"])
    if accepted.status() == 409 {
      expect stored.end is not :status(204)
      _ = upload("art", ["a=tea"])
    }

    expect publish(["art"]).status() == 200
    power_loss()
    start([])
    expect install("art") == ["a=tea"]
  })
}

test "whatever fails, a publication is saved for all of its setups or for none" {
  with_server(() => {
    upload_art_and_math()
    reply = simulate(() => publish(["art", "math"]))
    statuses = [visit(["art"], []).status(), visit(["math"], []).status()]
    expect statuses == [200, 200] or (statuses == [404, 404] and reply.end is not :status(200))

    expect publish(["art", "math"]).status() == 200
    expect install("art") == ["app=art", "os=kernel"]
  })
}

test "nothing can be read without a known token" {
  with_server(() => {
    _ = upload("art", ["a=tea"])
    _ = publish(["art"])
    id = layer_id(["a=tea"])
    stranger = anonymous().with_header("authorization", "Bearer [REDACTED]")
    for client in [anonymous(), stranger] {
      paths: List<Text> = ["/setups", "/setups/art", "/layers/{id}", "/layers/{id}/tar"]
      for path in paths { expect client.get(path).status() == 401 }
      expect client.post("/visits", `{"setups":["art"]}`).status() == 401
      expect client.post("/top-ups", json.encode(SentTopUp { layers: [id] })).status() == 401
    }
  })
}

data SentTopUp {
  layers: List<Text>,
  held: List<Text> = [],
  after: Text? = none,
  skip: List<Text> = [],
  through: Text? = none,
}

SentTopUp is json.Json { omits_defaults = true }

fn top_up(
  layers: [Text],
  held: [Text],
  after: Text? = none,
  skip: [Text] = [],
  through: Text? = none,
) -> Reply {
  technician().post("/top-ups", json.encode(SentTopUp { layers, held, after, skip, through }))
}

// What a top-up of these contents, in this order, unpacks to.
fn named_by_hash(contents: [Text]) -> List<Text> {
  contents.map(content => "{hash_of(content)}={content}")
}

// Their hashes are in the order c, d, e, a, b.
table Sample | size: Size {
  a          | 1_000_000
  b          | 1_000
  c          | 2_000
  d          | 600
  e          | 100
}

fn Sample.content(self) -> Text { @name.repeat(@size) }

fn Sample.hash(self) -> Text { hash_of(@content()) }

fn has_just(reply: Reply, samples: [Sample]) -> Bool {
  unpack(reply.bytes()) == named_by_hash(samples.map(sample => sample.content()))
}

fn system_files(conf: Sample) -> List<Text> {
  ["os/big={Sample.a.content()}", "os/conf={conf.content()}"]
}

// Returns the layers that the two setups then have.
fn publish_samples(conf: Sample) -> List<Text> {
  (d, e) = (Sample.d.content(), Sample.e.content())
  _ = upload("art", system_files(conf) + ["paint={d}"])
  _ = upload("math", system_files(conf) + ["graph={e}", "demo={d}"])
  expect publish(["art", "math"]).status() == 200
  fetched_ids(visit(["art", "math"], []))
}

test "a top-up has each content once, in the order of their hashes" {
  with_server(() => {
    ids = publish_samples(:b)
    whole = top_up(ids, [])
    expect has_just(whole, [:d, :e, :a, :b])
    expect whole.bytes().size == 1_006_080 and whole.header("content-length") == "1006080"
    expect top_up(ids + ids, ["0".repeat(64)]).bytes() == whole.bytes()

    without_held = json.object().put("layers", ids).finish()
    expect staff().post("/top-ups", without_held).bytes() == whole.bytes()
  })
}

test "a top-up goes on after any hash" {
  with_server(() => {
    ids = publish_samples(:b)
    for after in [hash_of(Sample.e.content()), "8".repeat(64)] {
      rest = top_up(ids, [], after)
      expect has_just(rest, [:a, :b]) and rest.bytes().size == 1_003_520
    }

    expect top_up(ids, [], hash_of(Sample.b.content())).bytes() == List.filled(1024, u8(0))
  })
}

test "a top-up skips any contents, and can end at any hash" {
  with_server(() => {
    ids = publish_samples(:b)
    (a, b, c, e) = (Sample.a.hash(), Sample.b.hash(), Sample.c.hash(), Sample.e.hash())

    // The store doesn't have c.
    expect has_just(top_up(ids, [], skip: [a, c, e, a]), [:d, :b])
    expect has_just(top_up(ids, [], through: e), [:d, :e])
    expect has_just(top_up(ids, [], through: "8".repeat(64)), [:d, :e])
    expect has_just(top_up(ids, [], Sample.d.hash(), [a], b), [:e, :b])
    expect has_just(top_up(ids, [], e, [], e), []) and has_just(top_up(ids, [], b, [], e), [])
    expect top_up(ids, [], skip: ["zz"]).status() == 400
    expect top_up(ids, [], through: "zz").status() == 400
  })
}

test "a top-up leaves out what's held, under whatever path" {
  with_server(() => {
    held = publish_samples(:b)
    ids = publish_samples(:c)
    expect has_just(top_up(ids, held), [:c]) and top_up(ids, held).bytes().size == 3_584
    expect has_just(top_up(ids, [layer_id(["paint={Sample.d.content()}"])]), [:c, :e, :a])
    expect has_just(top_up(ids, ids), []) and has_just(top_up([], held), [])
  })
}

test "a top-up is refused for its first unknown layer, or a bad hash" {
  with_server(() => {
    ids = publish_samples(:b)
    unknown: List<Text> = ["f".repeat(64), "0".repeat(64)]
    for sent in [unknown, unknown.reversed()] {
      refused = top_up(ids + sent, sent)
      expect refused.status() == 404 and refused.text_at("field") == sent[0]
    }

    expect top_up(ids, [], "zz").status() == 400
  })
}

test "a top-up with a damaged content gets 500, or breaks off if it has begun" {
  with_server(() => {
    contents = ["x".repeat(400 * 512), "y".repeat(400 * 512)]
    _ = upload("art", ["a=tea"])
    _ = upload("math", ["a={contents[0]}", "b={contents[1]}"])
    _ = publish(["art", "math"])
    intact = top_up(layers_of("math"), []).bytes()

    for damage in Damage.all {
      damage_content("tea", damage)
      expect top_up(layers_of("art"), []).status() == 500
      _ = put_content(staff(), "tea")
    }

    // The download has begun by the time that it gets to the second of them.
    last = contents.max_by(content => hash_of(content)) else panic("there are two")
    for damage in Damage.all {
      damage_content(last, damage)
      broken = top_up(layers_of("math"), [])
      expect broken.end is :truncated and broken.bytes().size < intact.size

      _ = put_content(staff(), last)
      expect top_up(layers_of("math"), []).bytes() == intact
    }
  })
}

test "a visit gives its top-up's length and sources, only if it's asked to" {
  with_server(() => {
    names: List<Text> = ["art", "math"]
    first_layers = publish_samples(:b)
    new = visit(names, [], top_up: true)
    expect new.int_at("fetch.size") == 3 and new.int_at("fetch_bytes") == 1_009_664
    expect new.int_at("top_up_bytes") == 1_006_080 and new.json_at("sources") == "[]"
    expect visit(names, []).body == new.body.replace(`,"top_up_bytes":1006080,"sources":[]`, "")

    second_layers = publish_samples(:c)
    changed = visit(names, first_layers, top_up: true)
    old_system = json.encode([layer_id(system_files(:b))])
    expect changed.int_at("fetch_bytes") == 1_005_568 and changed.int_at("top_up_bytes") == 3_584
    expect changed.json_at("sources") == old_system and changed.json_at("spare") == old_system
    expect has_just(top_up(fetched_ids(changed), first_layers), [:c])

    d = Sample.d.content()
    _ = upload("art", system_files(:c) + ["bin/paint={d}"])
    _ = publish(["art"])
    moved = visit(names, second_layers, top_up: true)
    paint = layer_id(["paint={d}"])
    demo = layer_id(["demo={d}", "graph={Sample.e.content()}"])
    expect second_layers.size == 4
    expect moved.int_at("fetch_bytes") == 2_560 and moved.int_at("top_up_bytes") == 1_024
    expect moved.json_at("sources") == json.encode([paint, demo].sorted())
    expect moved.json_at("spare") == json.encode([paint])
  })
}

// The contents in these layers' own downloads, with any repeats.
fn contents_of(ids: [Text]) -> List<Text> {
  ids.flat_map(id => download(id).map(file => Text(content_of(file))))
}

// Eight contents, of which one is empty. A quarter of the choices are executable.
fn varied_files() -> List<Text?> {
  List.filled_by<Text?>(32, i => "{if i / 8 == 1 { "*" } else { "" }}={"x".repeat(200 * (i % 8))}")
}

type HeldPicks = List<u8> where it.size <= 6

test "a top-up is what the layers' own downloads say is lacking" (
  versions: [FilePicks; 4],
  picks: HeldPicks,
) {
  set_time_limit(120s)
  with_server(() => {
    names: List<Text> = ["art", "math"]
    var known = List<Text>()
    for round in 0..2 {
      for i, name in names {
        _ = upload(name, picked_files(versions[2 * round + i], varied_files()))
      }

      _ = publish(names)
      known.append(fetched_ids(visit(names, [])))
    }

    held = picks.map(pick => known[pick % known.size])
    held_with_unknown = held + [hash_of("some other store's layer")]
    visited = visit(names, held_with_unknown, top_up: true)
    fetch = fetched_ids(visited)
    (needed, have) = (contents_of(fetch), contents_of(held))
    lacking = named_by_hash(Set.of(needed.filter(content => not have.has(content))).keys()).sorted()
    sent = top_up(fetch, held_with_unknown).bytes()
    expect unpack(sent) == lacking and sent.size == visited.int_at("top_up_bytes")

    sources = held.filter(id => contents_of([id]).any(content => needed.has(content)))
    expect visited.json_at("sources") == json.encode(Set.of(sources).keys().sorted())
    expect top_up(fetch, sources).bytes() == sent

    for i, file in lacking {
      hash = Text(file.cut('=').0)
      expect unpack(top_up(fetch, held, hash).bytes()) == lacking[i + 1..]
      expect unpack(top_up(fetch, held, through: hash).bytes()) == lacking[..i + 1]
      expect unpack(top_up(fetch, held, skip: [hash]).bytes()) == lacking.filter(it => it != file)
    }
  })
}

test "marked files are listed as executable and have mode 755, except in a top-up" {
  with_server(() => {
    (b, c) = (Sample.b.content(), Sample.c.content())
    (d, e) = (Sample.d.content(), Sample.e.content())
    _ = upload("art", ["bin/paint*={d}", "os/sh*={b}", "os/conf={c}"])
    _ = put_content(staff(), e)
    graph = sent_file("graph={e}").with_mark("false")
    math = put_files(staff(), "math", [sent_file("os/sh*={b}"), sent_file("os/conf={c}"), graph])
    expect math.status() == 200
    summary = publish(["art", "math"])
    expect summary.int_at("layer_count") == 3 and summary.int_at("bytes") == 9_728

    layers: List<List<Text>> = [["os/conf={c}", "os/sh*={b}"], ["graph={e}"], ["bin/paint*={d}"]]
    ids = layers.map(files => layer_id(files))
    for i, id in ids { expect download(id) == layers[i] }
    lists = ids.map(id => technician().get("/layers/{id}"))
    expect lists[0].json_at("files.0")
      == `{"path":"os/conf","sha256":"` + hash_of(c) + `","size":2000}`
    expect lists[0].json_at("files.1")
      == `{"path":"os/sh","sha256":"` + hash_of(b) + `","size":1000,"executable":true}`
    expect not lists[1].contains("executable")
    expect has_just(top_up(ids, []), [:c, :d, :e, :b]) and top_up(ids, []).bytes().size == 7_680

    archives = ids.map(id => archive_of(id))
    kill()
    start([])
    for i, id in ids {
      expect technician().get("/layers/{id}").body == lists[i].body
        and archive_of(id) == archives[i]
    }
  })
}

test "an empty file is still listed with its size" {
  with_server(() => {
    _ = upload("art", ["a="])
    _ = publish(["art"])
    expect technician().get("/layers/{layer_id(["a="])}").int_at("files.0.size") == 0
  })
}

test "a mark that's neither true nor false is refused, and saves nothing" {
  with_server(() => {
    _ = put_content(staff(), "tea")
    for value in [`"yes"`, "1", "null", "0", `"true"`, "[]"] {
      refused = put_files(staff(), "music", [sent_file("a=tea").with_mark(value)])
      expect refused.status() == 400 and refused.text_at("field") == "files[0].executable"
      expect technician().get("/setups/music").status() == 404
    }
  })
}

test "setups that mark a file differently each keep their own, in any order of publishing" {
  with_server(() => {
    expect upload("art", ["os=kernel", "run*=tea"]) != upload("math", ["os=kernel", "run=tea"])
    order: List<List<Text>> = [["art", "math"], ["art"], ["math"]]
    limit = each(1, 8)
    _ = publish(order[each(0..3)], limit)
    expect publish(["art", "math"]).status() == 200
    expect install("art") == ["os=kernel", "run*=tea"]
    expect install("math") == ["os=kernel", "run=tea"]
  })
}

test "changing only a mark gives a new layer, keeps the old one, and tops up nothing" {
  with_server(() => {
    (before, after): (Text, Text) = each(("run=tea", "run*=tea"), ("run*=tea", "run=tea"))
    _ = upload("art", [before])
    _ = publish(["art"])
    held = layers_of("art")
    _ = upload("art", [after])
    expect install("art") == [before]

    expect publish(["art"]).int_at("new_bytes") == 2_048
    expect install("art") == [after] and download(held[0]) == [before]
    visited = visit(["art"], held, top_up: true)
    expect fetched_ids(visited) == [layer_id([after])] and visited.int_at("top_up_bytes") == 1_024
    expect visited.json_at("sources") == json.encode(held)
  })
}

fn names_in(page: Reply) -> List<Text> {
  List.filled_by(page.int_at("setups.size"), i => page.text_at("setups.{i}.name"))
}

test "setups are listed 50 to a page, or up to 200 on request" {
  with_server(() => {
    names = List.filled_by<Text>(51, i => "s{i.zero_pad(2)}")
    for name in names { _ = upload(name, []) }

    first = technician().get("/setups")
    second = technician().get("/setups?from={first.text_at("next")}")
    expect names_in(first) == names[..50]
    expect names_in(second) == ["s50"] and second.json_at("next") == "null"
    expect names_in(technician().get("/setups?limit=200")) == names
    for limit in [0, 201] {
      expect technician().get("/setups?limit={limit}").status() == 400
    }
  })
}

test "a name that a setup can't have gets 404" {
  with_server(() => {
    allowed: List<Text> = ["a".repeat(100), "A.b_c-9"]
    refused: List<Text> = ["a".repeat(101), ".art", "a%20b"]
    for name in allowed { expect put_setup(staff(), name, []).status() == 200 }
    for name in refused { expect put_setup(staff(), name, []).status() == 404 }
  })
}

test "a content's hash in upper case gets 404" {
  with_server(() => {
    address = "/contents/{hash_of("tea").upper_ascii()}"
    expect staff().call_with_bytes("PUT", address, "tea").status() == 404
  })
}

test "a visit names at most 1,000 setups, counting repeats" {
  with_server(() => {
    _ = upload("art", ["a=tea"])
    _ = publish(["art"])
    expect visit(List.filled<Text>(1_000, "art"), []).status() == 200
    expect visit(List.filled<Text>(1_001, "art"), []).status() == 400
  })
}

test "the limit is at most 100" {
  with_server(() => {
    _ = upload("art", ["a=tea"])
    _ = publish(["art"])
    expect publish([], limit: 100).status() == 200
    expect publish([], limit: 101).status() == 400 and layer_limit() == 100
  })
}

test "a setup that's removed and uploaded again is unpublished, until it gets its old layer back" {
  with_server(() => {
    version = upload("art", ["a=tea"])
    _ = publish(["art"])
    first_layers = layers_of("art")
    expect staff().delete("/setups/art").status() == 204

    _ = upload("art", ["a=tea"])
    shown = technician().get("/setups/art")
    expect shown.json_at("published_version") == "null" and shown.json_at("layers") == "null"
    expect visit(["art"], []).status() == 404

    expect publish(["art"]).int_at("new_bytes") == 0
    expect technician().get("/setups/art").text_at("published_version") == version
    expect layers_of("art") == first_layers
  })
}

test "regrouping keeps a layer that a setup which isn't named also has" {
  with_server(() => {
    upload_art_and_math()
    _ = upload("spare", ["app=art", "os=kernel"])
    _ = publish(["art", "math", "spare"], limit: 1)
    (whole, os) = (layer_id(["app=art", "os=kernel"]), layer_id(["os=kernel"]))

    expect publish(["art", "math"], limit: 8, regroup: true).status() == 200
    expect layers_of("art") == [whole] and layers_of("spare") == [whole]
    expect layers_of("math") == [os, layer_id(["app=math"])].sorted()

    expect publish(["art", "math", "spare"], regroup: true).int_at("layer_count") == 3
    expect layers_of("art") == [os, layer_id(["app=art"])].sorted() and layers_of("math").has(os)
  })
}

test "a top-up is shorter than its visit said if a held layer is first published in between" {
  with_server(() => {
    _ = upload("art", ["a=tea"])
    _ = publish(["art"])
    held = [layer_id(["b=tea"])]
    visited = visit(["art"], held, top_up: true)
    sources = json.decode<List<Text>>(visited.json_at("sources"))
    expect visited.int_at("top_up_bytes") == 2_048 and sources.is_empty()

    _ = upload("math", ["b=tea"])
    _ = publish(["math"])
    expect top_up(fetched_ids(visited), held).bytes().size == 1_024
    expect top_up(fetched_ids(visited), sources).bytes().size == 2_048
  })
}
