// Each request that the scenes make, and readers for the replies.
import json
import server/scenarios { Reply, TestClient, as_user }
import ./notation { content_of, hash_of, is_marked, path_of, unpack }

pub fn staff() -> TestClient {
  as_user("ann").with_header("authorization", "Bearer [REDACTED]")
}

pub fn technician() -> TestClient {
  as_user("bo").with_header("authorization", "Bearer [REDACTED]")
}

pub fn put_content(client: TestClient, content: Str) -> Reply {
  client.call_with_bytes("PUT", "/contents/{hash_of(content)}", content)
}

// `executable` is any JSON, so that a test can send a wrong one.
pub data SentFile is json.Json { path: Text, sha256: Text, executable: json.RawJson? }

pub fn sent_file(file: Str) -> SentFile {
  SentFile {
    path: path_of(file),
    sha256: hash_of(content_of(file)),
    executable: if is_marked(file) { raw_json("true") } else { none },
  }
}

fn raw_json(text: Str) -> json.RawJson { json.decode<json.RawJson>(text) }

pub fn SentFile.with_mark(self, mark: Str) -> SentFile {
  SentFile { ..self, executable: raw_json(mark) }
}

pub fn put_files(client: TestClient, name: Str, files: [SentFile]) -> Reply {
  client.put("/setups/{name}", json.object().put("files", files).finish())
}

pub fn put_setup(client: TestClient, name: Str, files: [Text]) -> Reply {
  put_files(client, name, files.map(file => sent_file(file)))
}

// Uploads a setup as a client would, sending only the contents that the server lacks. Returns its
// version.
pub fn upload(name: Str, files: [Text]) -> Text {
  first = put_setup(staff(), name, files)
  if first.status() == 200 { return first.text_at("uploaded_version") }
  for file in files {
    content = content_of(file)
    if first.contains(hash_of(content)) { expect put_content(staff(), content).status() == 204 }
  }

  put_setup(staff(), name, files).text_at("uploaded_version")
}

pub fn layers_of(name: Str) -> List<Text> {
  json.decode<List<Text>>(technician().get("/setups/{name}").json_at("layers"))
}

pub fn layer_limit() -> Int { technician().get("/setups").int_at("layer_limit") }

data SentPublication is json.Json { setups: List<Text>, layer_limit: Int?, regroup: Bool? }

pub fn publish(names: [Text], limit: Int? = none, regroup: Bool? = none) -> Reply {
  sent = SentPublication { setups: names, layer_limit: limit, regroup }
  staff().post("/publications", json.encode(sent))
}

pub fn archive_of(id: Str) -> List<u8> { technician().get("/layers/{id}/tar").bytes() }

pub fn download(id: Str) -> List<Text> {
  reply = technician().get("/layers/{id}/tar")
  expect reply.status() == 200
  unpack(reply.bytes())
}

data SentVisit is json.Json { setups: List<Text>, held: List<Text>, top_up: Bool? }

pub fn visit(names: [Text], held: [Text], top_up: Bool? = none) -> Reply {
  technician().post("/visits", json.encode(SentVisit { setups: names, held, top_up }))
}

pub fn fetched_ids(reply: Reply) -> List<Text> {
  List.filled_by(reply.int_at("fetch.size"), i => reply.text_at("fetch.{i}.id")).sorted()
}

// What a technician ends up with after fetching and unpacking a setup.
pub fn install(name: Str) -> List<Text> {
  fetched_ids(visit([name], [])).flat_map(id => download(id)).sorted()
}

pub data SentTopUp {
  layers: List<Text>,
  held: List<Text> = [],
  after: Text? = none,
  skip: List<Text> = [],
  through: Text? = none,
}

pub SentTopUp is json.Json { omits_defaults = true }

pub fn top_up(
  layers: [Text],
  held: [Text],
  after: Text? = none,
  skip: [Text] = [],
  through: Text? = none,
) -> Reply {
  technician().post("/top-ups", json.encode(SentTopUp { layers, held, after, skip, through }))
}
