// The route that downloads just the contents that a technician lacks for some layers.
import error
import json { Json }
import server/http { Request, SignedIn }
import server/verbs { Verbs }
import ./archive
import ./digest { Digest }
import ./file_sets { File }
import ./layers
import ./state { database, FileId, State }

// It's a POST because the lists can be too long for an address. It saves nothing.
pub fn add_routes(edit router: http.Router<Text>) {
  // The body has room for a visit's 16 MiB of held layers, and the 100,000 in its longest `fetch`.
  large = http.Options { max_body: 32 << 20, memory: 4 << 30, cpu: 60s }
  router.with(large, group => group.stream("POST /top-ups", download))
}

// `after` is the last content that arrived whole, in a download that broke off.
pub data Wanted is Json { layers: List<Digest>, held: List<Digest> = [], after: Digest? = none }

// Each file's path is its hash, and `bytes` is the size of their archive.
pub data TopUp { files: List<File>, bytes: Size }

fn download(_: SignedIn<Text>, edit out: http.Stream, request: Request, wanted: Wanted) {
  top_up = database.read(request, state => plan(state, wanted))
  layers.send_archive(edit out, "top-up.tar", top_up.files, top_up.bytes)
}

pub fn plan(state: State, wanted: Wanted) -> TopUp {
  for id in wanted.layers {
    if not state.layers.has(id) {
      fail error.with_field(error.not_found("no layer has this id"), id)
    }
  }

  var lacking =
    contents_in(state, wanted.layers).difference(contents_in(state, wanted.held)).into_list()
  if wanted.after is some(last) { lacking.retain(sha256 => sha256 > last) }
  lacking.sort()

  files = lacking.map(sha256 => File { path: sha256, sha256, size: state.content(sha256).size })
  TopUp { files, bytes: files.sum(file => archive.entry_size(file)) + archive.end_marker.size }
}

// Returns the held layers that have a content of the needed ones, once each and in order.
pub fn sources(state: State, needed: [Digest], held: [Digest]) -> List<Digest> {
  contents = contents_in(state, needed)
  useful = files_in(state, held).filter(file => contents.has(state.file(file).sha256))

  var ids = held.sorted()
  ids.dedup()
  ids.filter(
    id => state.layers.get(id) is some(layer) and layer.files.any(file => useful.has(file))
  )
}

fn contents_in(state: State, ids: [Digest]) -> Set<Digest> {
  var found = Set<Digest>()
  for file in files_in(state, ids) { found.add(state.file(file).sha256) }

  found
}

// Layers can have most of their files in common, and a number is much cheaper to compare than a
// hash, so repeats are dropped here first. An unknown layer has no files.
fn files_in(state: State, ids: [Digest]) -> Set<FileId> {
  var found = Set<FileId>()
  for id in Set.of(ids) {
    if state.layers.get(id) is some(layer) { found.extend(layer.files) }
  }

  found
}
