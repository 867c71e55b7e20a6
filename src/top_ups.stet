// The route that downloads just the contents that a technician lacks for some layers.
part proofs/top_ups

import error
import json { Json }
import server/http { Request, SignedIn }
import server/verbs { Verbs }
import ./archive
import ./digest { Digest }
import ./downloads
import ./file_sets { File }
import ./state { database, FileId, State }

// It's a POST because the lists can be too long for an address. It saves nothing.
pub fn add_routes(edit router: http.Router<Text>) {
  // The body has room for a visit's 16 MiB of held layers, the 100,000 in its longest `fetch`, and
  // 100,000 contents to skip.
  large = http.Options { max_body: 32 << 20, memory: 4 << 30, cpu: 60s }
  router.with(large, group => group.stream("POST /top-ups", download))
}

// The last three fields are for going on after a download broke off. They leave out the contents up
// to `after`, those in `skip`, and those past `through`. With `through`, a `skip` that's too long
// for one request can be spread over several.
pub data TopUpRequest is Json {
  layers: List<Digest>,
  held: List<Digest> = [],
  after: Digest? = none,
  skip: List<Digest> = [],
  through: Digest? = none,
}

// Each file's path is its hash, and `bytes` is the size of their archive.
pub data TopUp { files: List<File>, bytes: Size }

fn download(_: SignedIn<Text>, edit out: http.Stream, request: Request, wanted: TopUpRequest) {
  claim before downloads.send_archive(_, _, files, bytes) {
    any plan(_, asked) returned made {
      identical(asked, wanted) and files == made.files and bytes == made.bytes
    }
  }

  top_up = database.read(request, state => plan(state, wanted))
  downloads.send_archive(edit out, "top-up.tar", top_up.files, top_up.bytes)
}

spec fn has_file(state: State, id: Digest, file: FileId) -> Bool {
  state.layers.row(id) is some(layer) and layer.files.has(file)
}

// The layer has this content, under whatever path.
pub spec fn has_content(state: State, id: Digest, sha256: Digest) -> Bool {
  any file: FileId {
    has_file(state, id, file) and state.files.row(file)?.sha256 == sha256
  }
}

spec fn is_in(state: State, ids: [Digest], sha256: Digest) -> Bool {
  any id in ids { has_content(state, id, sha256) }
}

spec fn is_lacking(state: State, wanted: TopUpRequest, sha256: Digest) -> Bool {
  is_in(state, wanted.layers, sha256)
    and not is_in(state, wanted.held, sha256)
    and not wanted.skip.has(sha256)
    and (if wanted.after is some(last) { sha256 > last })
    and (if wanted.through is some(last) { sha256 <= last })
}

spec fn are_ascending(hashes: [Digest]) -> Bool {
  every j in 0..hashes.size {
    every i in 0..j { hashes[i] < hashes[j] }
  }
}

spec fn TopUp.contents(self) -> [Digest] { @files.map(file => file.sha256) }

// It has just the contents that are lacking, in ascending order, with their true sizes and no
// marks.
pub spec fn TopUp.answers(self, state: State, wanted: TopUpRequest) -> Bool {
  (every sha256: Digest { @contents().has(sha256) == is_lacking(state, wanted, sha256) })
    and are_ascending(@contents())
    and (every file in @files {
      file.path == file.sha256
        and not file.executable
        and state.contents.row(file.sha256)?.size == file.size
    })
    and @bytes == archive.length_of(@files)
}

pub fn plan(state: State, wanted: TopUpRequest) -> TopUp {
  claim succeeds == every id in wanted.layers { state.layers.row(id) is not none }
  claim if succeeds { result.answers(state, wanted) }

  // Nobody is left unable to rebuild a layer, and nobody downloads a content twice.
  claim if succeeds and wanted.after is none and wanted.through is none {
    every id in wanted.layers {
      every sha256: Digest {
        if has_content(state, id, sha256) {
          result.contents().has(sha256)
            or is_in(state, wanted.held, sha256)
            or wanted.skip.has(sha256)
        }
      }
    }
  }

  claim if succeeds { result.files.all_distinct(file => file.sha256) }

  for id in wanted.layers {
    if not state.layers.has(id) {
      fail error.with_field(error.not_found("no layer has this id"), id)
    }
  }

  lacking = lacking_contents(state, wanted)
  files = lacking.map(sha256 => File { path: sha256, sha256, size: state.content(sha256).size })
  prove files.map(file => file.sha256) == lacking
  TopUp { files, bytes: archive.length(files) }
}

fn lacking_contents(state: State, wanted: TopUpRequest) -> List<Digest> {
  claim every sha256: Digest { result.has(sha256) == is_lacking(state, wanted, sha256) }
  claim are_ascending(result)

  var unwanted = contents_in(state, wanted.held)
  unwanted.extend(wanted.skip)
  var lacking = contents_in(state, wanted.layers).difference(unwanted)
  if wanted.after is some(last) { lacking.retain(sha256 => sha256 > last) }
  if wanted.through is some(last) { lacking.retain(sha256 => sha256 <= last) }
  in_order(lacking)
}

// These are just the held layers that share a content with a needed one, in ascending order.
pub spec fn are_sources(ids: [Digest], state: State, needed: [Digest], held: [Digest]) -> Bool {
  are_ascending(ids) and every id: Digest {
    ids.has(id) == (held.has(id) and shares_content(state, id, needed))
  }
}

spec fn shares_content(state: State, id: Digest, others: [Digest]) -> Bool {
  any sha256: Digest {
    has_content(state, id, sha256) and is_in(state, others, sha256)
  }
}

pub fn sources(state: State, needed: [Digest], held: [Digest]) -> List<Digest> {
  claim are_sources(result, state, needed, held)

  contents = contents_in(state, needed)
  useful = files_in(state, held).filter(file => contents.has(state.file(file).sha256))
  prove every file: FileId {
    useful.has(file)
      == ((any id in held { has_file(state, id, file) })
        and state.files.row(file) is some(known)
        and is_in(state, needed, known.sha256))
  }

  prove every id in held {
    shares_content(state, id, needed)
      == any file: FileId { has_file(state, id, file) and useful.has(file) }
  }

  found = Set.of(held).filter(id => has_any_of(state, id, useful))
  prove every id: Digest {
    found.has(id) == (held.has(id) and shares_content(state, id, needed))
  }

  in_order(found)
}

fn has_any_of(state: State, id: Digest, files: Set<FileId>) -> Bool {
  claim result == any file: FileId { has_file(state, id, file) and files.has(file) }

  state.layers.get(id) is some(layer) and layer.files.any(file => files.has(file))
}

fn in_order(take hashes: Set<Digest>) -> List<Digest> {
  claim are_ascending(result)
  claim every hash: Digest { result.has(hash) == (old hashes).has(hash) }

  var list = hashes.into_list()
  list.sort()
  list
}

fn contents_in(state: State, ids: [Digest]) -> Set<Digest> {
  claim every sha256: Digest { result.has(sha256) == is_in(state, ids, sha256) }

  files = files_in(state, ids).into_list()
  prove every file: FileId {
    files.has(file) == any id in ids { has_file(state, id, file) }
  }

  var found = Set<Digest>()
  for done, file in files {
    invariant every sha256: Digest {
      found.has(sha256) == any seen in files[..done] { state.files.row(seen)?.sha256 == sha256 }
    }

    found.add(state.file(file).sha256)
  }

  found
}

// Layers can have most of their files in common, and a number is much cheaper to compare than a
// hash, so repeats are dropped here first. An unknown layer has no files.
fn files_in(state: State, ids: [Digest]) -> Set<FileId> {
  claim every file: FileId {
    result.has(file) == any id in ids { has_file(state, id, file) }
  }

  distinct = Set.of(ids).into_list()
  var found = Set<FileId>()
  for done, id in distinct {
    invariant every file: FileId {
      found.has(file) == any seen in distinct[..done] { has_file(state, seen, file) }
    }

    if state.layers.get(id) is some(layer) { found.extend(layer.files) }
  }

  found
}
