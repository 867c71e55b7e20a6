// The bytes of files. Each distinct content is kept once, in a file that's named by its hash.
import error
import io
import settings
import sha256 { Sha256 }
import server/http { Request, Staff }
import server/verbs { Verbs }
import ./digest { Digest }
import ./file_sets { max_content_bytes, ContentSize }
import ./state { database, Content }

pub type Folder { path: Path }

pub fn Folder.open(data: Path) -> Folder {
  path: Path = "{data}/contents"
  io.make_folders(path)
  Folder { path }
}

fn path_of(sha256: Digest) -> Path { "{settings.Given<Folder>.get().path}/{sha256}" }

pub fn add_routes(edit router: http.Router<Text>) {
  router.with(http.Options { max_body: max_content_bytes, stream_body: true }, group => {
    group.write_stream("PUT /contents/:sha256", upload)
  })
}

// The file gets its name only once all of it is on the disk and matches the hash, so a second
// upload can only replace it with the same bytes.
fn upload(caller: Staff<Text>, edit out: http.Stream, sha256: Digest, request: Request) {
  var hash = Sha256.new()
  io.save_with(path_of(sha256), add => {
    out.each_chunk(request, chunk => {
      hash.add(chunk)
      add(chunk)
    })

    if digest.finish(hash) != sha256 {
      fail error.bad_request("The body doesn't have that SHA-256 hash.", code: "wrong_hash")
    }
  })

  size = ContentSize.of(hash.size()) else panic("the route limits the body's size")
  database.change(caller, (state, _) => {
    if not state.contents.has(sha256) { state.contents.insert(sha256, Content { size }) }
  })

  out.send(http.empty(204))
}

// Passes a stored content to `add` in chunks. It fails at the end if the disk has damaged it, so
// that a download breaks off instead of seeming complete.
pub fn read(sha256: Digest, add: fn([u8]) fails error.Error) {
  file = io.open(path_of(sha256)) catch io.Error { reason: :missing, .. } {
    fail error.other("the content {sha256} is lost")
  }

  var hash = Sha256.new(), at: Size = 0
  while file.next_at(edit at) is some(chunk) {
    hash.add(chunk)
    add(chunk)
  }

  if digest.finish(hash) != sha256 { fail error.other("the content {sha256} is damaged") }
}
