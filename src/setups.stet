// The routes that upload, show and remove setups.
import error
import json { Json }
import server/http { Request, Response, SignedIn, Staff }
import server/verbs { Verbs }
import ./digest { Digest }
import ./manifests { Manifest, MissingContents }
import ./state { database, FileId, SetupName, State, Upload }

// Other writers wait for a change, so a setup's files are numbered a batch at a time.
const files_per_change = 5_000

pub fn add_routes(edit router: http.Router<Text>) {
  router.read("GET /setups", list)
  router.read("GET /setups/:name", show)
  router.write("DELETE /setups/:name", remove)

  large = http.Options { max_body: 64 << 20, memory: 1 << 30, cpu: 10s, time_limit: 10m }
  router.with(large, group => group.write("PUT /setups/:name", upload))
}

// The two versions differ while an upload is waiting to be published.
data SetupView {
  name: Text,
  uploaded_version: Text,
  published_version: Text?,
  layers: List<Digest>?,
}

SetupView is Json { writes_null = true }

fn view(state: State, name: SetupName, upload: Upload) -> SetupView {
  published = state.published.get(name)
  SetupView {
    name,
    uploaded_version: upload.version,
    published_version: published?.version,
    layers: published?.layers,
  }
}

fn show(_: SignedIn<Text>, request: Request, name: SetupName) -> SetupView {
  database.read(request, state => view(state, name, error.found(state.uploads.get(name))))
}

type PageSize = Int where 1 <= it <= 200
data Wanted is http.Query { from: Text = "", limit: PageSize = 50 }

data SetupPage { layer_limit: Int, setups: List<SetupView>, next: Text? }
SetupPage is Json { writes_null = true }

fn list(_: SignedIn<Text>, request: Request, wanted: Wanted) -> SetupPage {
  database.read(request, state => {
    page = state.uploads.all()
      .page(wanted.from, wanted.limit, (name, row) => some(view(state, name, row)))
    SetupPage { layer_limit: state.layer_limit, setups: page.items, next: page.next }
  })
}

fn upload(caller: Staff<Text>, request: Request, name: SetupName, manifest: Manifest) -> Response {
  // Contents are never removed, so they're still there when the setup is saved.
  sent = database.read(request, state => manifest.check(state)) catch MissingContents(e) {
    return http.json(409, json.encode(e))
  }

  var ids = List<FileId>()
  for batch in sent.files.chunks(files_per_change) {
    ids.append(database.change(caller, (state, _) => state.number_files(batch)))
  }

  ids.sort()
  new_upload = Upload { version: sent.version, files: ids }
  database.write(request, caller, (state, _) => {
    // An upload changes nobody's downloads, not even its own setup's.
    claim state.differs_only_in(old state, name)
    claim identical(state.published, old state.published)

    state.uploads.put(name, new_upload)
    http.json_of(200, view(state, name, new_upload))
  })
}

// The setup's layers stay, since other setups or a technician's list may name them.
fn remove(caller: Staff<Text>, request: Request, name: SetupName) -> Response {
  database.write(request, caller, (state, _) => {
    claim state.differs_only_in(old state, name)
    claim if succeeds {
      state.uploads.row(name) is none and state.published.row(name) is none
    }

    if not state.uploads.has(name) { fail error.not_found() }
    state.uploads.remove(name)
    state.published.remove(name)
    http.empty(204)
  })
}
