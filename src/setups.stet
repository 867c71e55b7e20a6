// The routes that upload, show and remove setups.
import error
import json { Json }
import server/http { Request, Response, SignedIn, Staff }
import server/verbs { Verbs }
import ./digest { Digest }
import ./manifests { Manifest, MissingContents }
import ./numbering { Numbered }
import ./state { database, FileId, SetupName, State, Upload }

pub fn add_routes(edit router: http.Router<Text>) {
  router.read("GET /setups", list)
  router.read("GET /setups/:name", show)
  router.write("DELETE /setups/:name", remove)

  large = http.Options { max_body: 64 << 20, memory: 1 << 30, cpu: 10s, time_limit: 10m }
  router.with(large, group => group.write("PUT /setups/:name", upload))
}

// The two versions differ while an upload is waiting to be published.
data SetupView {
  name: Text,
  uploaded_version: Text,
  published_version: Text?,
  layers: List<Digest>?,
}

SetupView is Json { writes_null = true }

fn view(state: State, name: SetupName, upload: Upload) -> SetupView {
  published = state.published.get(name)
  SetupView {
    name,
    uploaded_version: upload.version,
    published_version: published?.version,
    layers: published?.layers,
  }
}

fn show(_: SignedIn<Text>, request: Request, name: SetupName) -> SetupView {
  database.read(request, state => view(state, name, error.found(state.uploads.get(name))))
}

type PageSize = Int where 1 <= it <= 200
data PageQuery is http.Query { from: Text = "", limit: PageSize = 50 }

data SetupPage { layer_limit: Int, setups: List<SetupView>, next: Text? }
SetupPage is Json { writes_null = true }

fn list(_: SignedIn<Text>, request: Request, query: PageQuery) -> SetupPage {
  database.read(request, state => {
    page =
      state.uploads.all().page(query.from, query.limit, (name, row) => some(view(state, name, row)))
    SetupPage { layer_limit: state.layer_limit, setups: page.items, next: page.next }
  })
}

fn upload(caller: Staff<Text>, request: Request, name: SetupName, manifest: Manifest) -> Response {
  // It saves nothing but the manifest's files, and only under the name in the address.
  claim before numbering.number(_, set) { manifest.lists(set.files) }
  claim before Numbered.save(saved, _, saved_name) {
    saved_name == name and any numbering.number(_, _) returned made { identical(made, saved) }
  }

  // Contents are never removed, so they're still there when the setup is saved.
  sent = database.read(request, state => manifest.check(state)) catch MissingContents(e) {
    return http.json(409, json.encode(e))
  }

  numbered = numbering.number(caller, sent)
  database.write(request, caller, (state, _) => {
    // An upload changes nobody's downloads, not even its own setup's.
    claim state.differs_only_in(old state, name)
    claim identical(state.published, old state.published)

    // The saved upload has the files that were sent.
    claim if numbered.was_made_before(state) {
      state.uploads.row(name) is some(saved) and numbering.is_upload_of(state, saved, numbered.sent)
    }

    numbered.save(edit state, name)
    http.json_of(200, view(state, name, numbered.upload))
  })
}

// The setup's layers stay, since other setups or a technician's list may name them.
fn remove(caller: Staff<Text>, request: Request, name: SetupName) -> Response {
  database.write(request, caller, (state, _) => {
    claim state.differs_only_in(old state, name)
    claim if succeeds {
      state.uploads.row(name) is none and state.published.row(name) is none
    }

    if not state.uploads.has(name) { fail error.not_found() }
    state.uploads.remove(name)
    state.published.remove(name)
    http.empty(204)
  })
}
