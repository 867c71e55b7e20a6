// The route that tells a technician what to fetch for a school visit.
import error
import json { Json }
import server/http { Request, SignedIn }
import server/verbs { Verbs }
import ./digest { Digest }
import ./state { database, SetupName, SetupNames, State }

// It's a POST because the lists can be too long for an address. It saves nothing.
pub fn add_routes(edit router: http.Router<Text>) { router.read("POST /visits", show) }

data Visit is Json { setups: SetupNames, held: List<Digest> = [] }

data NeededSetup { name: SetupName, version: Digest, layers: List<Digest> }
data Download { id: Digest, bytes: Size }

// `spare` is the held layers that this visit doesn't need, which the technician can leave behind.
data FetchList is Json {
  setups: List<NeededSetup>,
  fetch: List<Download>,
  fetch_bytes: Int,
  spare: List<Digest>,
}

fn show(_: SignedIn<Text>, request: Request, visit: Visit) -> FetchList {
  database.read(request, state => fetch_list(state, visit))
}

fn fetch_list(state: State, visit: Visit) -> FetchList {
  setups = visit.setups.map(name => needed_setup(state, name))
  needed = setups.flat_map(setup => setup.layers)
  fetch = difference(needed, visit.held).map(id => Download { id, bytes: state.layer(id).bytes })
  fetch_bytes = fetch.sum(download => download.bytes)
  FetchList { setups, fetch, fetch_bytes, spare: difference(visit.held, needed) }
}

fn needed_setup(state: State, name: SetupName) -> NeededSetup {
  published = state.published.get(name)
    else fail error.with_field(error.not_found("no published setup has this name"), name)

  NeededSetup { name, version: published.version, layers: published.layers }
}

// Returns each of `ids` that isn't in `excluded`, once.
fn difference(ids: [Digest], excluded: [Digest]) -> List<Digest> {
  var seen = Set.of(excluded), found = List<Digest>()
  for id in ids {
    if seen.add(id) { found.push(id) }
  }

  found
}
