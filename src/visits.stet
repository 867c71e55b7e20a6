// The route that tells a technician what to fetch for a school visit.
import error
import json { Json }
import server/http { Request, SignedIn }
import server/verbs { Verbs }
import ./digest { Digest }
import ./state { database, SetupName, State }
import ./top_ups { TopUp, TopUpRequest }

// It's a POST because the lists can be too long for an address. It saves nothing.
pub fn add_routes(edit router: http.Router<Text>) {
  // The body has room for twice the 100,000 layers that a visit can need.
  large = http.Options { max_body: 16 << 20, memory: 4 << 30, cpu: 10s }
  router.with(large, group => group.read("POST /visits", show))
}

type SetupNames = List<SetupName> where it.size <= 1_000, "may name at most 1,000 setups"
data Visit is Json { setups: SetupNames, held: List<Digest> = [], top_up: Bool = false }

data NeededSetup { name: SetupName, version: Digest, layers: List<Digest> }
data Download { id: Digest, bytes: Size }

// `spare` is the held layers that this visit doesn't need, which the technician can leave behind.
// The last two fields are only there if the visit asks about a top-up.
data FetchList is Json {
  setups: List<NeededSetup>,
  fetch: List<Download>,
  fetch_bytes: Int,
  spare: List<Digest>,
  top_up_bytes: Size? = none,
  sources: List<Digest>? = none,
}

fn show(_: SignedIn<Text>, request: Request, visit: Visit) -> FetchList {
  claim if succeeds {
    any fetch_list(_, asked) returned made { identical(asked, visit) and identical(made, result) }
  }

  database.read(request, state => fetch_list(state, visit))
}

spec fn is_needed(state: State, visit: Visit, id: Digest) -> Bool {
  any name in visit.setups {
    state.published.row(name) is some(setup) and setup.layers.has(id)
  }
}

spec fn FetchList.ids_to_fetch(self) -> [Digest] { @fetch.map(item => item.id) }

fn fetch_list(state: State, visit: Visit) -> FetchList {
  claim succeeds == every name in visit.setups { state.published.row(name) is not none }

  // Each setup that was named comes back in its place, with its own version and list of layers.
  claim if succeeds {
    result.setups.size == visit.setups.size and every i, listed in result.setups {
      listed.name == visit.setups[i]
        and state.published.row(listed.name) is some(setup)
        and listed.version == setup.version
        and listed.layers == setup.layers
    }
  }

  // Nobody arrives at a school without a layer because they weren't told to fetch it.
  claim if succeeds {
    every id: Digest {
      if is_needed(state, visit, id) { visit.held.has(id) or result.ids_to_fetch().has(id) }
    }
  }

  // Nobody fetches a layer twice, or one that they don't need or already hold.
  claim if succeeds {
    result.ids_to_fetch().all_distinct(id => id) and every id in result.ids_to_fetch() {
      is_needed(state, visit, id) and not visit.held.has(id)
    }
  }

  // The spare layers are just those that are held and not needed, once each. So nobody leaves
  // behind one that they need.
  claim if succeeds {
    result.spare.all_distinct(id => id) and every id: Digest {
      result.spare.has(id) == (visit.held.has(id) and not is_needed(state, visit, id))
    }
  }

  // Each size is that layer's, and the total is their sum.
  claim if succeeds {
    result.fetch_bytes == result.fetch.sum(item => item.bytes)
      and every item in result.fetch { state.layers.row(item.id)?.bytes == item.bytes }
  }

  // If it's asked, and only then, it describes the top-up for its own `fetch` and `held`.
  claim if succeeds and not visit.top_up { result.top_up_bytes is none and result.sources is none }
  claim if succeeds and visit.top_up {
    result.sources is some(ids)
      and top_ups.are_sources(ids, state, result.ids_to_fetch(), visit.held)
      and any top_up: TopUp {
        top_up.answers(state, TopUpRequest { layers: result.ids_to_fetch(), held: visit.held })
          and result.top_up_bytes == top_up.bytes
      }
  }

  setups = visit.setups.map(name => needed_setup(state, name))
  needed = setups.flat_map(setup => setup.layers)
  lacking = difference(needed, visit.held)
  fetch = lacking.map(id => Download { id, bytes: state.layer(id).bytes })
  fetch_bytes = fetch.sum(download => download.bytes)
  var list = FetchList { setups, fetch, fetch_bytes, spare: difference(visit.held, needed) }
  if visit.top_up {
    list.top_up_bytes =
      top_ups.plan(state, TopUpRequest { layers: lacking, held: visit.held }).bytes
    list.sources = top_ups.sources(state, lacking, visit.held)
  }

  list
}

fn needed_setup(state: State, name: SetupName) -> NeededSetup {
  published = state.published.get(name)
    else fail error.with_field(error.not_found("no published setup has this name"), name)

  NeededSetup { name, version: published.version, layers: published.layers }
}

// Returns each of `ids` that isn't in `excluded`, once.
fn difference(ids: [Digest], excluded: [Digest]) -> List<Digest> {
  claim every id: Digest { result.has(id) == (ids.has(id) and not excluded.has(id)) }
  claim result.all_distinct(id => id)

  var seen = Set.of(excluded), found = List<Digest>()
  for done, id in ids {
    invariant every other: Digest { seen.has(other) == (excluded.has(other) or found.has(other)) }

    // The first claim holds of the ids that are done.
    invariant every other: Digest {
      found.has(other) == (ids[..done].has(other) and not excluded.has(other))
    }

    if seen.add(id) { found.push(id) }
  }

  found
}
