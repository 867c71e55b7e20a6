// The route that turns uploaded setups into layers.
import error
import json { Json }
import server/http { Request, Response, Staff }
import server/verbs { Verbs }
import ./planning
import ./plans { Plan }
import ./state { database, LayerLimit, SetupName, State }

pub fn add_routes(edit router: http.Router<Text>) {
  slow = http.Options { memory: 4 << 30, cpu: 60s, time_limit: 10m }
  router.with(slow, group => group.write("POST /publications", publish))
}

// A `layer_limit` becomes the whole store's. It's changed here, so that setups can be brought under
// a lower one at the same moment. That may take all of them, so only the body's size limits
// `setups`.
data Publication is Json {
  setups: List<SetupName>,
  layer_limit: LayerLimit? = none,
  regroup: Bool = false,
}

// What the named setups' layers add up to: all of them, the ones that weren't published before, and
// with each counted once for every setup that has it.
data Summary is Json { layer_count: Int, bytes: Int, new_bytes: Int, bytes_without_sharing: Int }

fn summarize(state: State, plan: Plan) -> Summary {
  var summary = Summary {
    layer_count: plan.layers.size,
    bytes: 0,
    new_bytes: 0,
    bytes_without_sharing: 0,
  }

  for id, layer in plan.layers {
    summary.bytes += layer.bytes
    if not state.layers.has(id) { summary.new_bytes += layer.bytes }
  }

  for _, setup in plan.setups {
    summary.bytes_without_sharing += setup.layers.sum(id => plan.layers[id].bytes)
  }

  summary
}

// Fails unless the plan suits the state as it is now, which may have changed during planning.
fn check_still_applies(state: State, publication: Publication, plan: Plan) {
  claim if succeeds {
    every name, setup in plan.setups { state.uploads.row(name) == setup.upload.value }
  }

  claim if succeeds {
    every name: SetupName {
      if state.published.row(name) is some(setup) {
        setup.layers.size <= plan.limit or publication.setups.has(name)
      }
    }
  }

  claim if succeeds and not publication.regroup {
    every name, setup in plan.setups {
      if state.is_up_to_date(name, plan.limit) { state.published.row(name)?.layers == setup.layers }
    }
  }

  if publication.layer_limit is none and plan.limit != state.layer_limit {
    fail error.conflict(
      "The layer limit was changed meanwhile, so publish again.",
      code: "limit_changed",
    )
  }

  for name, setup in plan.setups {
    has_same_files = state.uploads.read(name, upload => upload == setup.upload.value) == true

    // A plan keeps layers that are up to date, so any others came from a publication since then.
    was_overtaken = state.published.get(name) is some(now)
      and now.version == setup.upload.version
      and now.layers.size <= plan.limit
      and now.layers != setup.layers

    if not has_same_files or (was_overtaken and not publication.regroup) {
      reason = error.conflict("was changed meanwhile, so publish it again", code: "setup_changed")
      fail error.with_field(reason, name)
    }
  }

  named = Set.of(publication.setups)
  for (name, setup) in state.published.all().to_list() {
    if setup.layers.size > plan.limit and not named.has(name) {
      reason = error.conflict("is over the new limit, so publish it too", code: "over_limit")
      fail error.with_field(reason, name)
    }
  }
}

// Planning is slow, so it's done before the change, which other writers have to wait for.
fn publish(caller: Staff<Text>, request: Request, publication: Publication) -> Response {
  // It plans for the setups and the limit that were asked for, and saves that plan.
  claim before planning.plan(state, planned, limit, _) {
    limit == (publication.layer_limit else state.layer_limit)
      and every name: SetupName { planned.has(name) == publication.setups.has(name) }
  }

  claim before Plan.save(saved, _, _) {
    any planning.plan(_, _, _, _) returned made { identical(made, saved) }
  }

  // The order and any repeats of the names make no difference to the layers.
  var names = publication.setups.sorted()
  names.dedup()
  plan = database.read(request, state => {
    limit = publication.layer_limit else state.layer_limit
    planning.plan(state, names, limit, publication.regroup)
  })

  database.write(request, caller, (state, _) => {
    // The setups that the request names get the plan's layers, which are exactly their uploads. No
    // other setup is touched.
    claim if succeeds {
      every name in publication.setups {
        state.published.row(name) == plan.published(name) and state.has_exact_layers(name)
      }
    }

    claim every name: SetupName {
      publication.setups.has(name) or state.published.row(name) == (old state).published.row(name)
    }

    // Technicians never have to fetch a setup again for no reason, whatever ran during planning.
    claim every name: SetupName {
      if succeeds
          and not publication.regroup
          and (old state).is_up_to_date(name, state.layer_limit) {
        state.published.row(name) == (old state).published.row(name)
      }
    }

    claim identical(state.uploads, old state.uploads)

    check_still_applies(state, publication, plan)
    summary = summarize(state, plan)
    plan.save(edit state, publication.setups)
    http.json_of(200, summary)
  })
}
