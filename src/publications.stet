// The route that turns uploaded setups into layers.
import error
import json { Json }
import server/http { Request, Response, Staff }
import server/verbs { Verbs }
import ./planning
import ./state { database, Plan, SetupName, SetupNames, State }

pub fn add_routes(edit router: http.Router<Text>) {
  slow = http.Options { memory: 4 << 30, cpu: 60s, time_limit: 10m }
  router.with(slow, group => group.write("POST /publications", publish))
}

data Publication is Json { setups: SetupNames }

// What the named setups' layers add up to: all of them, the ones that weren't published before, and
// with each counted once for every setup that has it.
data Summary is Json { layer_count: Int, bytes: Int, new_bytes: Int, bytes_without_sharing: Int }

fn summarize(state: State, plan: Plan) -> Summary {
  var summary = Summary {
    layer_count: plan.layers.size,
    bytes: 0,
    new_bytes: 0,
    bytes_without_sharing: 0,
  }

  for id, layer in plan.layers {
    summary.bytes += layer.bytes
    if not state.layers.has(id) { summary.new_bytes += layer.bytes }
  }

  for _, setup in plan.setups {
    summary.bytes_without_sharing += setup.layers.sum(id => plan.layers[id].bytes)
  }

  summary
}

// Planning is slow, so it's done before the change, which has to check that the plan still applies.
fn publish(caller: Staff<Text>, request: Request, publication: Publication) -> Response {
  // The order and any repeats of the names make no difference to the layers.
  var names = publication.setups.sorted()
  names.dedup()
  plan = database.read(request, state => planning.plan(state, names, state.layer_limit))

  database.write(request, caller, (state, _) => {
    for name, setup in plan.setups {
      if state.uploads.read(name, upload => upload.version) != setup.version {
        reason = error.conflict("was changed meanwhile, so publish it again", code: "setup_changed")
        fail error.with_field(reason, name)
      }
    }

    summary = summarize(state, plan)
    state.publish(plan)
    http.json_of(200, summary)
  })
}
