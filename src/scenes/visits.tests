// POST /visits
import json
import server/scenarios { anonymous }
import /src/main { with_server }
import ./client { fetched_ids, publish, top_up, upload, visit }
import ./notation { hash_of, layer_id }
import ./samples { Sample, has_just, publish_samples, system_files }

with scenarios

test "a visit lists each layer that's needed and not held, once" {
  with_server(() => {
    apps = [("art", "paint"), ("math", "graphs"), ("music", "piano")]
    for (name, app) in apps { _ = upload(name, ["os=kernel", "app={app}"]) }
    _ = publish(["art", "math", "music"])
    (os, paint) = (layer_id(["os=kernel"]), layer_id(["app=paint"]))
    (graphs, piano) = (layer_id(["app=graphs"]), layer_id(["app=piano"]))

    empty_handed = visit(["art", "math", "art"], [])
    expect fetched_ids(empty_handed) == [os, paint, graphs].sorted()
    expect empty_handed.int_at("fetch_bytes") == 3 * 2048
    expect empty_handed.json_at("setups.1.layers") == json.encode([os, graphs].sorted())

    unknown = hash_of("some other store's layer")
    stocked = visit(["art", "math"], [piano, os, unknown, piano])
    expect fetched_ids(stocked) == [paint, graphs].sorted()
    expect stocked.json_at("spare") == json.encode([piano, unknown])
    expect visit(["art"], [paint, os]).int_at("fetch_bytes") == 0
  })
}

test "a visit is refused if one of its setups isn't published" {
  with_server(() => {
    for name in ["art", "math"] { _ = upload(name, ["os=kernel"]) }
    _ = publish(["art"])
    for name in ["math", "music"] {
      refused = visit(["art", name], [])
      expect refused.status() == 404 and refused.text_at("field") == name
    }

    expect anonymous().post("/visits", `{"setups":["art"]}`).status() == 401
  })
}

test "a visit names at most 1,000 setups, counting repeats" {
  with_server(() => {
    _ = upload("art", ["a=tea"])
    _ = publish(["art"])
    expect visit(List.filled<Text>(1_000, "art"), []).status() == 200
    expect visit(List.filled<Text>(1_001, "art"), []).status() == 400
  })
}

test "a visit gives its top-up's length and sources, only if it's asked to" {
  with_server(() => {
    names: List<Text> = ["art", "math"]
    first_layers = publish_samples(:b)
    new = visit(names, [], top_up: true)
    expect new.int_at("fetch.size") == 3 and new.int_at("fetch_bytes") == 1_009_664
    expect new.int_at("top_up_bytes") == 1_006_080 and new.json_at("sources") == "[]"
    expect visit(names, []).body == new.body.replace(`,"top_up_bytes":1006080,"sources":[]`, "")

    second_layers = publish_samples(:c)
    changed = visit(names, first_layers, top_up: true)
    old_system = json.encode([layer_id(system_files(:b))])
    expect changed.int_at("fetch_bytes") == 1_005_568 and changed.int_at("top_up_bytes") == 3_584
    expect changed.json_at("sources") == old_system and changed.json_at("spare") == old_system
    expect has_just(top_up(fetched_ids(changed), first_layers), [:c])

    d = Sample.d.content()
    _ = upload("art", system_files(:c) + ["bin/paint={d}"])
    _ = publish(["art"])
    moved = visit(names, second_layers, top_up: true)
    paint = layer_id(["paint={d}"])
    demo = layer_id(["demo={d}", "graph={Sample.e.content()}"])
    expect second_layers.size == 4
    expect moved.int_at("fetch_bytes") == 2_560 and moved.int_at("top_up_bytes") == 1_024
    expect moved.json_at("sources") == json.encode([paint, demo].sorted())
    expect moved.json_at("spare") == json.encode([paint])
  })
}
