// POST /publications
import json
import tasks
import server/scenarios { kill, start }
import /src/main { with_server }
import ./client {
  download, fetched_ids, install, layer_limit, layers_of, publish, put_setup, staff, technician,
  upload, visit,
}
import ./notation { layer_id }
import ./samples { upload_art_and_math }

with scenarios

test "setups that are published together share a layer" {
  with_server(() => {
    version = upload("art", ["os=kernel", "app=paint"])
    _ = upload("math", ["os=kernel", "app=graphs"])
    expect technician().get("/setups/art").json_at("layers") == "null"

    // A layer of one small file takes 2,048 bytes.
    summary = publish(["art", "math", "art"])
    expect summary.body
      == `{"layer_count":3,"bytes":6144,"new_bytes":6144,"bytes_without_sharing":8192}`
    expect layers_of("art") == [layer_id(["os=kernel"]), layer_id(["app=paint"])].sorted()
    expect layers_of("math") == [layer_id(["os=kernel"]), layer_id(["app=graphs"])].sorted()
    expect technician().get("/setups/art").text_at("published_version") == version
  })
}

test "setups that are published one at a time come to share a layer" {
  with_server(() => {
    for name in ["art", "math", "music"] {
      _ = upload(name, ["app={name}", "os=kernel"])
      _ = publish([name])
    }

    expect layers_of("art") == [layer_id(["app=art", "os=kernel"])]
    expect ["math", "music"].all(name => layers_of(name).has(layer_id(["os=kernel"])))
  })
}

test "a publication that's refused publishes nothing" {
  with_server(() => {
    _ = upload("art", ["os=kernel"])
    refused = publish(["art", "music"])
    expect refused.status() == 404 and refused.text_at("field") == "music"
    expect technician().post("/publications", `{"setups":["art"]}`).status() == 403
    expect technician().get("/setups/art").json_at("published_version") == "null"
  })
}

test "an update reuses what it can, and alters no other setup or old layer" {
  with_server(() => {
    _ = upload("art", ["os=kernel", "app=paint"])
    _ = upload("math", ["os=kernel", "app=graphs"])
    _ = publish(["art", "math"])
    (art_before, math_before) = (layers_of("art"), layers_of("math"))

    _ = upload("art", ["os=kernel", "app=clay"])
    expect layers_of("art") == art_before
    expect publish(["art"]).int_at("new_bytes") == 2048
    expect fetched_ids(visit(["art"], art_before)) == [layer_id(["app=clay"])]
    expect layers_of("math") == math_before
    expect download(layer_id(["app=paint"])) == ["app=paint"]
    expect publish(["art", "math"]).int_at("new_bytes") == 0
  })
}

test "setups that mark a file differently each keep their own, in any order of publishing" {
  with_server(() => {
    expect upload("art", ["os=kernel", "run*=tea"]) != upload("math", ["os=kernel", "run=tea"])
    order: List<List<Text>> = [["art", "math"], ["art"], ["math"]]
    limit = each(1, 8)
    _ = publish(order[each(0..3)], limit)
    expect publish(["art", "math"]).status() == 200
    expect install("art") == ["os=kernel", "run*=tea"]
    expect install("math") == ["os=kernel", "run=tea"]
  })
}

test "changing only a mark gives a new layer, keeps the old one, and tops up nothing" {
  with_server(() => {
    (before, after): (Text, Text) = each(("run=tea", "run*=tea"), ("run*=tea", "run=tea"))
    _ = upload("art", [before])
    _ = publish(["art"])
    held = layers_of("art")
    _ = upload("art", [after])
    expect install("art") == [before]

    expect publish(["art"]).int_at("new_bytes") == 2_048
    expect install("art") == [after] and download(held[0]) == [before]
    visited = visit(["art"], held, top_up: true)
    expect fetched_ids(visited) == [layer_id([after])] and visited.int_at("top_up_bytes") == 1_024
    expect visited.json_at("sources") == json.encode(held)
  })
}

test "the limit is at most 100" {
  with_server(() => {
    _ = upload("art", ["a=tea"])
    _ = publish(["art"])
    expect publish([], limit: 100).status() == 200
    expect publish([], limit: 101).status() == 400 and layer_limit() == 100
  })
}

test "the limit is lowered only along with every setup that's over it" {
  with_server(() => {
    upload_art_and_math()
    _ = publish(["art", "math"])
    refused = publish(["art"], limit: 1)
    expect refused.status() == 409 and refused.text_at("error") == "over_limit"
    expect refused.text_at("field") == "math"
    expect publish([], limit: 0).status() == 400
    expect layer_limit() == 8 and layers_of("art").size == 2

    expect publish([], limit: 2).status() == 200 and layer_limit() == 2
    expect publish(["art", "math"], limit: 1).status() == 200
    kill()
    start([])
    expect layer_limit() == 1 and layers_of("art") == [layer_id(["app=art", "os=kernel"])]
  })
}

test "regrouping finds sharing that the setups' old layers hide" {
  with_server(() => {
    upload_art_and_math()
    _ = publish(["art", "math"], limit: 1)
    expect publish(["art", "math"], limit: 2).int_at("new_bytes") == 0

    regrouped = publish(["art", "math"], regroup: true)
    expect regrouped.int_at("layer_count") == 3
    expect ["art", "math"].all(name => layers_of(name).has(layer_id(["os=kernel"])))
  })
}

test "regrouping keeps a layer that a setup which isn't named also has" {
  with_server(() => {
    upload_art_and_math()
    _ = upload("spare", ["app=art", "os=kernel"])
    _ = publish(["art", "math", "spare"], limit: 1)
    (whole, os) = (layer_id(["app=art", "os=kernel"]), layer_id(["os=kernel"]))

    expect publish(["art", "math"], limit: 8, regroup: true).status() == 200
    expect layers_of("art") == [whole] and layers_of("spare") == [whole]
    expect layers_of("math") == [os, layer_id(["app=math"])].sorted()

    expect publish(["art", "math", "spare"], regroup: true).int_at("layer_count") == 3
    expect layers_of("art") == [os, layer_id(["app=art"])].sorted() and layers_of("math").has(os)
  })
}

test "a publication that races an upload publishes one whole version, or is refused" {
  with_server(() => {
    (first, second): (List<Text>, List<Text>) = (["a=1", "b=1"], ["a=2", "c=2"])
    second_version = upload("art", second)
    first_version = upload("art", first)
    replies = simulate(only: [], () => tasks.map_index(2, i => {
      if i == 0 { put_setup(staff(), "art", second) } else { publish(["art"]) }
    }))

    expect replies[0].text_at("uploaded_version") == second_version
    if replies[1].status() == 200 {
      version = technician().get("/setups/art").text_at("published_version")
      expect install("art") == if version == first_version { first } else { second }
    } else {
      expect replies[1].text_at("error") == "setup_changed" and visit(["art"], []).status() == 404
    }
  })
}

test "a publication that races a lower limit never leaves a setup over it" {
  with_server(() => {
    upload_art_and_math()
    replies = simulate(only: [], () => tasks.map_index(2, i => {
      if i == 0 { publish([], limit: 1) } else { publish(["art", "math"]) }
    }))

    (lowered, published) = (replies[0], replies[1])
    if lowered.status() != 200 {
      expect lowered.text_at("error") == "over_limit" and published.status() == 200
      expect layer_limit() == 8
    } else {
      expect layer_limit() == 1
      expect if published.status() == 200 {
        layers_of("art").size == 1
      } else {
        published.text_at("error") == "limit_changed"
      }
    }
  })
}

test "a publication that races a regrouping doesn't undo it" {
  with_server(() => {
    upload_art_and_math()
    _ = publish(["art", "math"], limit: 1)
    _ = publish([], limit: 2)
    replies = simulate(only: [], () => tasks.map_index(2, i => {
      if i == 0 { publish(["art", "math"], regroup: true) } else { publish(["art"]) }
    }))

    expect replies[0].status() == 200
    expect layers_of("art") == [layer_id(["os=kernel"]), layer_id(["app=art"])].sorted()
    expect replies[1].status() == 200 or replies[1].text_at("error") == "setup_changed"
  })
}

test "whatever fails, a publication is saved for all of its setups or for none" {
  with_server(() => {
    upload_art_and_math()
    reply = simulate(() => publish(["art", "math"]))
    statuses = [visit(["art"], []).status(), visit(["math"], []).status()]
    expect statuses == [200, 200] or (statuses == [404, 404] and reply.end is not :status(200))

    expect publish(["art", "math"]).status() == 200
    expect install("art") == ["app=art", "os=kernel"]
  })
}
