// POST /top-ups
import json
import server/scenarios
import /src/main { with_server }
import ./client {
  download, fetched_ids, layers_of, publish, put_content, staff, top_up, upload, visit,
}
import ./notation { content_of, hash_of, layer_id, unpack }
import ./samples {
  Damage, FilePicks, Sample, damage_content, has_just, named_by_hash, picked_files, publish_samples,
}

with scenarios

// The contents in these layers' own downloads, with any repeats.
fn contents_of(ids: [Text]) -> List<Text> {
  ids.flat_map(id => download(id).map(file => Text(content_of(file))))
}

// Eight contents, of which one is empty. A quarter of the choices are executable.
fn varied_files() -> List<Text?> {
  List.filled_by<Text?>(32, i => "{if i / 8 == 1 { "*" } else { "" }}={"x".repeat(200 * (i % 8))}")
}

type HeldPicks = List<u8> where it.size <= 6

test "a top-up has each content once, in the order of their hashes" {
  with_server(() => {
    ids = publish_samples(:b)
    whole = top_up(ids, [])
    expect has_just(whole, [:d, :e, :a, :b])
    expect whole.bytes().size == 1_006_080 and whole.header("content-length") == "1006080"
    expect top_up(ids + ids, ["0".repeat(64)]).bytes() == whole.bytes()

    without_held = json.object().put("layers", ids).finish()
    expect staff().post("/top-ups", without_held).bytes() == whole.bytes()
  })
}

test "a top-up goes on after any hash" {
  with_server(() => {
    ids = publish_samples(:b)
    for after in [hash_of(Sample.e.content()), "8".repeat(64)] {
      rest = top_up(ids, [], after)
      expect has_just(rest, [:a, :b]) and rest.bytes().size == 1_003_520
    }

    expect top_up(ids, [], hash_of(Sample.b.content())).bytes() == List.filled(1024, u8(0))
  })
}

test "a top-up skips any contents, and can end at any hash" {
  with_server(() => {
    ids = publish_samples(:b)
    (a, b, c, e) = (Sample.a.hash(), Sample.b.hash(), Sample.c.hash(), Sample.e.hash())

    // The store doesn't have c.
    expect has_just(top_up(ids, [], skip: [a, c, e, a]), [:d, :b])
    expect has_just(top_up(ids, [], through: e), [:d, :e])
    expect has_just(top_up(ids, [], through: "8".repeat(64)), [:d, :e])
    expect has_just(top_up(ids, [], Sample.d.hash(), [a], b), [:e, :b])
    expect has_just(top_up(ids, [], e, [], e), []) and has_just(top_up(ids, [], b, [], e), [])
    expect top_up(ids, [], skip: ["zz"]).status() == 400
    expect top_up(ids, [], through: "zz").status() == 400
  })
}

test "a top-up leaves out what's held, under whatever path" {
  with_server(() => {
    held = publish_samples(:b)
    ids = publish_samples(:c)
    expect has_just(top_up(ids, held), [:c]) and top_up(ids, held).bytes().size == 3_584
    expect has_just(top_up(ids, [layer_id(["paint={Sample.d.content()}"])]), [:c, :e, :a])
    expect has_just(top_up(ids, ids), []) and has_just(top_up([], held), [])
  })
}

test "a top-up is refused for its first unknown layer, or a bad hash" {
  with_server(() => {
    ids = publish_samples(:b)
    unknown: List<Text> = ["f".repeat(64), "0".repeat(64)]
    for sent in [unknown, unknown.reversed()] {
      refused = top_up(ids + sent, sent)
      expect refused.status() == 404 and refused.text_at("field") == sent[0]
    }

    expect top_up(ids, [], "zz").status() == 400
  })
}

test "a top-up is shorter than its visit said if a held layer is first published in between" {
  with_server(() => {
    _ = upload("art", ["a=tea"])
    _ = publish(["art"])
    held = [layer_id(["b=tea"])]
    visited = visit(["art"], held, top_up: true)
    sources = json.decode<List<Text>>(visited.json_at("sources"))
    expect visited.int_at("top_up_bytes") == 2_048 and sources.is_empty()

    _ = upload("math", ["b=tea"])
    _ = publish(["math"])
    expect top_up(fetched_ids(visited), held).bytes().size == 1_024
    expect top_up(fetched_ids(visited), sources).bytes().size == 2_048
  })
}

test "a top-up with a damaged content gets 500, or breaks off if it has begun" {
  with_server(() => {
    contents = ["x".repeat(400 * 512), "y".repeat(400 * 512)]
    _ = upload("art", ["a=tea"])
    _ = upload("math", ["a={contents[0]}", "b={contents[1]}"])
    _ = publish(["art", "math"])
    intact = top_up(layers_of("math"), []).bytes()

    for damage in Damage.all {
      damage_content("tea", damage)
      expect top_up(layers_of("art"), []).status() == 500
      _ = put_content(staff(), "tea")
    }

    // The download has begun by the time that it gets to the second of them.
    last = contents.max_by(content => hash_of(content)) else panic("there are two")
    for damage in Damage.all {
      damage_content(last, damage)
      broken = top_up(layers_of("math"), [])
      expect broken.end is :truncated and broken.bytes().size < intact.size

      _ = put_content(staff(), last)
      expect top_up(layers_of("math"), []).bytes() == intact
    }
  })
}

test "a top-up is what the layers' own downloads say is lacking" (
  versions: [FilePicks; 4],
  picks: HeldPicks,
) {
  set_time_limit(120s)
  with_server(() => {
    names: List<Text> = ["art", "math"]
    var known = List<Text>()
    for round in 0..2 {
      for i, name in names {
        _ = upload(name, picked_files(versions[2 * round + i], varied_files()))
      }

      _ = publish(names)
      known.append(fetched_ids(visit(names, [])))
    }

    held = picks.map(pick => known[pick % known.size])
    held_with_unknown = held + [hash_of("some other store's layer")]
    visited = visit(names, held_with_unknown, top_up: true)
    fetch = fetched_ids(visited)
    (needed, have) = (contents_of(fetch), contents_of(held))
    lacking = named_by_hash(Set.of(needed.filter(content => not have.has(content))).keys()).sorted()
    sent = top_up(fetch, held_with_unknown).bytes()
    expect unpack(sent) == lacking and sent.size == visited.int_at("top_up_bytes")

    sources = held.filter(id => contents_of([id]).any(content => needed.has(content)))
    expect visited.json_at("sources") == json.encode(Set.of(sources).keys().sorted())
    expect top_up(fetch, sources).bytes() == sent

    for i, file in lacking {
      hash = Text(file.cut('=').0)
      expect unpack(top_up(fetch, held, hash).bytes()) == lacking[i + 1..]
      expect unpack(top_up(fetch, held, through: hash).bytes()) == lacking[..i + 1]
      expect unpack(top_up(fetch, held, skip: [hash]).bytes()) == lacking.filter(it => it != file)
    }
  })
}
