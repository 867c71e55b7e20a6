// GET /layers/:id and GET /layers/:id/tar
import server/scenarios { anonymous, kill, start }
import /src/main { with_server }
import ./client {
  archive_of, download, layers_of, publish, put_content, put_files, sent_file, staff, technician,
  top_up, upload,
}
import ./notation { hash_of, layer_id }
import ./samples { Damage, Sample, damage_content, has_just }

with scenarios

test "a layer is listed and downloaded in the order of its paths" {
  with_server(() => {
    files: List<Text> = [
      "a/empty=",
      "b={"x".repeat(512)}",
      "c={"y".repeat(70_000)}",
      "d=tea",
      "e=tea",
    ]
    _ = upload("art", ["d=tea"])
    _ = upload("art", files.reversed())
    _ = publish(["art"])
    id = layer_id(files)
    expect layers_of("art") == [id] and download(id) == files

    listed = technician().get("/layers/{id}")
    expect listed.int_at("bytes") == technician().get("/layers/{id}/tar").bytes().size
    expect listed.json_at("files.3") == `{"path":"d","sha256":"` + hash_of("tea") + `","size":3}`
    expect technician().get("/layers/{hash_of("tea")}/tar").status() == 404
    expect anonymous().get("/layers/{id}/tar").status() == 401
  })
}

test "an empty file is still listed with its size" {
  with_server(() => {
    _ = upload("art", ["a="])
    _ = publish(["art"])
    expect technician().get("/layers/{layer_id(["a="])}").int_at("files.0.size") == 0
  })
}

test "marked files are listed as executable and have mode 755, except in a top-up" {
  with_server(() => {
    (b, c) = (Sample.b.content(), Sample.c.content())
    (d, e) = (Sample.d.content(), Sample.e.content())
    _ = upload("art", ["bin/paint*={d}", "os/sh*={b}", "os/conf={c}"])
    _ = put_content(staff(), e)
    graph = sent_file("graph={e}").with_mark("false")
    math = put_files(staff(), "math", [sent_file("os/sh*={b}"), sent_file("os/conf={c}"), graph])
    expect math.status() == 200
    summary = publish(["art", "math"])
    expect summary.int_at("layer_count") == 3 and summary.int_at("bytes") == 9_728

    layers: List<List<Text>> = [["os/conf={c}", "os/sh*={b}"], ["graph={e}"], ["bin/paint*={d}"]]
    ids = layers.map(files => layer_id(files))
    for i, id in ids { expect download(id) == layers[i] }
    lists = ids.map(id => technician().get("/layers/{id}"))
    expect lists[0].json_at("files.0")
      == `{"path":"os/conf","sha256":"` + hash_of(c) + `","size":2000}`
    expect lists[0].json_at("files.1")
      == `{"path":"os/sh","sha256":"` + hash_of(b) + `","size":1000,"executable":true}`
    expect not lists[1].contains("executable")
    expect has_just(top_up(ids, []), [:c, :d, :e, :b]) and top_up(ids, []).bytes().size == 7_680

    archives = ids.map(id => archive_of(id))
    kill()
    start([])
    for i, id in ids {
      expect technician().get("/layers/{id}").body == lists[i].body
        and archive_of(id) == archives[i]
    }
  })
}

test "a damaged content is never sent as good, and uploading it again mends it" {
  with_server(() => {
    _ = upload("art", ["a=tea"])
    _ = publish(["art"])
    id = layer_id(["a=tea"])
    path = "data/contents/{hash_of("tea")}"
    if each(true, false) { scenarios.write_file(path, "sea") } else { scenarios.remove_file(path) }
    expect technician().get("/layers/{id}/tar").status() == 500

    _ = put_content(staff(), "tea")
    expect download(id) == ["a=tea"]
  })
}

test "a download that has begun breaks off if a content is damaged, until it's uploaded again" {
  with_server(() => {
    // The status is sent after 64 KB, so it has gone by the time that either of these is checked.
    contents = ["x".repeat(400 * 512), "y".repeat(400 * 512)]
    files: List<Text> = ["a={"w".repeat(70_000)}", "b={contents[0]}", "c={contents[1]}"]
    _ = upload("art", files)
    _ = publish(["art"])
    id = layer_id(files)
    intact = archive_of(id)

    for content in contents {
      for damage in Damage.all {
        damage_content(content, damage)
        broken = technician().get("/layers/{id}/tar")
        expect broken.end is :truncated and broken.bytes().size < intact.size

        expect put_content(staff(), content).status() == 204
        expect archive_of(id) == intact
      }
    }

    expect download(id) == files
  })
}
