// PUT, GET and DELETE /setups/:name, and GET /setups
import json
import tasks
import server/scenarios { Reply, kill, start }
import /src/main { with_server }
import /src/numbering
import ./client {
  download, install, layers_of, publish, put_content, put_files, put_setup, sent_file, staff,
  technician, upload, visit,
}
import ./notation { hash_of, layer_id }
import ./samples { Subject, upload_art_and_math }

with scenarios

fn names_in(page: Reply) -> List<Text> {
  List.filled_by(page.int_at("setups.size"), i => page.text_at("setups.{i}.name"))
}

test "a setup is refused until its contents are stored" {
  with_server(() => {
    _ = put_content(staff(), "tea")
    refused = put_setup(staff(), "art", ["a=tea", "b=milk", "c=milk"])
    expect refused.status() == 409 and refused.text_at("error") == "missing_contents"
    expect refused.json_at("missing") == json.encode([hash_of("milk")])
    expect technician().get("/setups/art").status() == 404

    _ = put_content(staff(), "milk")
    expect put_setup(technician(), "art", ["a=tea"]).status() == 403
    expect put_setup(staff(), "art", ["a=tea", "b=milk", "c=milk"]).status() == 200
  })
}

test "a name that a setup can't have gets 404" {
  with_server(() => {
    allowed: List<Text> = ["a".repeat(100), "A.b_c-9"]
    refused: List<Text> = ["a".repeat(101), ".art", "a%20b"]
    for name in allowed { expect put_setup(staff(), name, []).status() == 200 }
    for name in refused { expect put_setup(staff(), name, []).status() == 404 }
  })
}

test "a setup with a bad or clashing path is refused" {
  with_server(() => {
    _ = put_content(staff(), "tea")
    expect put_setup(staff(), "art", ["../a=tea"]).text_at("field") == "files[0].path"
    clash = put_setup(staff(), "art", ["a/b=tea", "a=tea"])
    expect clash.status() == 400 and clash.text_at("error") == "path_clash"
    expect clash.text_at("field") == "a"
    expect put_setup(staff(), "art", ["a=tea", "a*=tea"]).text_at("error") == "path_clash"
    expect technician().get("/setups").int_at("setups.size") == 0
  })
}

test "a mark that's neither true nor false is refused, and saves nothing" {
  with_server(() => {
    _ = put_content(staff(), "tea")
    for value in [`"yes"`, "1", "null", "0", `"true"`, "[]"] {
      refused = put_files(staff(), "music", [sent_file("a=tea").with_mark(value)])
      expect refused.status() == 400 and refused.text_at("field") == "files[0].executable"
      expect technician().get("/setups/music").status() == 404
    }
  })
}

test "a setup whose files fill several batches is saved whole" {
  with_server(() => {
    files = List.filled_by<Text>(numbering.files_per_change + 1, i => "{i.zero_pad(5)}={i % 2}")
    expect upload("art", files.reversed()) == layer_id(files)
    expect publish(["art"]).status() == 200 and layers_of("art") == [layer_id(files)]
  })
}

test "a setup's version depends only on its files, and survives a crash" {
  with_server(() => {
    version = upload("art", ["b=milk", "a=tea"])
    expect version == hash_of("{hash_of("tea")}  a\n{hash_of("milk")}  b\n")
    expect upload("math", ["a=tea", "b=milk"]) == version

    kill()
    start([])
    expect technician().get("/setups/art").text_at("uploaded_version") == version
    next = technician().get("/setups?limit=1").text_at("next")
    expect technician().get("/setups?from={next}").text_at("setups.0.name") == "math"
  })
}

test "staff who upload and publish the same files at once each get their own setup" {
  with_server(() => {
    statuses = simulate(only: [], () => tasks.map(Subject.all, subject => {
      _ = upload(subject.name, ["app={subject.name}", "os=kernel"])
      publish([subject.name]).status()
    }))

    expect statuses == [200, 200, 200]
    for subject in Subject.all {
      expect install(subject.name) == ["app={subject.name}", "os=kernel"]
    }
  })
}

test "staff who upload a file at once, with and without a mark, each get what they sent" {
  with_server(() => {
    sent: List<Text> = ["run*=tea", "run=tea", "run*=tea"]
    statuses = simulate(only: [], () => tasks.map(Subject.all, subject => {
      _ = upload(subject.name, [sent[Int(subject)]])
      publish([subject.name]).status()
    }))

    expect statuses == [200, 200, 200]
    for subject in Subject.all { expect install(subject.name) == [sent[Int(subject)]] }
  })
}

test "setups are listed 50 to a page, or up to 200 on request" {
  with_server(() => {
    names = List.filled_by<Text>(51, i => "s{i.zero_pad(2)}")
    for name in names { _ = upload(name, []) }

    first = technician().get("/setups")
    second = technician().get("/setups?from={first.text_at("next")}")
    expect names_in(first) == names[..50]
    expect names_in(second) == ["s50"] and second.json_at("next") == "null"
    expect names_in(technician().get("/setups?limit=200")) == names
    for limit in [0, 201] {
      expect technician().get("/setups?limit={limit}").status() == 400
    }
  })
}

test "a removed setup's layers can still be downloaded" {
  with_server(() => {
    upload_art_and_math()
    _ = publish(["art", "math"])
    expect technician().delete("/setups/art").status() == 403
    expect staff().delete("/setups/art").status() == 204
    expect staff().delete("/setups/art").status() == 404
    expect technician().get("/setups/art").status() == 404 and visit(["art"], []).status() == 404
    expect download(layer_id(["app=art"])) == ["app=art"] and layers_of("math").size == 2
  })
}

test "a setup that's removed and uploaded again is unpublished, until it gets its old layer back" {
  with_server(() => {
    version = upload("art", ["a=tea"])
    _ = publish(["art"])
    first_layers = layers_of("art")
    expect staff().delete("/setups/art").status() == 204

    _ = upload("art", ["a=tea"])
    shown = technician().get("/setups/art")
    expect shown.json_at("published_version") == "null" and shown.json_at("layers") == "null"
    expect visit(["art"], []).status() == 404

    expect publish(["art"]).int_at("new_bytes") == 0
    expect technician().get("/setups/art").text_at("published_version") == version
    expect layers_of("art") == first_layers
  })
}
