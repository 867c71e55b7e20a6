// PUT /contents/:sha256
import server/scenarios { anonymous, power_loss, start }
import /src/main { with_server }
import ./client { install, publish, put_content, put_setup, staff, technician, upload }
import ./notation { hash_of }

with scenarios

test "a content is stored only under its own hash" {
  with_server(() => {
    for content in ["tea", "tea", ""] { expect put_content(staff(), content).status() == 204 }
    wrong = staff().call_with_bytes("PUT", "/contents/{hash_of("tea")}", "milk")
    expect wrong.status() == 400 and wrong.text_at("error") == "wrong_hash"
    expect staff().call_with_bytes("PUT", "/contents/tea", "tea").status() == 404
  })
}

test "a content's hash in upper case gets 404" {
  with_server(() => {
    address = "/contents/{hash_of("tea").upper_ascii()}"
    expect staff().call_with_bytes("PUT", address, "tea").status() == 404
  })
}

test "only staff can upload a content" {
  with_server(() => {
    expect put_content(technician(), "tea").status() == 403
    expect put_content(anonymous(), "tea").status() == 401
  })
}

test "whatever fails, a content that a setup was allowed to use can be downloaded" {
  with_server(() => {
    stored = simulate(() => put_content(staff(), "tea"))
    accepted = put_setup(staff(), "art", ["a=tea"])
    if accepted.status() == 409 {
      expect stored.end is not :status(204)
      _ = upload("art", ["a=tea"])
    }

    expect publish(["art"]).status() == 200
    power_loss()
    start([])
    expect install("art") == ["a=tea"]
  })
}
