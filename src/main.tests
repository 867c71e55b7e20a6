// These tests run the real server on a simulated network, disk and clock.
import codec
import sha256
import server/scenarios { Reply, TestClient, anonymous, as_user }

with scenarios

fn with_server(scene: fn()) {
  tokens = [
    "STAFF_TOKENS=ann:[REDACTED]", "TECHNICIAN_TOKENS=bo:[REDACTED]",
  ]
  scenarios.run(main, settings: tokens, scene)
}

fn staff() -> TestClient {
  as_user("ann").with_header("authorization", "Bearer [REDACTED]")
}

fn technician() -> TestClient {
  as_user("bo").with_header("authorization", "Bearer [REDACTED]")
}

fn hash_of(content: Str) -> Text { codec.hex(sha256.sha256(content)) }

fn put_content(client: TestClient, content: Str) -> Reply {
  client.call_with_bytes("PUT", "/contents/{hash_of(content)}", content)
}

test "a content is stored only under its own hash" {
  with_server(() => {
    for content in ["tea", "tea", ""] { expect put_content(staff(), content).status() == 204 }
    wrong = staff().call_with_bytes("PUT", "/contents/{hash_of("tea")}", "milk")
    expect wrong.status() == 400 and wrong.text_at("error") == "wrong_hash"
    expect staff().call_with_bytes("PUT", "/contents/tea", "tea").status() == 404
  })
}

test "only staff can upload a content" {
  with_server(() => {
    expect put_content(technician(), "tea").status() == 403
    expect put_content(anonymous(), "tea").status() == 401
  })
}
