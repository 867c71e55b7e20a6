// A scene runs the real server on a simulated network, disk and clock. Each route's scenes are in
// scenes/, under the name of the route's module. The one here is about all of them.
import json
import server/scenarios { anonymous }
import ./scenes/client { SentTopUp, publish, upload }
import ./scenes/notation { layer_id }

with scenarios

pub fn with_server(scene: fn()) {
  tokens = [
    "STAFF_TOKENS=ann:[REDACTED]", "TECHNICIAN_TOKENS=bo:[REDACTED]",
  ]
  scenarios.run(main, settings: tokens, scene)
}

test "nothing can be read without a known token" {
  with_server(() => {
    _ = upload("art", ["a=tea"])
    _ = publish(["art"])
    id = layer_id(["a=tea"])
    stranger = anonymous().with_header("authorization", "Bearer [REDACTED]")
    for client in [anonymous(), stranger] {
      paths: List<Text> = ["/setups", "/setups/art", "/layers/{id}", "/layers/{id}/tar"]
      for path in paths { expect client.get(path).status() == 401 }
      expect client.post("/visits", `{"setups":["art"]}`).status() == 401
      expect client.post("/top-ups", json.encode(SentTopUp { layers: [id] })).status() == 401
    }
  })
}
