// These tests run the real server on a simulated network, disk and clock.
import server/scenarios { TestClient, anonymous, as_user }

fn with_server(scene: fn()) {
  settings = ["COORDINATOR_NAME=cora", "COORDINATOR_PASSWORD=cora password"]
  scenarios.run(main, settings: settings, scene)
}

fn sign_up(name: Str) -> TestClient {
  as_user(name).with_login(anonymous().post("/join", "name={name}&password={name}+password", :form))
}

fn log_in(name: Str) -> TestClient {
  as_user(name)
    .with_login(anonymous().post("/login", "name={name}&password={name}+password", :form))
}

test "a map is made with the default policy, or with its own" with scenarios {
  with_server(() => {
    cora = log_in("cora")
    plain = cora.post("/maps", `{"name":"Riverside"}`)
    expect plain.status() == 201 and plain.int_at("policy.allowed_overlap_percent") == 10

    strict = cora.post("/maps", `{"name":"Camp","policy":{"allowed_overlap_percent":0}}`)
    expect strict.int_at("policy.allowed_overlap_percent") == 0
    expect strict.int_at("policy.min_agreeing") == 3

    expect cora.post("/maps", `{"name":"Camp","policy":{"min_agreeing":1}}`).status() == 400
    expect sign_up("ann").post("/maps", `{"name":"Mine"}`).status() == 403
  })
}
