// These tests run the real server on a simulated network, disk and clock.
import server/scenarios { TestClient, anonymous, as_user }

fn with_server(scene: fn()) {
  settings = ["COORDINATOR_NAME=cora", "COORDINATOR_PASSWORD=cora password"]
  scenarios.run(main, settings: settings, scene)
}

fn sign_up(name: Str) -> TestClient {
  as_user(name).with_login(anonymous().post("/join", "name={name}&password={name}+password", :form))
}

fn log_in(name: Str) -> TestClient {
  as_user(name)
    .with_login(anonymous().post("/login", "name={name}&password={name}+password", :form))
}

test "a map is made with the default policy, or with its own" with scenarios {
  with_server(() => {
    cora = log_in("cora")
    plain = cora.post("/maps", `{"name":"Riverside"}`)
    expect plain.status() == 201 and plain.int_at("policy.allowed_overlap_percent") == 10

    strict = cora.post("/maps", `{"name":"Camp","policy":{"allowed_overlap_percent":0}}`)
    expect strict.int_at("policy.allowed_overlap_percent") == 0
    expect strict.int_at("policy.min_agreeing") == 3

    expect cora.post("/maps", `{"name":"Camp","policy":{"min_agreeing":1}}`).status() == 400
    expect sign_up("ann").post("/maps", `{"name":"Mine"}`).status() == 403
  })
}

test "members can list the maps, a page at a time, and guests can't" with scenarios {
  with_server(() => {
    (cora, ann) = (log_in("cora"), sign_up("ann"))
    id = cora.post("/maps", `{"name":"Riverside"}`).text_at("id")
    _ = cora.post("/maps", `{"name":"Camp"}`)

    first = ann.get("/maps?limit=1")
    expect first.int_at("items.size") == 1 and first.text_at("items.0.id") == id
    expect ann.get("/maps?from={first.text_at("next")}").text_at("items.0.name") == "Camp"
    expect ann.get("/maps/{id}").text_at("name") == "Riverside"
    expect ann.get("/maps/nowhere").status() == 404
    expect anonymous().get("/maps").status() == 401
  })
}

test "only a coordinator appoints and dismisses validators" with scenarios {
  with_server(() => {
    cora = log_in("cora")
    joined = anonymous().post("/join", "name=val&password=val+password", :form)
    (val, role) = (as_user("val").with_login(joined), "/members/{joined.text_at("id")}/role")
    expect val.put(role, `{"role":"validator"}`).status() == 403

    expect cora.put(role, `{"role":"validator"}`).status() == 204
    expect val.post("/maps", `{"name":"Riverside"}`).status() == 201
    ann_id = anonymous().post("/join", "name=ann&password=ann+password", :form).text_at("id")
    expect val.put("/members/{ann_id}/role", `{"role":"validator"}`).status() == 403

    expect cora.put(role, `{"role":"volunteer"}`).status() == 204
    expect val.post("/maps", `{"name":"Camp"}`).status() == 403
  })
}
