// Signing in and out, and roles.
import server/scenarios
import ./helpers { log_in, sign_in_by, sign_up, with_server }

test "logging out ends a token, and logging in gives a new one" with scenarios {
  with_server(() => {
    ann = sign_up("ann")
    expect ann.get("/maps").status() == 200
    expect ann.post("/logout", "").status() == 204
    expect ann.get("/maps").status() == 401
    expect log_in("ann").get("/maps").status() == 200
  })
}

test "only a coordinator appoints and dismisses validators" with scenarios {
  with_server(() => {
    cora = log_in("cora")
    (val_id, val) = sign_in_by("/join", "val")
    role = "/members/{val_id}/role"
    expect val.put(role, `{"role":"validator"}`).status() == 403

    expect cora.put(role, `{"role":"validator"}`).status() == 204
    expect val.post("/maps", `{"name":"Riverside"}`).status() == 201
    (ann_id, _) = sign_in_by("/join", "ann")
    expect val.put("/members/{ann_id}/role", `{"role":"validator"}`).status() == 403

    expect cora.put(role, `{"role":"volunteer"}`).status() == 204
    expect val.post("/maps", `{"name":"Camp"}`).status() == 403
  })
}
