// Making maps, and listing them and their buildings.
import server/scenarios { anonymous }
import ./helpers { log_in, row, sign_up, Village, with_server }

test "a map is made with the default policy, or with its own" with scenarios {
  with_server(() => {
    cora = log_in("cora")
    plain = cora.post("/maps", `{"name":"Riverside"}`)
    expect plain.status() == 201 and plain.int_at("policy.allowed_overlap_percent") == 10

    strict = cora.post("/maps", `{"name":"Camp","policy":{"allowed_overlap_percent":0}}`)
    expect strict.int_at("policy.allowed_overlap_percent") == 0
    expect strict.int_at("policy.min_agreeing") == 3

    expect cora.post("/maps", `{"name":"Camp","policy":{"min_agreeing":1}}`).status() == 400
    expect sign_up("ann").post("/maps", `{"name":"Mine"}`).status() == 403
  })
}

test "members can list the maps, a page at a time, and guests can't" with scenarios {
  with_server(() => {
    (cora, ann) = (log_in("cora"), sign_up("ann"))
    id = cora.post("/maps", `{"name":"Riverside"}`).text_at("id")
    _ = cora.post("/maps", `{"name":"Camp"}`)

    first = ann.get("/maps?limit=1")
    expect first.int_at("items.size") == 1 and first.text_at("items.0.id") == id
    expect ann.get("/maps?from={first.text_at("next")}").text_at("items.0.name") == "Camp"
    expect ann.get("/maps/{id}").text_at("name") == "Riverside"
    expect ann.get("/maps/nowhere").status() == 404
    expect anonymous().get("/maps").status() == 401
  })
}

test "the buildings are listed a page at a time, of 1 to 1,000" with scenarios {
  with_server(() => {
    village = Village()
    id = village.add(row([0, 0, 0, 0, 0]))
    var listed = List<Text>(), from = ""
    for size in [2, 2, 1] {
      page = village.get("buildings?limit=2&from={from}")
      expect page.int_at("items.size") == size
      listed.append(List.filled_by(size, i => page.text_at("items.{i}.id")))
      if size == 2 { from = page.text_at("next") } else { expect page.json_at("next") == "null" }
    }

    expect listed == List.filled_by(5, i => "{id}-{i}")
    for list in ["buildings", "batches"] {
      for limit in [0, 1_001] { expect village.get("{list}?limit={limit}").status() == 400 }
    }
  })
}
