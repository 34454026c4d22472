// These tests run the real server on a simulated network, disk and clock.
import json
import tasks
import server/access_test { Customer }
import server/request_search
import server/scenarios { anonymous }
import ./preview { Preview }
import ./scenes/helpers {
  classes, houses, log_in, no_shift, options_of, rectangle, refusal, row, sign_in_by, sign_up,
  suspected_shift, tent_at, tie_numbers, upload_of, Village, village_with_row, with_server,
}
import ./settle { Keep, Settlement }
import ./state { Tie }

test "a map is made with the default policy, or with its own" with scenarios {
  with_server(() => {
    cora = log_in("cora")
    plain = cora.post("/maps", `{"name":"Riverside"}`)
    expect plain.status() == 201 and plain.int_at("policy.allowed_overlap_percent") == 10

    strict = cora.post("/maps", `{"name":"Camp","policy":{"allowed_overlap_percent":0}}`)
    expect strict.int_at("policy.allowed_overlap_percent") == 0
    expect strict.int_at("policy.min_agreeing") == 3

    expect cora.post("/maps", `{"name":"Camp","policy":{"min_agreeing":1}}`).status() == 400
    expect sign_up("ann").post("/maps", `{"name":"Mine"}`).status() == 403
  })
}

test "members can list the maps, a page at a time, and guests can't" with scenarios {
  with_server(() => {
    (cora, ann) = (log_in("cora"), sign_up("ann"))
    id = cora.post("/maps", `{"name":"Riverside"}`).text_at("id")
    _ = cora.post("/maps", `{"name":"Camp"}`)

    first = ann.get("/maps?limit=1")
    expect first.int_at("items.size") == 1 and first.text_at("items.0.id") == id
    expect ann.get("/maps?from={first.text_at("next")}").text_at("items.0.name") == "Camp"
    expect ann.get("/maps/{id}").text_at("name") == "Riverside"
    expect ann.get("/maps/nowhere").status() == 404
    expect anonymous().get("/maps").status() == 401
  })
}

test "only a coordinator appoints and dismisses validators" with scenarios {
  with_server(() => {
    cora = log_in("cora")
    (val_id, val) = sign_in_by("/join", "val")
    role = "/members/{val_id}/role"
    expect val.put(role, `{"role":"validator"}`).status() == 403

    expect cora.put(role, `{"role":"validator"}`).status() == 204
    expect val.post("/maps", `{"name":"Riverside"}`).status() == 201
    (ann_id, _) = sign_in_by("/join", "ann")
    expect val.put("/members/{ann_id}/role", `{"role":"validator"}`).status() == 403

    expect cora.put(role, `{"role":"volunteer"}`).status() == 204
    expect val.post("/maps", `{"name":"Camp"}`).status() == 403
  })
}

test "an upload waits for a validator, with its outlines and labels" with scenarios {
  with_server(() => {
    village = Village()
    id = village.upload([rectangle(0, 0, 8, 6.5, "major"), rectangle(20, 0, 5, 5)])

    batch = village.get("batches/{id}")
    expect batch.text_at("status") == "pending" and batch.int_at("outline_count") == 2
    expect batch.json_at("outlines.0.corners.2") == "[8.000,6.500]"
    expect batch.text_at("outlines.0.damage") == "major"
      and batch.text_at("outlines.1.id") == "{id}-1"
    expect village.get("batches").text_at("items.0.id") == id
    expect village.get("batches?status=committed").int_at("items.size") == 0

    expect village.other_map().get("batches/{id}").status() == 404
    body = upload_of([rectangle(0, 0, 5, 5)])
    expect village.volunteer.post("/maps/nowhere/batches", body).status() == 404
  })
}

test "one bad outline refuses the whole upload, and is named" with scenarios {
  with_server(() => {
    village = Village()
    house = rectangle(0, 0, 5, 5)
    refused = village.try_upload([house, `{"corners":[[0,0],[4,0],[1,1],[0,4]]}`])
    expect refusal(refused) == "400 not_convex"
    expect refused.text_at("field") == "outlines[1].corners"

    expect village.try_upload([]).status() == 400
    expect village.try_upload([rectangle(0, 0, 5, 5, "soggy")]).status() == 400
    expect refusal(village.try_upload(List.filled(201, house))) == "400 piled_up"
    too_many = List.filled_by(1_001, i => rectangle(10 * F64(i), 0, 5, 5))
    expect village.try_upload(too_many).text_at("field") == "outlines"
    expect village.get("batches").int_at("items.size") == 0
  })
}

test "a volunteer can have 100 batches waiting" with scenarios {
  with_server(() => {
    village = Village()
    ids = List.filled_by(100, _ => village.upload([rectangle(0, 0, 5, 5)]))
    expect refusal(village.try_upload([rectangle(0, 0, 5, 5)])) == "409 too_many_pending"
    _ = village.reject(ids[0])
    expect village.try_upload([rectangle(0, 0, 5, 5)]).status() == 201
  })
}

test "a preview groups a batch's outlines and measures their overlaps" with scenarios {
  with_server(() => {
    village = Village()
    id = village.upload([rectangle(0, 0, 10, 10), rectangle(30, 0, 5, 5), rectangle(5, 0, 10, 10)])

    preview = village.preview(id)
    expect preview.json_at("shift")
      == `{"option":0,"dx":0.000,"dy":0.000,"is_doubtful":false,"options":[]}`
    expect preview.json_at("groups.0.doubts") == `["several_outlines"]`
    expect preview.json_at("groups.0.overlaps.0")
      == "\{\"between\":[\"{id}-0\",\"{id}-2\"],\"area\":50.00,\"percent_of_smaller\":50.0,\"percent_of_both\":33.3}"
    expect preview.text_at("groups.1.outlines.0.class") == "new"
    expect refusal(village.get("batches/{id}/preview?shift=1")) == "400 no_such_shift"
    expect village.preview("nothing").status() == 404
  })
}

test "a shifted batch adds its new building in the right place, and labels the old ones"
    with scenarios {
  with_server(() => {
    village = Village()
    base = village.add(row([0, 0, 0]))
    id = village.upload(
      row([-1, -1, -1], east: 2.5, damage: "major") + [rectangle(10.5, -1, 4, 6, "destroyed")]
    )

    committed = village.commit(id)
    expect committed.text_at("status") == "committed"
    expect committed.json_at("shift") == `{"dx":-2.500,"dy":1.000}`
    expect village.building_count() == 4
    expect village.get("buildings/{id}-3").json_at("corners.0") == "[8.000,0.000]"

    house = village.get("buildings/{base}-0")
    expect house.json_at("corners.0") == "[0.000,0.000]" and house.text_at("damage") == "major"
    expect house.text_at("reports.1.outline") == "{id}-0"
    expect village.get("batches").int_at("items.size") == 0
    expect village.get("batches/{id}").json_at("outlines.3.corners.0") == "[10.500,-1.000]"
  })
}

test "conflicting labels wait for a validator, and both are kept" with scenarios {
  with_server(() => {
    village = Village()
    base = village.add([rectangle(0, 0, 8, 6, "minor")])
    id = village.upload([rectangle(50, 0, 5, 5), rectangle(0, 0.5, 8, 6, "destroyed")])

    refused = village.commit(id)
    expect refusal(refused) == "422 unsettled"
    expect refused.int_at("group") == 1 and village.building_count() == 1

    keep = Keep { id: "{base}-0", includes: ["{id}-1"] }
    expect refusal(village.commit(id, [Settlement { group: 1, keep: [keep] }]))
      == "422 conflicting_damage"

    chosen = Settlement { group: 1, keep: [Keep { ..keep, damage: :destroyed }] }
    expect refusal(village.commit(id, [chosen, chosen])) == "422 settled_twice"
    expect refusal(village.commit(id, [Settlement { ..chosen, group: 2 }])) == "422 no_such_group"
    expect village.commit(id, [chosen]).status() == 200

    house = village.get("buildings/{base}-0")
    expect house.text_at("damage") == "destroyed" and house.text_at("reports.0.damage") == "minor"
  })
}

test "a split replaces its building, and hands its label down" with scenarios {
  with_server(() => {
    village = Village()
    parent = village.add([rectangle(0, 0, 10, 10, "major")]) + "-0"
    id = village.upload([rectangle(0, 0, 5, 10), rectangle(5, 0, 5, 10), rectangle(40, 0, 2, 2)])

    parts = List.filled_by(2, i => Keep { id: "{id}-{i}", includes: [parent] })
    settlements = [
      Settlement { group: 0, keep: parts },
      Settlement { group: 1, discard: ["{id}-2"] },
    ]
    expect village.commit(id, settlements).text_at("discarded.0") == "{id}-2"

    expect village.building_count() == 2
    expect village.get("buildings/{parent}").json_at("replaced_by")
      == json.encode(["{id}-0", "{id}-1"])
    part = village.get("buildings/{id}-1")
    expect part.text_at("damage") == "major" and part.text_at("reports.1.outline") == parent
  })
}

test "a preview goes stale when another batch takes its ground, and not otherwise" with scenarios {
  with_server(() => {
    village = Village()
    (late, elsewhere) =
      (village.upload([rectangle(0, 0, 8, 6)]), village.upload([rectangle(9, 0, 3, 3)]))
    (late_token, elsewhere_token) = (village.token(late), village.token(elsewhere))
    _ = village.add([rectangle(0.5, 0, 8, 6)])

    refused = village.send_commit(late, late_token)
    expect refusal(refused) == "409 stale_preview"
    expect village.send_commit(elsewhere, elsewhere_token).status() == 200
    expect village.preview(late).text_at("groups.0.outlines.0.class") == "duplicate"
    expect village.commit(late).status() == 200 and village.building_count() == 2
    expect refusal(village.send_commit(late, late_token)) == "409 not_pending"
  })
}

test "the row next door isn't merged away unless the validator says so" with scenarios {
  with_server(() => {
    village = Village()
    _ = village.add(row([0, 0, 0]))
    id = village.upload(row([7, 7, 7]))
    expect refusal(village.commit(id)) == "422 doubtful_shift"
    expect refusal(village.send_commit(id, village.token(id), shift: 0)) == "409 stale_preview"

    option = each(0, 1)
    token = village.get("batches/{id}/preview?shift={option}").text_at("token")
    expect village.send_commit(id, token, shift: option).status() == 200
    expect village.building_count() == if option == 0 { 6 } else { 3 }
  })
}

test "a rejected batch stays off the map, and says why" with scenarios {
  with_server(() => {
    village = Village()
    id = village.upload(row([0, 0, 0]))
    token = village.token(id)
    expect village.reject(id).text_at("status") == "rejected"

    expect refusal(village.send_commit(id, token)) == "409 not_pending"
    expect village.building_count() == 0
    expect village.get("batches?status=rejected").text_at("items.0.reason") == "Wrong village"
    expect refusal(village.reject(village.add(row([0, 0, 0])))) == "409 not_pending"
  })
}

test "a volunteer can neither commit nor reject" with scenarios {
  with_server(() => {
    village = Village()
    id = village.upload(row([0, 0, 0]))
    pretender = Village { ..village, validator: village.volunteer }
    expect pretender.commit(id).status() == 403 and pretender.reject(id).status() == 403
  })
}

// With `only: []` there are no faults, and just the order of the server's tasks changes.
test "of three commits that race for the same ground, one lands" with scenarios {
  with_server(() => {
    village = Village()
    (first, second) = (village.upload(row([0, 0, 0])), village.upload(row([0, 0, 0], east: 1)))
    tries = [first, second, first].map(id => (id, village.token(id)))
    statuses = simulate(only: [], () => {
      tasks.map_index(3, i => village.send_commit(tries[i].0, tries[i].1).status())
    })

    expect statuses.sorted() == [200, 409, 409] and village.building_count() == 3
  })
}

// This runs many times, with a crash, a power loss or a disk fault at each write and sync in turn.
test "whatever fails, a commit lands whole or not at all, and a retry finishes it" with scenarios {
  with_server(() => {
    village = Village()
    base = village.add(row([0, 0, 0]))
    id = village.upload(row([0, 0, 0], east: 2, damage: "major") + [rectangle(100, 0, 5, 5)])
    token = village.token(id)
    retrying = Village {
      ..village,
      validator: village.validator.with_header("idempotency-key", "k"),
    }

    reply = simulate(() => retrying.send_commit(id, token))

    has_landed = village.get("batches/{id}").text_at("status") == "committed"
    if reply.end is :status(200) { expect has_landed }
    expect village.building_count() == if has_landed { 4 } else { 3 }
    expect village.get("buildings/{base}-0").contains("major") == has_landed

    expect retrying.send_commit(id, token).status() == 200
    expect village.building_count() == 4
    expect village.get("buildings/{base}-0").int_at("reports.size") == 2
  })
}

test "whatever fails, an acknowledged upload is kept, and a retry doesn't save it twice"
    with scenarios {
  with_server(() => {
    village = Village()
    retrying = Village {
      ..village,
      volunteer: village.volunteer.with_header("idempotency-key", "k"),
    }

    reply = simulate(() => retrying.try_upload(row([0, 0, 0])))
    if reply.end is :status(201) { expect village.get("batches").contains(reply.text_at("id")) }

    id = retrying.upload(row([0, 0, 0]))
    expect village.get("batches").int_at("items.size") == 1
    expect village.get("batches/{id}").int_at("outlines.size") == 3
  })
}

// A validator and a volunteer, whose map has a batch at each stage. The next two tests find the
// routes by themselves, and copy these requests.
fn set_up_team(name: Str) -> Customer {
  cora = log_in("cora")
  (validator_id, validator) = sign_in_by("/join", "{name}-val")
  _ = cora.put("/members/{validator_id}/role", `{"role":"validator"}`)
  volunteer = sign_up(name)

  map_id = validator.post("/maps", json.object().put("name", name).finish()).text_at("id")
  village = Village { path: "/maps/{map_id}", volunteer, validator }
  base = village.add(row([0, 0, 0], damage: "minor"))
  id = village.upload([rectangle(0, 0, 8, 6, "major"), rectangle(0, 20, 2, 2)])
  keep = Keep { id: "{id}-0", includes: ["{base}-0"], damage: :major }
  settlements = [
    Settlement { group: 0, keep: [keep] },
    Settlement { group: 1, discard: ["{id}-1"] },
  ]
  expect village.send_commit(id, village.token(id), settlements, shift: 0).status() == 200
  _ = village.reject(village.upload(row([50, 50, 50])))
  _ = village.preview(village.upload(row([0, 0, 0], east: 2, damage: "major")))
  expect village.patch(`{"allowed_overlap_percent":5,"max_shift":15}`).status() == 200

  validators_only = "POST PATCH /maps /maps/:map_id/policy /maps/:map_id/batches/:batch_id/*"
  Customer {
    people: [validator, volunteer],
    staff: [cora],
    staff_only: ["/members/*"],
    refused: [(volunteer, validators_only)],
  }
}

test "a guest sees nothing, and a volunteer can't act as a validator" with scenarios {
  set_time_limit(5m)
  access_test.run(with_server, set_up_team, [:shared("/maps/*")])
}

test "no sequence of requests breaks a rule or gets a 500" (seed: request_search.Seed)
    with scenarios {
  request_search.run(with_server, seed, set_up_team)
}

test "a batch that buries the map under a heap of outlines gets no preview" with scenarios {
  set_time_limit(120s)
  with_server(() => {
    village = Village()
    _ = village.add(List.filled_by(400, i => rectangle(6 * F64(i % 20), 6 * F64(i / 20), 4, 4)))
    id = village.upload(List.filled(200, rectangle(0, 0, 500, 500)))

    refused = village.preview(id)
    expect refusal(refused) == "409 piled_up"
    expect village.send_commit(id, "any token").status() == 409
    expect village.reject(id).status() == 200
  })
}

test "a member can ask for all of their batches' previews at once" with scenarios {
  with_server(() => {
    village = Village()
    ids = List.filled_by(100, _ => village.upload(row([0, 0, 0])))
    expect tasks.map_index(100, i => village.preview(ids[i]).status()).all(it => it == 200)
  })
}

test "houses traced off in two directions aren't mapped twice unless the validator says so"
    with scenarios {
  with_server(() => {
    village = village_with_row(6)
    id = village.upload(row([7, 7, 7, -7, -7, -7]))
    preview = village.preview(id)
    expect preview.json_at("shift") == suspected_shift("{id}-0", village.house(0))
    for i in 0..6 {
      expect preview.text_at("groups.{i}.outlines.0.class") == "new"
    }

    expect refusal(village.get("batches/{id}/preview?shift=1")) == "400 no_such_shift"

    refused = village.commit(id)
    expect refusal(refused) == "422 doubtful_shift"
    expect village.building_count() == 6

    expect village.send_commit(id, village.token(id), shift: 0).status() == 200
    expect village.building_count() == 12
    expect village.get("buildings/{id}-0").json_at("corners.0") == "[0.000,7.000]"
  })
}

test "with no shift, a doubt takes enough buildings that agree, but no majority" with scenarios {
  (mapped, batch, suspect) = each<(Int, List<Text>, Int?)>(
    (6, row([7, 7, -7, -7]), none),
    (3, row([7, 7, 7]) + houses([(9, 0), (31, 0), (80, -7)]), some(0)),
    (10, row([0, 0, 0, 0, 7, 7, 7, -7, -7, -7]), some(4)),
  )

  with_server(() => {
    village = village_with_row(Size(mapped))
    id = village.upload(batch)
    expect village.preview(id).json_at("shift")
      == if suspect is some(i) { suspected_shift("{id}-{i}", village.house(i)) } else { no_shift }
  })
}

test "buildings that have an outline which fits them as drawn raise no doubt" with scenarios {
  with_server(() => {
    village = village_with_row(3)
    id = village.upload(row([0, 0, 0]) + row([7, 7, 7]) + houses([(9, 0)]))
    expect village.preview(id).json_at("shift") == no_shift
    expect village.commit(id).status() == 200 and village.building_count() == 7
  })
}

test "a row that only grazes the mapped one isn't merged into it unasked" with scenarios {
  (allowed, north, is_doubtful) = each(
    (0, 5.99, true),
    (10, 5.3, true),
    (10, 4.5, true),
    (10, 4.499, false),
    (0, 4.499, false),
    (50, 3.0, true),
  )

  with_server(() => {
    village = village_with_row(3, "\{\"allowed_overlap_percent\":{allowed}}")
    id = village.upload(row([north, north, north]))
    preview = village.preview(id)
    expect preview.json_at("shift.options.0.dy") == (-north).to_fixed(3)
    expect preview.json_at("shift.is_doubtful") == "{is_doubtful}"

    reply = village.commit(id)
    if is_doubtful {
      expect refusal(reply) == "422 doubtful_shift"
    } else {
      expect reply.status() == 200
    }
  })
}

test "a corner that's written a little inside its wall is left out, and a deeper one is refused"
    with scenarios {
  with_server(() => {
    village = Village()
    (sent, stored) = each(
      ("[[0,0],[3,1.001],[10,3.335],[0,8]]", "[[0.000,0.000],[10.000,3.335],[0.000,8.000]]"),
      (
        "[[0,0],[4,0.02],[8,0],[8,6],[0,6]]",
        "[[0.000,0.000],[8.000,0.000],[8.000,6.000],[0.000,6.000]]",
      ),
    )

    id = village.add(["\{\"corners\":{sent}}"])
    expect village.get("buildings/{id}-0").json_at("corners") == stored

    for corners in [
      "[[0,0],[4,0.021],[8,0],[8,6],[0,6]]",
      "[[0,0],[5,0],[3,0],[8,0],[8,6],[0,6]]",
      "[[0,0],[8,0],[8,6],[0,6],[0,0],[8,0],[8,6],[0,6]]",
    ] {
      refused = village.try_upload(["\{\"corners\":{corners}}"])
      expect refusal(refused) == "400 not_convex"
    }
  })
}

test "a tie lines up a batch that's past the map's reach, and its preview saves nothing"
    with scenarios {
  with_server(() => {
    village = village_with_row(3)
    id = village.upload(row([12, 12, 12, 12]))
    untied = village.preview(id)
    expect untied.json_at("shift") == no_shift and classes(untied) == "new new new new"

    tied = village.preview_tied(id)
    expect tied.json_at("shift")
      == `{"dx":0.000,"dy":-12.000,"is_doubtful":false,"options":[],"tie":`
        + "\{\"outline\":\"{id}-0\",\"building\":\"{village.house(0)}\",\"agreeing\":3,\"covered\":3}}"
    expect classes(tied) == "duplicate duplicate duplicate new"
    expect village.preview(id).body == untied.body
  })
}

test "a tied preview still lists the shifts that were found" with scenarios {
  with_server(() => {
    village = village_with_row(4)
    id = village.upload(row([2, 2, 2]))
    tied = village.preview_tie(id, Tie { outline: "{id}-0", building: village.house(1) })
    expect tied.json_at("shift.dx") == "40.000" and tied.json_at("shift.dy") == "-2.000"
    expect tied.json_at("shift.options") == `[{"option":1,"dx":0.000,"dy":-2.000,"agreeing":3}]`
  })
}

test "a tie needs the map's `min_agreeing`" with scenarios {
  min_agreeing = each(2, 3)
  with_server(() => {
    village = village_with_row(3, "\{\"min_agreeing\":{min_agreeing}}")
    tied = village.preview_tied(village.upload(row([12, 12, 30])))
    if min_agreeing == 2 {
      expect tie_numbers(tied) == (2, 2)
    } else {
      expect refusal(tied) == "422 tie_not_agreed"
    }
  })
}

test "a tie needs more than half of the buildings that it covers" with scenarios {
  with_server(() => {
    village = village_with_row(6)
    batch = row([20, 20, 20]) + houses([(124, 20), (164, 20), (204, 20)])
    refused = village.preview_tied(village.upload(batch))
    expect refusal(refused) == "422 tie_not_agreed"
    expect refused.text_at("message").contains("`agreeing` is 3 and `covered` is 6")

    tied = village.preview_tied(village.upload(batch[..5]))
    expect tie_numbers(tied) == (3, 5)
    expect classes(tied) == "duplicate duplicate duplicate possible_split possible_split"
  })
}

test "a tie may be 100 m long, whatever the map's `max_shift`" with scenarios {
  with_server(() => {
    village = village_with_row(3, `{"max_shift":0}`)
    tied = village.preview_tied(village.upload(houses([(60, 80), (100, 80), (140, 80)])))
    expect tied.json_at("shift.dx") == "-60.000" and tied.json_at("shift.dy") == "-80.000"
    expect classes(tied) == "duplicate duplicate duplicate"

    for batch in [houses([(60, 80.001), (100, 80.001), (140, 80.001)]), houses([(-1e6, -1e6)])] {
      expect refusal(village.preview_tied(village.upload(batch))) == "422 tie_too_far"
    }
  })
}

test "a tie has two ids, and comes without a shift" with scenarios {
  with_server(() => {
    village = village_with_row(3)
    id = village.upload(row([12, 12, 12, 12]))
    tie = "{id}-0,{village.house(0)}"
    for query in [
      "",
      ",",
      "{id}-0",
      "{id}-0,",
      ",{id}-0",
      "{tie},x",
      "{tie}&shift=0",
      "a,b&shift=0",
    ] {
      expect village.get("batches/{id}/preview?tie={query}").status() == 400
    }
  })
}

test "a tie is of this batch's outline, to a building that's on this map now" with scenarios {
  with_server(() => {
    village = village_with_row(3)
    (id, other) = (village.upload(row([12, 12, 12, 12])), village.upload(row([12, 12, 12, 12])))
    tie = village.first_tie(id)

    elsewhere = village.other_map().add(row([0, 0, 0]))

    heir = village.upload(row([0]))
    keep = Keep { id: "{heir}-0", includes: [tie.building] }
    expect village.commit(heir, [Settlement { group: 0, keep: [keep] }]).status() == 200
    good = Tie { ..tie, building: "{heir}-0" }
    expect tie_numbers(village.preview_tie(id, good)) == (3, 3)

    for bad in [
      tie,
      Tie { ..good, building: "{elsewhere}-0" },
      Tie { ..good, building: "{other}-0" },
      Tie { ..good, building: "x".repeat(20_000) },
      Tie { ..good, outline: "{other}-0" },
      Tie { ..good, outline: "{id}-4" },
    ] {
      expect refusal(village.preview_tie(id, bad)) == "422 no_such_tie"
      expect refusal(village.send_commit(id, "any token", tie: bad)) == "409 stale_preview"
    }
  })
}

test "a commit needs the tie that was previewed, and the batch keeps it" with scenarios {
  with_server(() => {
    village = village_with_row(3)
    id = village.upload(row([12, 12, 12, 12]))
    (tie, token) = (village.first_tie(id), village.preview_tied(id).text_at("token"))
    same_shift = Tie { outline: "{id}-1", building: village.house(1) }
    expect refusal(village.send_commit(id, token)) == "409 stale_preview"
    expect refusal(village.send_commit(id, token, tie: same_shift)) == "409 stale_preview"
    expect refusal(village.send_commit(id, village.token(id), tie: tie)) == "409 stale_preview"

    committed = village.send_commit(id, token, tie: tie)
    expect committed.status() == 200 and village.building_count() == 4
    expect village.get("buildings/{id}-3").json_at("corners.0") == "[120.000,0.000]"

    scenarios.kill()
    scenarios.start([])
    for batch in [committed, village.get("batches/{id}")] {
      expect batch.json_at("shift") == `{"dx":0.000,"dy":-12.000}`
      expect batch.json_at("tie")
        == "\{\"outline\":\"{tie.outline}\",\"building\":\"{tie.building}\"}"
    }

    expect not village.get("batches/{village.add(row([50]))}").contains(`"tie"`)
  })
}

test "any of the pairs gives the same tied shift, and labels still go to a validator"
    with scenarios {
  with_server(() => {
    village = Village()
    _ = village.add([rectangle(0, 0, 8, 6, "minor")] + houses([(40, 0), (80, 0)]))
    id = village.upload([rectangle(0, 20.4, 8, 6, "destroyed")] + houses([(40, 20), (80, 19.9)]))
    for i in [0, 2] {
      tied = village.preview_tie(id, Tie { outline: "{id}-{i}", building: village.house(i) })
      expect tied.json_at("shift.dy") == "-20.000"
      expect tied.json_at("groups.0.doubts") == `["conflicting_damage"]`
    }

    expect refusal(village.commit_tied(id)) == "422 unsettled"
    keep = Keep { id: village.house(0), includes: ["{id}-0"], damage: :destroyed }
    expect village.commit_tied(id, [Settlement { group: 0, keep: [keep] }]).status() == 200
  })
}

test "the suspected shift's tie settles the doubt" with scenarios {
  with_server(() => {
    village = village_with_row(3)
    id = village.upload(row([7, 7, 7]) + houses([(9, 0), (31, 0), (80, -7)]))
    untied = village.preview(id)
    expect untied.json_at("shift") == suspected_shift("{id}-0", village.house(0))
    expect refusal(village.commit(id)) == "422 doubtful_shift"

    tied = village.preview_tied(id)
    expect tied.json_at("shift.is_doubtful") == "true"
    expect tied.json_at("shift.suspected") == untied.json_at("shift.suspected")
    expect classes(tied) == "duplicate duplicate duplicate new new new"
    expect village.commit_tied(id).status() == 200 and village.building_count() == 6
  })
}

test "a tied preview goes stale when another batch takes the ground where it lands" with scenarios {
  with_server(() => {
    village = village_with_row(3)
    id = village.upload(row([60, 60, 60, 60]))
    token = village.preview_tied(id).text_at("token")
    _ = village.add(houses([(124, 0)]))
    expect refusal(village.send_commit(id, token, tie: village.first_tie(id)))
      == "409 stale_preview"

    tied = village.preview_tied(id)
    expect tie_numbers(tied) == (3, 4)
    expect classes(tied) == "duplicate duplicate duplicate possible_split"
  })
}

test "a tie is judged again at the commit" with scenarios {
  with_server(() => {
    village = village_with_row(3)
    id = village.upload(row([60, 60, 60, 60, 60, 60]))
    (tie, token) = (village.first_tie(id), village.preview_tied(id).text_at("token"))
    _ = village.add(houses([(124, 0), (164, 0), (204, 0)]))
    expect refusal(village.preview_tied(id)) == "422 tie_not_agreed"
    expect refusal(village.send_commit(id, token, tie: tie)) == "409 stale_preview"

    far = village.upload(row([101, 101, 101]))
    expect refusal(village.send_commit(far, token, tie: village.first_tie(far)))
      == "409 stale_preview"
    expect village.building_count() == 6
  })
}

test "only a validator commits a tie, which has two ids and comes without a shift" with scenarios {
  with_server(() => {
    village = village_with_row(3)
    id = village.upload(row([12, 12, 12, 12]))
    expect Village { ..village, validator: village.volunteer }.commit_tied(id).status() == 403

    (tie, token) = (village.first_tie(id), village.preview_tied(id).text_at("token"))
    expect village.send_commit(id, token, shift: 0, tie: tie).status() == 400
    for bad in [`{"outline":"a"}`, `{"outline":"a","building":""}`, `"a,b"`] {
      body = "\{\"token\":\"{token}\",\"tie\":{bad}}"
      expect village.validator.post("{village.path}/batches/{id}/commit", body).status() == 400
    }
  })
}

test "of two ties that race for the same ground from opposite sides, one lands" with scenarios {
  with_server(() => {
    village = village_with_row(3)
    tries = [90.0, -90.0].map(north => {
      id = village.upload(row(List.filled(4, north)))
      (id, village.preview_tied(id).text_at("token"), village.first_tie(id))
    })

    statuses = simulate(only: [], () => {
      tasks.map_index(2, i => village.send_commit(tries[i].0, tries[i].1, tie: tries[i].2).status())
    })

    expect statuses.sorted() == [200, 409] and village.building_count() == 4
  })
}

fn policy_json(allowed: Int = 10, agreeing: Int = 3, reach: Int = 10, tolerance: Int = 1) -> Text {
  "\{\"allowed_overlap_percent\":{allowed},\"min_agreeing\":{agreeing},"
    + "\"max_shift\":{reach}.000,\"shift_tolerance\":{tolerance}.000}"
}

test "a change of policy keeps the other fields, lasts, and touches nothing else" with scenarios {
  with_server(() => {
    village = village_with_row(3)
    other_map = village.other_map()
    _ = village.reject(village.upload(row([50])))
    lists = ["buildings", "batches?status=committed", "batches?status=rejected"]
    before = lists.map(it => village.get(it).body)

    expect village.patch(`{"max_shift": 15}`).status() == 200
    changed = village.patch(`{"min_agreeing": 4}`)
    expected = policy_json(agreeing: 4, reach: 15)
    expect changed.status() == 200 and changed.json_at("policy") == expected
    expect changed.body == village.volunteer.get(village.path).body
    expect changed.text_at("name") == "Riverside"
    expect village.volunteer.get("/maps").json_at("items.0.policy") == expected

    scenarios.kill()
    scenarios.start([])
    expect village.policy() == expected
    same = village.patch(`{}`)
    expect same.status() == 200 and same.body == changed.body
    expect lists.map(it => village.get(it).body) == before
    expect other_map.policy() == policy_json()
  })
}

test "each field of a policy goes up and down to the ends of its range" with scenarios {
  with_server(() => {
    village = village_with_row(3)
    for body in [
      policy_json(50, 1_000, 50, 10),
      `{"allowed_overlap_percent":0,"min_agreeing":2,"max_shift":0.000,"shift_tolerance":0.010}`,
    ] {
      expect village.patch(body).status() == 200 and village.policy() == body
    }
  })
}

test "a longer `max_shift` finds a waiting batch's shift, and its token goes stale" with scenarios {
  with_server(() => {
    village = village_with_row(3)
    id = village.upload(row([12, 12, 12]))
    earlier = village.preview(id)
    expect earlier.json_at("shift") == no_shift and classes(earlier) == "new new new"

    expect village.patch(`{"max_shift": 15}`).status() == 200
    expect refusal(village.send_commit(id, earlier.text_at("token"))) == "409 stale_preview"
    later = village.preview(id)
    expect later.int_at("shift.option") == 1 and later.json_at("shift.dy") == "-12.000"
    expect later.json_at("shift.is_doubtful") == "true"
    expect classes(later) == "duplicate duplicate duplicate"
  })
}

test "a larger allowed share makes a waiting neighbor new" with scenarios {
  with_server(() => {
    village = village_with_row(3)
    id = village.upload(houses([(7, 0)]))
    expect classes(village.preview(id)) == "possible_split"
    expect village.patch(`{"allowed_overlap_percent": 20}`).status() == 200
    expect classes(village.preview(id)) == "new"
    expect village.commit(id).status() == 200 and village.building_count() == 4
  })
}

test "a smaller allowed share makes a waiting neighbor doubtful" with scenarios {
  with_server(() => {
    village = village_with_row(3)
    id = village.upload(houses([(7.4, 0)]))
    earlier = village.preview(id)
    expect classes(earlier) == "new"
    expect village.patch(`{"allowed_overlap_percent": 5}`).status() == 200
    expect classes(village.preview(id)) == "possible_split"
    expect refusal(village.send_commit(id, earlier.text_at("token"))) == "409 stale_preview"
  })
}

test "a higher `min_agreeing` takes away a waiting batch's shift and its tie" with scenarios {
  with_server(() => {
    village = village_with_row(3)
    id = village.upload(houses([(2, 0), (42, 0), (82, 0)]))
    expect village.preview(id).json_at("shift.dx") == "-2.000"
    token = village.preview_tied(id).text_at("token")

    expect village.patch(`{"min_agreeing": 4}`).status() == 200
    expect village.preview(id).json_at("shift.options") == "[]"
    expect refusal(village.preview_tied(id)) == "422 tie_not_agreed"
    expect refusal(village.send_commit(id, token, tie: village.first_tie(id)))
      == "409 stale_preview"
  })
}

test "a token outlasts a change of policy that leaves its preview the same" with scenarios {
  with_server(() => {
    village = village_with_row(3)
    id = village.upload(houses([(200, 0)]))
    token = village.token(id)
    expect village.patch(`{"shift_tolerance": 2}`).status() == 200
    expect village.send_commit(id, token).status() == 200
  })
}

test "a change of policy that's refused saves nothing, and says why" with scenarios {
  with_server(() => {
    village = village_with_row(3)
    for (body, field) in [
      (`{"max_shift": 15, "min_agreeing": 1}`, "min_agreeing"),
      (`{"allowed_overlap_percent": 51}`, "allowed_overlap_percent"),
      (`{"max_shift": null}`, "max_shift"),
      (`{"max_shift": "far"}`, "max_shift"),
      (`{"shift_tolerance": 0}`, "shift_tolerance"),
      (`{"name": "x"}`, "name"),
      (`{"name": null}`, "name"),
    ] {
      refused = village.patch(body)
      expect refused.status() == 400 and refused.text_at("field") == field
    }

    for body in ["", "null", "[]", "15", `{"max_shift": 15`] {
      expect village.patch(body).status() == 400
    }

    body = `{"max_shift": 15}`
    expect Village { ..village, validator: village.volunteer }.patch(body).status() == 403
    expect Village { ..village, path: "/maps/nowhere" }.patch(body).status() == 404
    expect village.policy() == policy_json()
  })
}

test "the allowed share goes no lower than two mapped buildings overlap" with scenarios {
  with_server(() => {
    village = village_with_row(3)
    neighbor = village.add(houses([(7.6, 0)])) + "-0"
    before = village.get("buildings").body

    refused = village.patch(`{"allowed_overlap_percent": 4, "max_shift": 15}`)
    expect refusal(refused) == "409 buildings_overlap"
    expect refused.json_at("buildings") == json.encode([village.house(0), neighbor])
    expect village.policy() == policy_json()

    // They share exactly 5%.
    expect village.patch(`{"allowed_overlap_percent": 5}`).status() == 200
    expect village.get("buildings").body == before
  })
}

test "replaced buildings and other maps don't hold the allowed share up" with scenarios {
  with_server(() => {
    village = Village()
    terrace = houses([(0, 0), (7.4, 0)])
    _ = village.other_map().add(terrace)
    base = village.add(terrace)
    expect village.patch(`{"allowed_overlap_percent": 0}`).status() == 409

    id = village.upload(houses([(8, 0)]))
    keep = Keep { id: "{id}-0", includes: ["{base}-1"] }
    expect village.commit(id, [Settlement { group: 0, keep: [keep] }]).status() == 200
    expect village.patch(`{"allowed_overlap_percent": 0}`).status() == 200
  })
}

test "changes to different fields that race are all kept" with scenarios {
  with_server(() => {
    village = village_with_row(3)
    bodies = [`{"allowed_overlap_percent": 5}`, `{"min_agreeing": 4}`, `{"max_shift": 15}`]
    statuses = simulate(only: [], () => tasks.map_index(3, i => village.patch(bodies[i]).status()))
    expect statuses == [200, 200, 200] and village.policy() == policy_json(5, 4, 15)
  })
}

test "of a lower share and a commit that needs the higher one, just one lands" with scenarios {
  with_server(() => {
    village = village_with_row(3)
    id = village.upload(houses([(7.4, 0)]))
    token = village.token(id)
    statuses = simulate(only: [], () => {
      tasks.map_index(2, i => {
        if i == 0 { return village.send_commit(id, token).status() }
        village.patch(`{"allowed_overlap_percent": 5}`).status()
      })
    })

    expect statuses.sorted() == [200, 409]
    expect (village.building_count(), village.policy())
      == if statuses[0] == 200 { (4, policy_json()) } else { (3, policy_json(allowed: 5)) }
  })
}

test "whatever fails, a change of policy is made whole or not at all" with scenarios {
  with_server(() => {
    village = village_with_row(3)
    (buildings, wanted) = (village.get("buildings").body, policy_json(5, 4, 15, 2))
    reply = simulate(() => village.patch(wanted))

    found = village.policy()
    expect found == wanted or (found == policy_json() and reply.end is not :status(200))
    expect village.get("buildings").body == buildings
  })
}

// The first two tents also fit the ones next door, and the hall agrees with either shift.
test "an exact tracing's labels don't go to the tents next door" with scenarios {
  (scale, policy) =
    each((1.0, `{"shift_tolerance":2}`), (0.5, `{}`), (1.0, `{"shift_tolerance":3}`))
  with_server(() => {
    village = Village(policy)
    tents = [0, 2.5, 5].map(x => rectangle(scale * x, 0, 2 * scale, 2 * scale))
    _ = village.add(tents + [rectangle(0, 30 * scale, 20 * scale, 12 * scale)])
    id = village.upload([
      rectangle(2 * scale, 0, 2 * scale, 2 * scale, "destroyed"),
      rectangle(4.5 * scale, 0, 2 * scale, 2 * scale, "intact"),
      rectangle(2 * scale, 30 * scale, 20 * scale, 12 * scale),
    ])

    shift = json.decode<Preview>(village.preview(id).body).shift
    expect shift.options.size == 2 and shift.is_doubtful
    expect refusal(village.commit(id)) == "422 doubtful_shift"

    right = shift.options[1]
    expect F64(right.dx) == -2 * scale and right.dy == 0 and right.agreeing == 3
    token = village.get("batches/{id}/preview?shift=2").text_at("token")
    expect village.send_commit(id, token, shift: 2).status() == 200
    expect village.labels() == "destroyed intact - -"
  })
}

// The last four outlines are new neighbors, and the median is theirs.
test "a tie isn't pulled off the tied building by its neighbors" with scenarios {
  with_server(() => {
    village = Village(`{"shift_tolerance":3}`)
    _ = village.add(List.filled_by(7, i => tent_at(20 * F64(i), 0)))
    id = village.upload(List.filled_by(7, i => {
      if i < 3 {
        tent_at(20 * F64(i), 20, "destroyed")
      } else {
        tent_at(20 * F64(i), 22.5, "intact")
      }
    }))

    tied = village.preview_tied(id)
    expect tied.json_at("shift.dx") == "0.000" and tied.json_at("shift.dy") == "-20.000"
    expect tie_numbers(tied) == (7, 3)
    expect classes(tied) == "duplicate duplicate duplicate new new new new"
    expect village.commit_tied(id).status() == 200
    expect village.labels() == "destroyed destroyed destroyed - - - - intact intact intact intact"
  })
}

test "a tie of two shapes that would barely overlap is refused, and says why" with scenarios {
  with_server(() => {
    village = Village()
    base = village.add(row([0, 0, 0]) + [rectangle(200, 0, 20, 1)])
    id = village.upload(row([20, 20, 20]) + [rectangle(209.5, 10.5, 1, 20)])
    strips = Tie { outline: "{id}-3", building: "{base}-3" }

    refused = village.preview_tie(id, strips)
    expect refusal(refused) == "422 tie_not_agreed"
    expect refused.text_at("message").contains("overlap the tied building")
    expect refusal(village.send_commit(id, "any token", tie: strips)) == "409 stale_preview"
    expect village.preview_tied(id).json_at("shift.dy") == "-20.000"
  })
}

// The last three outlines are new neighbors, which the median would move too far onto the row.
test "a tie that covers too much at the median is moved back until it stands" with scenarios {
  with_server(() => {
    village = village_with_row(6)
    id = village.upload(row([20, 20.5, 20.5, 25.7, 25.7, 25.7]))
    tied = village.preview_tied(id)
    expect tied.status() == 200 and tie_numbers(tied) == (3, 3)

    shift = json.decode<Preview>(tied.body).shift
    expect shift.dx == 0 and -20.3 <= shift.dy <= -20
    expect classes(tied) == "duplicate duplicate duplicate new new new"
    expect village.commit_tied(id).status() == 200 and village.building_count() == 9
  })
}

// A row of buildings that are 10 m wide, traced as parts of 7 m and 3 m.
fn split_row(norths: [F64]) -> List<Text> { row(norths, width: 7) + row(norths, east: 7, width: 3) }

test "uneven splits don't pass for shifted imagery unasked" with scenarios {
  (north, dy) = each((0.0, "0.000"), (2.0, "-2.000"))
  with_server(() => {
    village = Village()
    _ = village.add(row([0, 0, 0], width: 10))
    id = village.upload(split_row([north, north, north]) + houses([(200, north)]))
    preview = village.preview(id)
    expect preview.json_at("shift.options")
      == "[\{\"option\":1,\"dx\":1.500,\"dy\":{dy},\"agreeing\":3}]"
    expect preview.json_at("shift.is_doubtful") == "true"
    expect refusal(village.commit(id)) == "422 doubtful_shift"
    expect classes(village.get("batches/{id}/preview?shift=0"))
      == "possible_split ".repeat(6) + "new"
  })
}

test "a few splits, or a house that's traced twice, leave a shift undoubted" with scenarios {
  (mapped, batch, offset) = each(
    (
      row([0, 0, 0, 0, 0], width: 10),
      split_row([2, 2]) + row([2, 2, 2], east: 80, width: 10),
      "0.000 -2.000",
    ),
    (row([0, 0, 0, 0]), houses([(2, 0), (2, 0), (42, 0), (82, 0), (122, 0)]), "-2.000 0.000"),
  )

  with_server(() => {
    village = Village()
    _ = village.add(mapped)
    preview = village.preview(village.upload(batch))
    expect "{preview.json_at("shift.dx")} {preview.json_at("shift.dy")}" == offset
    expect preview.int_at("shift.options.size") == 1
      and preview.json_at("shift.is_doubtful") == "false"
  })
}

test "a camp's options are ranked by how many agree, then by length, then by `dx`" with scenarios {
  with_server(() => {
    village = Village()
    places = List.filled_by(9, i => (4 * F64(i % 3), 4 * F64(i / 3)))
    _ = village.add(places.map(((x, y)) => tent_at(x, y)))
    preview = village.preview(village.upload(places.map(((x, y)) => tent_at(x + 1, y + 1))))
    expect preview.json_at("shift.is_doubtful") == "true"
    expect options_of(preview) == [(-1, -1, 9), (-1, 3, 6), (3, -1, 6), (-5, -1, 6), (-1, -5, 6)]
  })
}

test "a shift backs off from a median that loses a house, even where a tie can't reach it"
    with scenarios {
  with_server(() => {
    village = village_with_row(3)
    id = village.upload(row([7, 7.1, 8.2]))
    preview = village.preview(id)
    expect options_of(preview) == [(0, -7.212, 3)]
    expect preview.json_at("shift.is_doubtful") == "true"

    refused = village.preview_tied(id)
    expect refusal(refused) == "422 tie_not_agreed"
    expect refused.text_at("message").contains("`agreeing` is 2 and `covered` is 3")
  })
}

test "a tie goes only as far back from the median as it has to" with scenarios {
  with_server(() => {
    village = village_with_row(5, `{"min_agreeing":5}`)
    tied = village.preview_tied(village.upload(row([20, 19.4, 20.8, 20.8, 20.8])))
    expect tied.json_at("shift.dx") == "0.000" and tied.json_at("shift.dy") == "-20.400"
    expect tie_numbers(tied) == (5, 5)
    expect classes(tied) == "duplicate duplicate duplicate duplicate duplicate"
  })
}

test "a house that's traced twice pulls the shift by its first tracing" with scenarios {
  (first, second) = each((2.6, 2.0), (2.0, 2.6))
  with_server(() => {
    village = village_with_row(3)
    id = village.upload(houses([(first, 0), (second, 0), (41.8, 0), (82.8, 0)]))
    preview = village.preview(id)
    expect options_of(preview) == [(-first, 0, 3)]
    expect preview.json_at("shift.is_doubtful") == "false"
  })
}

test "one outline replaces two buildings, with a label that one of them had" with scenarios {
  with_server(() => {
    village = Village()
    base = village.add([rectangle(0, 0, 5, 6, "minor"), rectangle(5, 0, 5, 6, "major")])
    id = village.upload([rectangle(0, 0, 10, 6)])
    preview = village.preview(id)
    expect classes(preview) == "possible_split"
    expect preview.json_at("groups.0.doubts")
      == `["possible_split","several_buildings","conflicting_damage"]`

    keep = Keep { id: "{id}-0", includes: ["{base}-0", "{base}-1"] }
    undecided = Settlement { group: 0, keep: [keep] }
    expect refusal(village.commit(id, [undecided])) == "422 conflicting_damage"
    invented = Settlement { group: 0, keep: [Keep { ..keep, damage: :destroyed }] }
    expect refusal(village.commit(id, [invented])) == "422 unreported_damage"
    chosen = Settlement { group: 0, keep: [Keep { ..keep, damage: :major }] }
    expect village.commit(id, [chosen]).status() == 200

    expect village.labels() == "major"
    expect village.get("buildings").int_at("items.0.reports.size") == 3
    for replaced in keep.includes {
      expect village.get("buildings/{replaced}").json_at("replaced_by") == json.encode([keep.id])
    }
  })
}

test "a share that just misses a threshold isn't rounded onto it" with scenarios {
  (outline, shown) = each(
    (rectangle(8.999, 0, 10, 10), "10.01 10.1 5.2"),
    (rectangle(0, 0, 5.999, 10), "59.99 100.0 59.9"),
  )

  with_server(() => {
    village = Village()
    _ = village.add([rectangle(0, 0, 10, 10)])
    preview = village.preview(village.upload([outline]))
    fields = ["area", "percent_of_smaller", "percent_of_both"]
    expect fields.map(it => preview.json_at("groups.0.overlaps.0.{it}")).join(" ") == shown
    expect classes(preview) == "possible_split"
  })
}

test "the buildings are listed a page at a time, of 1 to 1,000" with scenarios {
  with_server(() => {
    village = Village()
    id = village.add(row([0, 0, 0, 0, 0]))
    var listed = List<Text>(), from = ""
    for size in [2, 2, 1] {
      page = village.get("buildings?limit=2&from={from}")
      expect page.int_at("items.size") == size
      listed.append(List.filled_by(size, i => page.text_at("items.{i}.id")))
      if size == 2 { from = page.text_at("next") } else { expect page.json_at("next") == "null" }
    }

    expect listed == List.filled_by(5, i => "{id}-{i}")
    for list in ["buildings", "batches"] {
      for limit in [0, 1_001] { expect village.get("{list}?limit={limit}").status() == 400 }
    }
  })
}

test "a committed batch is no longer pending, but a bad request is refused first" with scenarios {
  with_server(() => {
    village = Village()
    id = village.add(row([0, 0, 0, 0, 0]))
    expect refusal(village.preview(id)) == "409 not_pending"
    expect village.get("batches/{id}/preview?tie=x").status() == 400
    expect refusal(village.send_commit(id, "any token")) == "409 not_pending"
    expect village.send_commit(id, "any token", shift: 0, tie: village.first_tie(id)).status()
      == 400
  })
}

test "logging out ends a token, and logging in gives a new one" with scenarios {
  with_server(() => {
    ann = sign_up("ann")
    expect ann.get("/maps").status() == 200
    expect ann.post("/logout", "").status() == 204
    expect ann.get("/maps").status() == 401
    expect log_in("ann").get("/maps").status() == 200
  })
}
