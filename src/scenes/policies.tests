// Changing a map's policy.
import json
import tasks
import server/scenarios
import /src/settle { Keep, Settlement }
import ./helpers { classes, houses, no_shift, refusal, row, Village, village_with_row, with_server }

fn policy_json(allowed: Int = 10, agreeing: Int = 3, reach: Int = 10, tolerance: Int = 1) -> Text {
  "\{\"allowed_overlap_percent\":{allowed},\"min_agreeing\":{agreeing},"
    + "\"max_shift\":{reach}.000,\"shift_tolerance\":{tolerance}.000}"
}

test "a change of policy keeps the other fields, lasts, and touches nothing else" with scenarios {
  with_server(() => {
    village = village_with_row(3)
    other_map = village.other_map()
    _ = village.reject(village.upload(row([50])))
    lists = ["buildings", "batches?status=committed", "batches?status=rejected"]
    before = lists.map(it => village.get(it).body)

    expect village.patch(`{"max_shift": 15}`).status() == 200
    changed = village.patch(`{"min_agreeing": 4}`)
    expected = policy_json(agreeing: 4, reach: 15)
    expect changed.status() == 200 and changed.json_at("policy") == expected
    expect changed.body == village.volunteer.get(village.path).body
    expect changed.text_at("name") == "Riverside"
    expect village.volunteer.get("/maps").json_at("items.0.policy") == expected

    scenarios.kill()
    scenarios.start([])
    expect village.policy() == expected
    same = village.patch(`{}`)
    expect same.status() == 200 and same.body == changed.body
    expect lists.map(it => village.get(it).body) == before
    expect other_map.policy() == policy_json()
  })
}

test "each field of a policy goes up and down to the ends of its range" with scenarios {
  with_server(() => {
    village = village_with_row(3)
    for body in [
      policy_json(50, 1_000, 50, 10),
      `{"allowed_overlap_percent":0,"min_agreeing":2,"max_shift":0.000,"shift_tolerance":0.010}`,
    ] {
      expect village.patch(body).status() == 200 and village.policy() == body
    }
  })
}

test "a change of policy that's refused saves nothing, and says why" with scenarios {
  with_server(() => {
    village = village_with_row(3)
    for (body, field) in [
      (`{"max_shift": 15, "min_agreeing": 1}`, "min_agreeing"),
      (`{"allowed_overlap_percent": 51}`, "allowed_overlap_percent"),
      (`{"max_shift": null}`, "max_shift"),
      (`{"max_shift": "far"}`, "max_shift"),
      (`{"shift_tolerance": 0}`, "shift_tolerance"),
      (`{"name": "x"}`, "name"),
      (`{"name": null}`, "name"),
    ] {
      refused = village.patch(body)
      expect refused.status() == 400 and refused.text_at("field") == field
    }

    for body in ["", "null", "[]", "15", `{"max_shift": 15`] {
      expect village.patch(body).status() == 400
    }

    body = `{"max_shift": 15}`
    expect Village { ..village, validator: village.volunteer }.patch(body).status() == 403
    expect Village { ..village, path: "/maps/nowhere" }.patch(body).status() == 404
    expect village.policy() == policy_json()
  })
}

test "a longer `max_shift` finds a waiting batch's shift, and its token goes stale" with scenarios {
  with_server(() => {
    village = village_with_row(3)
    id = village.upload(row([12, 12, 12]))
    earlier = village.preview(id)
    expect earlier.json_at("shift") == no_shift and classes(earlier) == "new new new"

    expect village.patch(`{"max_shift": 15}`).status() == 200
    expect refusal(village.send_commit(id, earlier.text_at("token"))) == "409 stale_preview"
    later = village.preview(id)
    expect later.int_at("shift.option") == 1 and later.json_at("shift.dy") == "-12.000"
    expect later.json_at("shift.is_doubtful") == "true"
    expect classes(later) == "duplicate duplicate duplicate"
  })
}

test "a larger allowed share makes a waiting neighbor new" with scenarios {
  with_server(() => {
    village = village_with_row(3)
    id = village.upload(houses([(7, 0)]))
    expect classes(village.preview(id)) == "possible_split"
    expect village.patch(`{"allowed_overlap_percent": 20}`).status() == 200
    expect classes(village.preview(id)) == "new"
    expect village.commit(id).status() == 200 and village.building_count() == 4
  })
}

test "a smaller allowed share makes a waiting neighbor doubtful" with scenarios {
  with_server(() => {
    village = village_with_row(3)
    id = village.upload(houses([(7.4, 0)]))
    earlier = village.preview(id)
    expect classes(earlier) == "new"
    expect village.patch(`{"allowed_overlap_percent": 5}`).status() == 200
    expect classes(village.preview(id)) == "possible_split"
    expect refusal(village.send_commit(id, earlier.text_at("token"))) == "409 stale_preview"
  })
}

test "a higher `min_agreeing` takes away a waiting batch's shift and its tie" with scenarios {
  with_server(() => {
    village = village_with_row(3)
    id = village.upload(houses([(2, 0), (42, 0), (82, 0)]))
    expect village.preview(id).json_at("shift.dx") == "-2.000"
    token = village.preview_tied(id).text_at("token")

    expect village.patch(`{"min_agreeing": 4}`).status() == 200
    expect village.preview(id).json_at("shift.options") == "[]"
    expect refusal(village.preview_tied(id)) == "422 tie_not_agreed"
    expect refusal(village.send_commit(id, token, tie: village.first_tie(id)))
      == "409 stale_preview"
  })
}

test "a token outlasts a change of policy that leaves its preview the same" with scenarios {
  with_server(() => {
    village = village_with_row(3)
    id = village.upload(houses([(200, 0)]))
    token = village.token(id)
    expect village.patch(`{"shift_tolerance": 2}`).status() == 200
    expect village.send_commit(id, token).status() == 200
  })
}

test "the allowed share goes no lower than two mapped buildings overlap" with scenarios {
  with_server(() => {
    village = village_with_row(3)
    neighbor = village.add(houses([(7.6, 0)])) + "-0"
    before = village.get("buildings").body

    refused = village.patch(`{"allowed_overlap_percent": 4, "max_shift": 15}`)
    expect refusal(refused) == "409 buildings_overlap"
    expect refused.json_at("buildings") == json.encode([village.house(0), neighbor])
    expect village.policy() == policy_json()

    // They share exactly 5%.
    expect village.patch(`{"allowed_overlap_percent": 5}`).status() == 200
    expect village.get("buildings").body == before
  })
}

test "replaced buildings and other maps don't hold the allowed share up" with scenarios {
  with_server(() => {
    village = Village()
    terrace = houses([(0, 0), (7.4, 0)])
    _ = village.other_map().add(terrace)
    base = village.add(terrace)
    expect village.patch(`{"allowed_overlap_percent": 0}`).status() == 409

    id = village.upload(houses([(8, 0)]))
    keep = Keep { id: "{id}-0", includes: ["{base}-1"] }
    expect village.commit(id, [Settlement { group: 0, keep: [keep] }]).status() == 200
    expect village.patch(`{"allowed_overlap_percent": 0}`).status() == 200
  })
}

test "changes to different fields that race are all kept" with scenarios {
  with_server(() => {
    village = village_with_row(3)
    bodies = [`{"allowed_overlap_percent": 5}`, `{"min_agreeing": 4}`, `{"max_shift": 15}`]
    statuses = simulate(only: [], () => tasks.map_index(3, i => village.patch(bodies[i]).status()))
    expect statuses == [200, 200, 200] and village.policy() == policy_json(5, 4, 15)
  })
}

test "of a lower share and a commit that needs the higher one, just one lands" with scenarios {
  with_server(() => {
    village = village_with_row(3)
    id = village.upload(houses([(7.4, 0)]))
    token = village.token(id)
    statuses = simulate(only: [], () => {
      tasks.map_index(2, i => {
        if i == 0 { return village.send_commit(id, token).status() }
        village.patch(`{"allowed_overlap_percent": 5}`).status()
      })
    })

    expect statuses.sorted() == [200, 409]
    expect (village.building_count(), village.policy())
      == if statuses[0] == 200 { (4, policy_json()) } else { (3, policy_json(allowed: 5)) }
  })
}

test "whatever fails, a change of policy is made whole or not at all" with scenarios {
  with_server(() => {
    village = village_with_row(3)
    (buildings, wanted) = (village.get("buildings").body, policy_json(5, 4, 15, 2))
    reply = simulate(() => village.patch(wanted))

    found = village.policy()
    expect found == wanted or (found == policy_json() and reply.end is not :status(200))
    expect village.get("buildings").body == buildings
  })
}
