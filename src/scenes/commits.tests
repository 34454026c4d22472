// Settling a batch's groups, and committing or rejecting it.
import json
import tasks
import server/scenarios
import /src/settle { Keep, Settlement }
import ./helpers { classes, rectangle, refusal, row, Village, with_server }

test "a shifted batch adds its new building in the right place, and labels the old ones"
    with scenarios {
  with_server(() => {
    village = Village()
    base = village.add(row([0, 0, 0]))
    id = village.upload(
      row([-1, -1, -1], east: 2.5, damage: "major") + [rectangle(10.5, -1, 4, 6, "destroyed")]
    )

    committed = village.commit(id)
    expect committed.text_at("status") == "committed"
    expect committed.json_at("shift") == `{"dx":-2.500,"dy":1.000}`
    expect village.building_count() == 4
    expect village.get("buildings/{id}-3").json_at("corners.0") == "[8.000,0.000]"

    house = village.get("buildings/{base}-0")
    expect house.json_at("corners.0") == "[0.000,0.000]" and house.text_at("damage") == "major"
    expect house.text_at("reports.1.outline") == "{id}-0"
    expect village.get("batches").int_at("items.size") == 0
    expect village.get("batches/{id}").json_at("outlines.3.corners.0") == "[10.500,-1.000]"
  })
}

test "conflicting labels wait for a validator, and both are kept" with scenarios {
  with_server(() => {
    village = Village()
    base = village.add([rectangle(0, 0, 8, 6, "minor")])
    id = village.upload([rectangle(50, 0, 5, 5), rectangle(0, 0.5, 8, 6, "destroyed")])

    refused = village.commit(id)
    expect refusal(refused) == "422 unsettled"
    expect refused.int_at("group") == 1 and village.building_count() == 1

    keep = Keep { id: "{base}-0", includes: ["{id}-1"] }
    expect refusal(village.commit(id, [Settlement { group: 1, keep: [keep] }]))
      == "422 conflicting_damage"

    chosen = Settlement { group: 1, keep: [Keep { ..keep, damage: :destroyed }] }
    expect refusal(village.commit(id, [chosen, chosen])) == "422 settled_twice"
    expect refusal(village.commit(id, [Settlement { ..chosen, group: 2 }])) == "422 no_such_group"
    expect village.commit(id, [chosen]).status() == 200

    house = village.get("buildings/{base}-0")
    expect house.text_at("damage") == "destroyed" and house.text_at("reports.0.damage") == "minor"
  })
}

test "a split replaces its building, and hands its label down" with scenarios {
  with_server(() => {
    village = Village()
    parent = village.add([rectangle(0, 0, 10, 10, "major")]) + "-0"
    id = village.upload([rectangle(0, 0, 5, 10), rectangle(5, 0, 5, 10), rectangle(40, 0, 2, 2)])

    parts = List.filled_by(2, i => Keep { id: "{id}-{i}", includes: [parent] })
    settlements = [
      Settlement { group: 0, keep: parts },
      Settlement { group: 1, discard: ["{id}-2"] },
    ]
    expect village.commit(id, settlements).text_at("discarded.0") == "{id}-2"

    expect village.building_count() == 2
    expect village.get("buildings/{parent}").json_at("replaced_by")
      == json.encode(["{id}-0", "{id}-1"])
    part = village.get("buildings/{id}-1")
    expect part.text_at("damage") == "major" and part.text_at("reports.1.outline") == parent
  })
}

test "one outline replaces two buildings, with a label that one of them had" with scenarios {
  with_server(() => {
    village = Village()
    base = village.add([rectangle(0, 0, 5, 6, "minor"), rectangle(5, 0, 5, 6, "major")])
    id = village.upload([rectangle(0, 0, 10, 6)])
    preview = village.preview(id)
    expect classes(preview) == "possible_split"
    expect preview.json_at("groups.0.doubts")
      == `["possible_split","several_buildings","conflicting_damage"]`

    keep = Keep { id: "{id}-0", includes: ["{base}-0", "{base}-1"] }
    undecided = Settlement { group: 0, keep: [keep] }
    expect refusal(village.commit(id, [undecided])) == "422 conflicting_damage"
    invented = Settlement { group: 0, keep: [Keep { ..keep, damage: :destroyed }] }
    expect refusal(village.commit(id, [invented])) == "422 unreported_damage"
    chosen = Settlement { group: 0, keep: [Keep { ..keep, damage: :major }] }
    expect village.commit(id, [chosen]).status() == 200

    expect village.labels() == "major"
    expect village.get("buildings").int_at("items.0.reports.size") == 3
    for replaced in keep.includes {
      expect village.get("buildings/{replaced}").json_at("replaced_by") == json.encode([keep.id])
    }
  })
}

test "a preview goes stale when another batch takes its ground, and not otherwise" with scenarios {
  with_server(() => {
    village = Village()
    (late, elsewhere) =
      (village.upload([rectangle(0, 0, 8, 6)]), village.upload([rectangle(9, 0, 3, 3)]))
    (late_token, elsewhere_token) = (village.token(late), village.token(elsewhere))
    _ = village.add([rectangle(0.5, 0, 8, 6)])

    refused = village.send_commit(late, late_token)
    expect refusal(refused) == "409 stale_preview"
    expect village.send_commit(elsewhere, elsewhere_token).status() == 200
    expect village.preview(late).text_at("groups.0.outlines.0.class") == "duplicate"
    expect village.commit(late).status() == 200 and village.building_count() == 2
    expect refusal(village.send_commit(late, late_token)) == "409 not_pending"
  })
}

test "a rejected batch stays off the map, and says why" with scenarios {
  with_server(() => {
    village = Village()
    id = village.upload(row([0, 0, 0]))
    token = village.token(id)
    expect village.reject(id).text_at("status") == "rejected"

    expect refusal(village.send_commit(id, token)) == "409 not_pending"
    expect village.building_count() == 0
    expect village.get("batches?status=rejected").text_at("items.0.reason") == "Wrong village"
    expect refusal(village.reject(village.add(row([0, 0, 0])))) == "409 not_pending"
  })
}

test "a committed batch is no longer pending, but a bad request is refused first" with scenarios {
  with_server(() => {
    village = Village()
    id = village.add(row([0, 0, 0, 0, 0]))
    expect refusal(village.preview(id)) == "409 not_pending"
    expect village.get("batches/{id}/preview?tie=x").status() == 400
    expect refusal(village.send_commit(id, "any token")) == "409 not_pending"
    expect village.send_commit(id, "any token", shift: 0, tie: village.first_tie(id)).status()
      == 400
  })
}

test "a volunteer can neither commit nor reject" with scenarios {
  with_server(() => {
    village = Village()
    id = village.upload(row([0, 0, 0]))
    pretender = Village { ..village, validator: village.volunteer }
    expect pretender.commit(id).status() == 403 and pretender.reject(id).status() == 403
  })
}

// With `only: []` there are no faults, and just the order of the server's tasks changes.
test "of three commits that race for the same ground, one lands" with scenarios {
  with_server(() => {
    village = Village()
    (first, second) = (village.upload(row([0, 0, 0])), village.upload(row([0, 0, 0], east: 1)))
    tries = [first, second, first].map(id => (id, village.token(id)))
    statuses = simulate(only: [], () => {
      tasks.map_index(3, i => village.send_commit(tries[i].0, tries[i].1).status())
    })

    expect statuses.sorted() == [200, 409, 409] and village.building_count() == 3
  })
}

// This runs many times, with a crash, a power loss or a disk fault at each write and sync in turn.
test "whatever fails, a commit lands whole or not at all, and a retry finishes it" with scenarios {
  with_server(() => {
    village = Village()
    base = village.add(row([0, 0, 0]))
    id = village.upload(row([0, 0, 0], east: 2, damage: "major") + [rectangle(100, 0, 5, 5)])
    token = village.token(id)
    retrying = Village {
      ..village,
      validator: village.validator.with_header("idempotency-key", "k"),
    }

    reply = simulate(() => retrying.send_commit(id, token))

    has_landed = village.get("batches/{id}").text_at("status") == "committed"
    if reply.end is :status(200) { expect has_landed }
    expect village.building_count() == if has_landed { 4 } else { 3 }
    expect village.get("buildings/{base}-0").contains("major") == has_landed

    expect retrying.send_commit(id, token).status() == 200
    expect village.building_count() == 4
    expect village.get("buildings/{base}-0").int_at("reports.size") == 2
  })
}
