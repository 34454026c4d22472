// Lining a batch up by a tie.
import json
import tasks
import server/scenarios
import /src/preview { Preview }
import /src/settle { Keep, Settlement }
import /src/state { Tie }
import ./helpers {
  classes, houses, no_shift, rectangle, refusal, row, suspected_shift, tent_at, tie_numbers,
  Village, village_with_row, with_server,
}

test "a tie lines up a batch that's past the map's reach, and its preview saves nothing"
    with scenarios {
  with_server(() => {
    village = village_with_row(3)
    id = village.upload(row([12, 12, 12, 12]))
    untied = village.preview(id)
    expect untied.json_at("shift") == no_shift and classes(untied) == "new new new new"

    tied = village.preview_tied(id)
    expect tied.json_at("shift")
      == `{"dx":0.000,"dy":-12.000,"is_doubtful":false,"options":[],"tie":`
        + "\{\"outline\":\"{id}-0\",\"building\":\"{village.house(0)}\",\"agreeing\":3,\"covered\":3}}"
    expect classes(tied) == "duplicate duplicate duplicate new"
    expect village.preview(id).body == untied.body
  })
}

test "a tied preview still lists the shifts that were found" with scenarios {
  with_server(() => {
    village = village_with_row(4)
    id = village.upload(row([2, 2, 2]))
    tied = village.preview_tie(id, Tie { outline: "{id}-0", building: village.house(1) })
    expect tied.json_at("shift.dx") == "40.000" and tied.json_at("shift.dy") == "-2.000"
    expect tied.json_at("shift.options") == `[{"option":1,"dx":0.000,"dy":-2.000,"agreeing":3}]`
  })
}

test "any of the pairs gives the same tied shift, and labels still go to a validator"
    with scenarios {
  with_server(() => {
    village = Village()
    _ = village.add([rectangle(0, 0, 8, 6, "minor")] + houses([(40, 0), (80, 0)]))
    id = village.upload([rectangle(0, 20.4, 8, 6, "destroyed")] + houses([(40, 20), (80, 19.9)]))
    for i in [0, 2] {
      tied = village.preview_tie(id, Tie { outline: "{id}-{i}", building: village.house(i) })
      expect tied.json_at("shift.dy") == "-20.000"
      expect tied.json_at("groups.0.doubts") == `["conflicting_damage"]`
    }

    expect refusal(village.commit_tied(id)) == "422 unsettled"
    keep = Keep { id: village.house(0), includes: ["{id}-0"], damage: :destroyed }
    expect village.commit_tied(id, [Settlement { group: 0, keep: [keep] }]).status() == 200
  })
}

test "the suspected shift's tie settles the doubt" with scenarios {
  with_server(() => {
    village = village_with_row(3)
    id = village.upload(row([7, 7, 7]) + houses([(9, 0), (31, 0), (80, -7)]))
    untied = village.preview(id)
    expect untied.json_at("shift") == suspected_shift("{id}-0", village.house(0))
    expect refusal(village.commit(id)) == "422 doubtful_shift"

    tied = village.preview_tied(id)
    expect tied.json_at("shift.is_doubtful") == "true"
    expect tied.json_at("shift.suspected") == untied.json_at("shift.suspected")
    expect classes(tied) == "duplicate duplicate duplicate new new new"
    expect village.commit_tied(id).status() == 200 and village.building_count() == 6
  })
}

test "a tie needs the map's `min_agreeing`" with scenarios {
  min_agreeing = each(2, 3)
  with_server(() => {
    village = village_with_row(3, "\{\"min_agreeing\":{min_agreeing}}")
    tied = village.preview_tied(village.upload(row([12, 12, 30])))
    if min_agreeing == 2 {
      expect tie_numbers(tied) == (2, 2)
    } else {
      expect refusal(tied) == "422 tie_not_agreed"
    }
  })
}

test "a tie needs more than half of the buildings that it covers" with scenarios {
  with_server(() => {
    village = village_with_row(6)
    batch = row([20, 20, 20]) + houses([(124, 20), (164, 20), (204, 20)])
    refused = village.preview_tied(village.upload(batch))
    expect refusal(refused) == "422 tie_not_agreed"
    expect refused.text_at("message").contains("`agreeing` is 3 and `covered` is 6")

    tied = village.preview_tied(village.upload(batch[..5]))
    expect tie_numbers(tied) == (3, 5)
    expect classes(tied) == "duplicate duplicate duplicate possible_split possible_split"
  })
}

test "a tie may be 100 m long, whatever the map's `max_shift`" with scenarios {
  with_server(() => {
    village = village_with_row(3, `{"max_shift":0}`)
    tied = village.preview_tied(village.upload(houses([(60, 80), (100, 80), (140, 80)])))
    expect tied.json_at("shift.dx") == "-60.000" and tied.json_at("shift.dy") == "-80.000"
    expect classes(tied) == "duplicate duplicate duplicate"

    for batch in [houses([(60, 80.001), (100, 80.001), (140, 80.001)]), houses([(-1e6, -1e6)])] {
      expect refusal(village.preview_tied(village.upload(batch))) == "422 tie_too_far"
    }
  })
}

// The last four outlines are new neighbors, and the median is theirs.
test "a tie isn't pulled off the tied building by its neighbors" with scenarios {
  with_server(() => {
    village = Village(`{"shift_tolerance":3}`)
    _ = village.add(List.filled_by(7, i => tent_at(20 * F64(i), 0)))
    id = village.upload(List.filled_by(7, i => {
      if i < 3 {
        tent_at(20 * F64(i), 20, "destroyed")
      } else {
        tent_at(20 * F64(i), 22.5, "intact")
      }
    }))

    tied = village.preview_tied(id)
    expect tied.json_at("shift.dx") == "0.000" and tied.json_at("shift.dy") == "-20.000"
    expect tie_numbers(tied) == (7, 3)
    expect classes(tied) == "duplicate duplicate duplicate new new new new"
    expect village.commit_tied(id).status() == 200
    expect village.labels() == "destroyed destroyed destroyed - - - - intact intact intact intact"
  })
}

test "a tie of two shapes that would barely overlap is refused, and says why" with scenarios {
  with_server(() => {
    village = Village()
    base = village.add(row([0, 0, 0]) + [rectangle(200, 0, 20, 1)])
    id = village.upload(row([20, 20, 20]) + [rectangle(209.5, 10.5, 1, 20)])
    strips = Tie { outline: "{id}-3", building: "{base}-3" }

    refused = village.preview_tie(id, strips)
    expect refusal(refused) == "422 tie_not_agreed"
    expect refused.text_at("message").contains("overlap the tied building")
    expect refusal(village.send_commit(id, "any token", tie: strips)) == "409 stale_preview"
    expect village.preview_tied(id).json_at("shift.dy") == "-20.000"
  })
}

// The last three outlines are new neighbors, which the median would move too far onto the row.
test "a tie that covers too much at the median is moved back until it stands" with scenarios {
  with_server(() => {
    village = village_with_row(6)
    id = village.upload(row([20, 20.5, 20.5, 25.7, 25.7, 25.7]))
    tied = village.preview_tied(id)
    expect tied.status() == 200 and tie_numbers(tied) == (3, 3)

    shift = json.decode<Preview>(tied.body).shift
    expect shift.dx == 0 and -20.3 <= shift.dy <= -20
    expect classes(tied) == "duplicate duplicate duplicate new new new"
    expect village.commit_tied(id).status() == 200 and village.building_count() == 9
  })
}

test "a tie goes only as far back from the median as it has to" with scenarios {
  with_server(() => {
    village = village_with_row(5, `{"min_agreeing":5}`)
    tied = village.preview_tied(village.upload(row([20, 19.4, 20.8, 20.8, 20.8])))
    expect tied.json_at("shift.dx") == "0.000" and tied.json_at("shift.dy") == "-20.400"
    expect tie_numbers(tied) == (5, 5)
    expect classes(tied) == "duplicate duplicate duplicate duplicate duplicate"
  })
}

test "a tie has two ids, and comes without a shift" with scenarios {
  with_server(() => {
    village = village_with_row(3)
    id = village.upload(row([12, 12, 12, 12]))
    tie = "{id}-0,{village.house(0)}"
    for query in [
      "",
      ",",
      "{id}-0",
      "{id}-0,",
      ",{id}-0",
      "{tie},x",
      "{tie}&shift=0",
      "a,b&shift=0",
    ] {
      expect village.get("batches/{id}/preview?tie={query}").status() == 400
    }
  })
}

test "a tie is of this batch's outline, to a building that's on this map now" with scenarios {
  with_server(() => {
    village = village_with_row(3)
    (id, other) = (village.upload(row([12, 12, 12, 12])), village.upload(row([12, 12, 12, 12])))
    tie = village.first_tie(id)

    elsewhere = village.other_map().add(row([0, 0, 0]))

    heir = village.upload(row([0]))
    keep = Keep { id: "{heir}-0", includes: [tie.building] }
    expect village.commit(heir, [Settlement { group: 0, keep: [keep] }]).status() == 200
    good = Tie { ..tie, building: "{heir}-0" }
    expect tie_numbers(village.preview_tie(id, good)) == (3, 3)

    for bad in [
      tie,
      Tie { ..good, building: "{elsewhere}-0" },
      Tie { ..good, building: "{other}-0" },
      Tie { ..good, building: "x".repeat(20_000) },
      Tie { ..good, outline: "{other}-0" },
      Tie { ..good, outline: "{id}-4" },
    ] {
      expect refusal(village.preview_tie(id, bad)) == "422 no_such_tie"
      expect refusal(village.send_commit(id, "any token", tie: bad)) == "409 stale_preview"
    }
  })
}

test "only a validator commits a tie, which has two ids and comes without a shift" with scenarios {
  with_server(() => {
    village = village_with_row(3)
    id = village.upload(row([12, 12, 12, 12]))
    expect Village { ..village, validator: village.volunteer }.commit_tied(id).status() == 403

    (tie, token) = (village.first_tie(id), village.preview_tied(id).text_at("token"))
    expect village.send_commit(id, token, shift: 0, tie: tie).status() == 400
    for bad in [`{"outline":"a"}`, `{"outline":"a","building":""}`, `"a,b"`] {
      body = "\{\"token\":\"{token}\",\"tie\":{bad}}"
      expect village.validator.post("{village.path}/batches/{id}/commit", body).status() == 400
    }
  })
}

test "a commit needs the tie that was previewed, and the batch keeps it" with scenarios {
  with_server(() => {
    village = village_with_row(3)
    id = village.upload(row([12, 12, 12, 12]))
    (tie, token) = (village.first_tie(id), village.preview_tied(id).text_at("token"))
    same_shift = Tie { outline: "{id}-1", building: village.house(1) }
    expect refusal(village.send_commit(id, token)) == "409 stale_preview"
    expect refusal(village.send_commit(id, token, tie: same_shift)) == "409 stale_preview"
    expect refusal(village.send_commit(id, village.token(id), tie: tie)) == "409 stale_preview"

    committed = village.send_commit(id, token, tie: tie)
    expect committed.status() == 200 and village.building_count() == 4
    expect village.get("buildings/{id}-3").json_at("corners.0") == "[120.000,0.000]"

    scenarios.kill()
    scenarios.start([])
    for batch in [committed, village.get("batches/{id}")] {
      expect batch.json_at("shift") == `{"dx":0.000,"dy":-12.000}`
      expect batch.json_at("tie")
        == "\{\"outline\":\"{tie.outline}\",\"building\":\"{tie.building}\"}"
    }

    expect not village.get("batches/{village.add(row([50]))}").contains(`"tie"`)
  })
}

test "a tied preview goes stale when another batch takes the ground where it lands" with scenarios {
  with_server(() => {
    village = village_with_row(3)
    id = village.upload(row([60, 60, 60, 60]))
    token = village.preview_tied(id).text_at("token")
    _ = village.add(houses([(124, 0)]))
    expect refusal(village.send_commit(id, token, tie: village.first_tie(id)))
      == "409 stale_preview"

    tied = village.preview_tied(id)
    expect tie_numbers(tied) == (3, 4)
    expect classes(tied) == "duplicate duplicate duplicate possible_split"
  })
}

test "a tie is judged again at the commit" with scenarios {
  with_server(() => {
    village = village_with_row(3)
    id = village.upload(row([60, 60, 60, 60, 60, 60]))
    (tie, token) = (village.first_tie(id), village.preview_tied(id).text_at("token"))
    _ = village.add(houses([(124, 0), (164, 0), (204, 0)]))
    expect refusal(village.preview_tied(id)) == "422 tie_not_agreed"
    expect refusal(village.send_commit(id, token, tie: tie)) == "409 stale_preview"

    far = village.upload(row([101, 101, 101]))
    expect refusal(village.send_commit(far, token, tie: village.first_tie(far)))
      == "409 stale_preview"
    expect village.building_count() == 6
  })
}

test "of two ties that race for the same ground from opposite sides, one lands" with scenarios {
  with_server(() => {
    village = village_with_row(3)
    tries = [90.0, -90.0].map(north => {
      id = village.upload(row(List.filled(4, north)))
      (id, village.preview_tied(id).text_at("token"), village.first_tie(id))
    })

    statuses = simulate(only: [], () => {
      tasks.map_index(2, i => village.send_commit(tries[i].0, tries[i].1, tie: tries[i].2).status())
    })

    expect statuses.sorted() == [200, 409] and village.building_count() == 4
  })
}
