// The shifts that a preview offers, and when a validator has to choose.
import json
import server/scenarios
import /src/preview { Preview }
import ./helpers {
  classes, houses, no_shift, options_of, rectangle, refusal, row, suspected_shift, tent_at, Village,
  village_with_row, with_server,
}

test "a shift backs off from a median that loses a house, even where a tie can't reach it"
    with scenarios {
  with_server(() => {
    village = village_with_row(3)
    id = village.upload(row([7, 7.1, 8.2]))
    preview = village.preview(id)
    expect options_of(preview) == [(0, -7.212, 3)]
    expect preview.json_at("shift.is_doubtful") == "true"

    refused = village.preview_tied(id)
    expect refusal(refused) == "422 tie_not_agreed"
    expect refused.text_at("message").contains("`agreeing` is 2 and `covered` is 3")
  })
}

test "a house that's traced twice pulls the shift by its first tracing" with scenarios {
  (first, second) = each((2.6, 2.0), (2.0, 2.6))
  with_server(() => {
    village = village_with_row(3)
    id = village.upload(houses([(first, 0), (second, 0), (41.8, 0), (82.8, 0)]))
    preview = village.preview(id)
    expect options_of(preview) == [(-first, 0, 3)]
    expect preview.json_at("shift.is_doubtful") == "false"
  })
}

test "a camp's options are ranked by how many agree, then by length, then by `dx`" with scenarios {
  with_server(() => {
    village = Village()
    places = List.filled_by(9, i => (4 * F64(i % 3), 4 * F64(i / 3)))
    _ = village.add(places.map(((x, y)) => tent_at(x, y)))
    preview = village.preview(village.upload(places.map(((x, y)) => tent_at(x + 1, y + 1))))
    expect preview.json_at("shift.is_doubtful") == "true"
    expect options_of(preview) == [(-1, -1, 9), (-1, 3, 6), (3, -1, 6), (-5, -1, 6), (-1, -5, 6)]
  })
}

// The first two tents also fit the ones next door, and the hall agrees with either shift.
test "an exact tracing's labels don't go to the tents next door" with scenarios {
  (scale, policy) =
    each((1.0, `{"shift_tolerance":2}`), (0.5, `{}`), (1.0, `{"shift_tolerance":3}`))
  with_server(() => {
    village = Village(policy)
    tents = [0, 2.5, 5].map(x => rectangle(scale * x, 0, 2 * scale, 2 * scale))
    _ = village.add(tents + [rectangle(0, 30 * scale, 20 * scale, 12 * scale)])
    id = village.upload([
      rectangle(2 * scale, 0, 2 * scale, 2 * scale, "destroyed"),
      rectangle(4.5 * scale, 0, 2 * scale, 2 * scale, "intact"),
      rectangle(2 * scale, 30 * scale, 20 * scale, 12 * scale),
    ])

    shift = json.decode<Preview>(village.preview(id).body).shift
    expect shift.options.size == 2 and shift.is_doubtful
    expect refusal(village.commit(id)) == "422 doubtful_shift"

    right = shift.options[1]
    expect F64(right.dx) == -2 * scale and right.dy == 0 and right.agreeing == 3
    token = village.get("batches/{id}/preview?shift=2").text_at("token")
    expect village.send_commit(id, token, shift: 2).status() == 200
    expect village.labels() == "destroyed intact - -"
  })
}

test "the row next door isn't merged away unless the validator says so" with scenarios {
  with_server(() => {
    village = Village()
    _ = village.add(row([0, 0, 0]))
    id = village.upload(row([7, 7, 7]))
    expect refusal(village.commit(id)) == "422 doubtful_shift"
    expect refusal(village.send_commit(id, village.token(id), shift: 0)) == "409 stale_preview"

    option = each(0, 1)
    token = village.get("batches/{id}/preview?shift={option}").text_at("token")
    expect village.send_commit(id, token, shift: option).status() == 200
    expect village.building_count() == if option == 0 { 6 } else { 3 }
  })
}

test "a row that only grazes the mapped one isn't merged into it unasked" with scenarios {
  (allowed, north, is_doubtful) = each(
    (0, 5.99, true),
    (10, 5.3, true),
    (10, 4.5, true),
    (10, 4.499, false),
    (0, 4.499, false),
    (50, 3.0, true),
  )

  with_server(() => {
    village = village_with_row(3, "\{\"allowed_overlap_percent\":{allowed}}")
    id = village.upload(row([north, north, north]))
    preview = village.preview(id)
    expect preview.json_at("shift.options.0.dy") == (-north).to_fixed(3)
    expect preview.json_at("shift.is_doubtful") == "{is_doubtful}"

    reply = village.commit(id)
    if is_doubtful {
      expect refusal(reply) == "422 doubtful_shift"
    } else {
      expect reply.status() == 200
    }
  })
}

// A row of buildings that are 10 m wide, traced as parts of 7 m and 3 m.
fn split_row(norths: [F64]) -> List<Text> { row(norths, width: 7) + row(norths, east: 7, width: 3) }

test "uneven splits don't pass for shifted imagery unasked" with scenarios {
  (north, dy) = each((0.0, "0.000"), (2.0, "-2.000"))
  with_server(() => {
    village = Village()
    _ = village.add(row([0, 0, 0], width: 10))
    id = village.upload(split_row([north, north, north]) + houses([(200, north)]))
    preview = village.preview(id)
    expect preview.json_at("shift.options")
      == "[\{\"option\":1,\"dx\":1.500,\"dy\":{dy},\"agreeing\":3}]"
    expect preview.json_at("shift.is_doubtful") == "true"
    expect refusal(village.commit(id)) == "422 doubtful_shift"
    expect classes(village.get("batches/{id}/preview?shift=0"))
      == "possible_split ".repeat(6) + "new"
  })
}

test "a few splits, or a house that's traced twice, leave a shift undoubted" with scenarios {
  (mapped, batch, offset) = each(
    (
      row([0, 0, 0, 0, 0], width: 10),
      split_row([2, 2]) + row([2, 2, 2], east: 80, width: 10),
      "0.000 -2.000",
    ),
    (row([0, 0, 0, 0]), houses([(2, 0), (2, 0), (42, 0), (82, 0), (122, 0)]), "-2.000 0.000"),
  )

  with_server(() => {
    village = Village()
    _ = village.add(mapped)
    preview = village.preview(village.upload(batch))
    expect "{preview.json_at("shift.dx")} {preview.json_at("shift.dy")}" == offset
    expect preview.int_at("shift.options.size") == 1
      and preview.json_at("shift.is_doubtful") == "false"
  })
}

test "houses traced off in two directions aren't mapped twice unless the validator says so"
    with scenarios {
  with_server(() => {
    village = village_with_row(6)
    id = village.upload(row([7, 7, 7, -7, -7, -7]))
    preview = village.preview(id)
    expect preview.json_at("shift") == suspected_shift("{id}-0", village.house(0))
    for i in 0..6 {
      expect preview.text_at("groups.{i}.outlines.0.class") == "new"
    }

    expect refusal(village.get("batches/{id}/preview?shift=1")) == "400 no_such_shift"

    refused = village.commit(id)
    expect refusal(refused) == "422 doubtful_shift"
    expect village.building_count() == 6

    expect village.send_commit(id, village.token(id), shift: 0).status() == 200
    expect village.building_count() == 12
    expect village.get("buildings/{id}-0").json_at("corners.0") == "[0.000,7.000]"
  })
}

test "with no shift, a doubt takes enough buildings that agree, but no majority" with scenarios {
  (mapped, batch, suspect) = each<(Int, List<Text>, Int?)>(
    (6, row([7, 7, -7, -7]), none),
    (3, row([7, 7, 7]) + houses([(9, 0), (31, 0), (80, -7)]), some(0)),
    (10, row([0, 0, 0, 0, 7, 7, 7, -7, -7, -7]), some(4)),
  )

  with_server(() => {
    village = village_with_row(Size(mapped))
    id = village.upload(batch)
    expect village.preview(id).json_at("shift")
      == if suspect is some(i) { suspected_shift("{id}-{i}", village.house(i)) } else { no_shift }
  })
}

test "buildings that have an outline which fits them as drawn raise no doubt" with scenarios {
  with_server(() => {
    village = village_with_row(3)
    id = village.upload(row([0, 0, 0]) + row([7, 7, 7]) + houses([(9, 0)]))
    expect village.preview(id).json_at("shift") == no_shift
    expect village.commit(id).status() == 200 and village.building_count() == 7
  })
}
