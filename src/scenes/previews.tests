// A preview's groups and overlaps. Its shift is in shifts.tests and ties.tests.
import tasks
import server/scenarios
import ./helpers { classes, rectangle, refusal, row, Village, with_server }

test "a preview groups a batch's outlines and measures their overlaps" with scenarios {
  with_server(() => {
    village = Village()
    id = village.upload([rectangle(0, 0, 10, 10), rectangle(30, 0, 5, 5), rectangle(5, 0, 10, 10)])

    preview = village.preview(id)
    expect preview.json_at("shift")
      == `{"option":0,"dx":0.000,"dy":0.000,"is_doubtful":false,"options":[]}`
    expect preview.json_at("groups.0.doubts") == `["several_outlines"]`
    expect preview.json_at("groups.0.overlaps.0")
      == "\{\"between\":[\"{id}-0\",\"{id}-2\"],\"area\":50.00,\"percent_of_smaller\":50.0,\"percent_of_both\":33.3}"
    expect preview.text_at("groups.1.outlines.0.class") == "new"
    expect refusal(village.get("batches/{id}/preview?shift=1")) == "400 no_such_shift"
    expect village.preview("nothing").status() == 404
  })
}

test "a share that just misses a threshold isn't rounded onto it" with scenarios {
  (outline, shown) = each(
    (rectangle(8.999, 0, 10, 10), "10.01 10.1 5.2"),
    (rectangle(0, 0, 5.999, 10), "59.99 100.0 59.9"),
  )

  with_server(() => {
    village = Village()
    _ = village.add([rectangle(0, 0, 10, 10)])
    preview = village.preview(village.upload([outline]))
    fields = ["area", "percent_of_smaller", "percent_of_both"]
    expect fields.map(it => preview.json_at("groups.0.overlaps.0.{it}")).join(" ") == shown
    expect classes(preview) == "possible_split"
  })
}

test "a batch that buries the map under a heap of outlines gets no preview" with scenarios {
  set_time_limit(120s)
  with_server(() => {
    village = Village()
    _ = village.add(List.filled_by(400, i => rectangle(6 * F64(i % 20), 6 * F64(i / 20), 4, 4)))
    id = village.upload(List.filled(200, rectangle(0, 0, 500, 500)))

    refused = village.preview(id)
    expect refusal(refused) == "409 piled_up"
    expect village.send_commit(id, "any token").status() == 409
    expect village.reject(id).status() == 200
  })
}

test "a member can ask for all of their batches' previews at once" with scenarios {
  with_server(() => {
    village = Village()
    ids = List.filled_by(100, _ => village.upload(row([0, 0, 0])))
    expect tasks.map_index(100, i => village.preview(ids[i]).status()).all(it => it == 200)
  })
}
