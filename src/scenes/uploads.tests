// Uploading a batch.
import server/scenarios
import ./helpers { rectangle, refusal, row, upload_of, Village, with_server }

test "an upload waits for a validator, with its outlines and labels" with scenarios {
  with_server(() => {
    village = Village()
    id = village.upload([rectangle(0, 0, 8, 6.5, "major"), rectangle(20, 0, 5, 5)])

    batch = village.get("batches/{id}")
    expect batch.text_at("status") == "pending" and batch.int_at("outline_count") == 2
    expect batch.json_at("outlines.0.corners.2") == "[8.000,6.500]"
    expect batch.text_at("outlines.0.damage") == "major"
      and batch.text_at("outlines.1.id") == "{id}-1"
    expect village.get("batches").text_at("items.0.id") == id
    expect village.get("batches?status=committed").int_at("items.size") == 0

    expect village.other_map().get("batches/{id}").status() == 404
    body = upload_of([rectangle(0, 0, 5, 5)])
    expect village.volunteer.post("/maps/nowhere/batches", body).status() == 404
  })
}

test "one bad outline refuses the whole upload, and is named" with scenarios {
  with_server(() => {
    village = Village()
    house = rectangle(0, 0, 5, 5)
    refused = village.try_upload([house, `{"corners":[[0,0],[4,0],[1,1],[0,4]]}`])
    expect refusal(refused) == "400 not_convex"
    expect refused.text_at("field") == "outlines[1].corners"

    expect village.try_upload([]).status() == 400
    expect village.try_upload([rectangle(0, 0, 5, 5, "soggy")]).status() == 400
    expect refusal(village.try_upload(List.filled(201, house))) == "400 piled_up"
    too_many = List.filled_by(1_001, i => rectangle(10 * F64(i), 0, 5, 5))
    expect village.try_upload(too_many).text_at("field") == "outlines"
    expect village.get("batches").int_at("items.size") == 0
  })
}

test "a corner that's written a little inside its wall is left out, and a deeper one is refused"
    with scenarios {
  with_server(() => {
    village = Village()
    (sent, stored) = each(
      ("[[0,0],[3,1.001],[10,3.335],[0,8]]", "[[0.000,0.000],[10.000,3.335],[0.000,8.000]]"),
      (
        "[[0,0],[4,0.02],[8,0],[8,6],[0,6]]",
        "[[0.000,0.000],[8.000,0.000],[8.000,6.000],[0.000,6.000]]",
      ),
    )

    id = village.add(["\{\"corners\":{sent}}"])
    expect village.get("buildings/{id}-0").json_at("corners") == stored

    for corners in [
      "[[0,0],[4,0.021],[8,0],[8,6],[0,6]]",
      "[[0,0],[5,0],[3,0],[8,0],[8,6],[0,6]]",
      "[[0,0],[8,0],[8,6],[0,6],[0,0],[8,0],[8,6],[0,6]]",
    ] {
      refused = village.try_upload(["\{\"corners\":{corners}}"])
      expect refusal(refused) == "400 not_convex"
    }
  })
}

test "a volunteer can have 100 batches waiting" with scenarios {
  with_server(() => {
    village = Village()
    ids = List.filled_by(100, _ => village.upload([rectangle(0, 0, 5, 5)]))
    expect refusal(village.try_upload([rectangle(0, 0, 5, 5)])) == "409 too_many_pending"
    _ = village.reject(ids[0])
    expect village.try_upload([rectangle(0, 0, 5, 5)]).status() == 201
  })
}

test "whatever fails, an acknowledged upload is kept, and a retry doesn't save it twice"
    with scenarios {
  with_server(() => {
    village = Village()
    retrying = Village {
      ..village,
      volunteer: village.volunteer.with_header("idempotency-key", "k"),
    }

    reply = simulate(() => retrying.try_upload(row([0, 0, 0])))
    if reply.end is :status(201) { expect village.get("batches").contains(reply.text_at("id")) }

    id = retrying.upload(row([0, 0, 0]))
    expect village.get("batches").int_at("items.size") == 1
    expect village.get("batches/{id}").int_at("outlines.size") == 3
  })
}
