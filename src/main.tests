// These tests try every route of the server. The scenes of each subject are in scenes/.
import json
import server/access_test { Customer }
import server/request_search
import server/scenarios
import ./scenes/helpers { log_in, rectangle, row, sign_in_by, sign_up, Village, with_server }
import ./settle { Keep, Settlement }

// A validator and a volunteer, whose map has a batch at each stage. The two tests find the
// routes by themselves, and copy these requests.
fn set_up_team(name: Str) -> Customer {
  cora = log_in("cora")
  (validator_id, validator) = sign_in_by("/join", "{name}-val")
  _ = cora.put("/members/{validator_id}/role", `{"role":"validator"}`)
  volunteer = sign_up(name)

  map_id = validator.post("/maps", json.object().put("name", name).finish()).text_at("id")
  village = Village { path: "/maps/{map_id}", volunteer, validator }
  base = village.add(row([0, 0, 0], damage: "minor"))
  id = village.upload([rectangle(0, 0, 8, 6, "major"), rectangle(0, 20, 2, 2)])
  keep = Keep { id: "{id}-0", includes: ["{base}-0"], damage: :major }
  settlements = [
    Settlement { group: 0, keep: [keep] },
    Settlement { group: 1, discard: ["{id}-1"] },
  ]
  expect village.send_commit(id, village.token(id), settlements, shift: 0).status() == 200
  _ = village.reject(village.upload(row([50, 50, 50])))
  _ = village.preview(village.upload(row([0, 0, 0], east: 2, damage: "major")))
  expect village.patch(`{"allowed_overlap_percent":5,"max_shift":15}`).status() == 200

  validators_only = "POST PATCH /maps /maps/:map_id/policy /maps/:map_id/batches/:batch_id/*"
  Customer {
    people: [validator, volunteer],
    staff: [cora],
    staff_only: ["/members/*"],
    refused: [(volunteer, validators_only)],
  }
}

test "a guest sees nothing, and a volunteer can't act as a validator" with scenarios {
  set_time_limit(5m)
  access_test.run(with_server, set_up_team, [:shared("/maps/*")])
}

test "no sequence of requests breaks a rule or gets a 500" (seed: request_search.Seed)
    with scenarios {
  request_search.run(with_server, seed, set_up_team)
}
