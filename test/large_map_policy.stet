// The allowed share is lowered on a map of 10,000 huts, each of which shares a little over 1% with
// its neighbors.
import json
import web
import ./harness { huts, merge }

fn ask_for_share(api: web.Client, map_id: Str, percent: Int) -> Int? {
  body = json.object().put("allowed_overlap_percent", percent).finish()
  request = web.Request { method: "PATCH", body: :bytes("application/json", body.into_bytes()) }
  api.send("/maps/{map_id}/policy", request).status()
}

fn main() {
  server = harness.start()
  api = harness.log_in_coordinator()
  map_id = harness.add_map(api)
  for i in 0..10 {
    _ = merge(api, map_id, huts(200 * F64(i), "minor", spacing: 3.8))
  }

  if ask_for_share(api, map_id, 2) != 200 { panic("a share that the map fits was refused") }
  if ask_for_share(api, map_id, 1) != 409 { panic("a share that the map exceeds wasn't refused") }
  harness.stop(harness.kill_and_restart(server))
}
