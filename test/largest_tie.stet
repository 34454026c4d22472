// The largest batch is lined up by a tie, in a very dense camp and at the widest tolerance.
import json { Json }
import math { tau }
import web
import ./harness { Drawn, merge, upload }

data Tie { outline: Text, building: Text }
data TiedCommit is Json { token: Text, tie: Tie }
data Counts { agreeing: Int, covered: Int }
data TiedShift { dx: F64, dy: F64, tie: Counts }
data TiedPreview is Json { token: Text, shift: TiedShift }

// Slanted ovals 30 cm apart, so that every outline is within the tolerance of most buildings.
fn dense_camp(east: F64, north: F64, slant: F64) -> List<Drawn> {
  List.filled_by(1_000, oval => {
    (x, y) = (east + 0.3 * F64(oval % 32), north + 0.3 * F64(oval / 32))
    corners = List.filled_by(64, i => {
      (along, across) = (0.12 * (tau * F64(i) / 64).cos(), 0.04 * (tau * F64(i) / 64).sin())
      (x + along - across, y + slant * (along + across))
    })

    Drawn { corners, damage: "minor" }
  })
}

fn main() {
  server = harness.start()
  api = harness.log_in_coordinator()
  map_id = harness.add_map(api, `{"name":"Dense","policy":{"shift_tolerance":10}}`)
  (base, _) = merge(api, map_id, dense_camp(0, 0, slant: 1))
  building = "{base}-0"

  // These slant the other way, so no pair looks alike, and each has to be ruled out.
  unlike = upload(api, map_id, dense_camp(60, 80, slant: -1))
  refused: Url = "/maps/{map_id}/batches/{unlike}/preview?tie={unlike}-0,{building}"
  if api.send(refused, web.Request {}).status() != 422 { panic("a bad tie wasn't refused") }

  id = upload(api, map_id, dense_camp(60, 80, slant: 1))
  preview = api.get_json<TiedPreview>("/maps/{map_id}/batches/{id}/preview?tie={id}-0,{building}")
  if preview.shift
      != TiedShift { dx: -60, dy: -80, tie: Counts { agreeing: 1_000, covered: 1_000 } } {
    panic("the tied shift is wrong")
  }

  sent = TiedCommit { token: preview.token, tie: Tie { outline: "{id}-0", building } }
  harness.send_commit(api, map_id, id, json.encode(sent))
  harness.stop(harness.kill_and_restart(server))
}
