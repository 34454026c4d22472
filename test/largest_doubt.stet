// The largest batch is doubted if it traces a mapped camp with no one shift.
import json { Json }
import math { tau }
import ./harness { Drawn, huts, merge, Shift, upload }

data Preview is Json { shift: Shift }

// The huts are off in three directions, and every other corner is a centimeter inside their hull.
fn scattered_huts() -> List<Drawn> {
  errors = [(2.1, 0.0), (0.0, 2.1), (2.1, 2.1)]
  List.filled_by(1_000, hut => {
    (east, north) = errors[hut % 3]
    (x, y) = (east + 4.2 * F64(hut % 32), north + 4.2 * F64(hut / 32))
    corners = List.filled_by(64, i => {
      (angle, radius) = (tau * F64(i) / 64, if i % 2 == 0 { 2.0 } else { 1.98 })
      (x + radius * angle.cos(), y + radius * angle.sin())
    })

    Drawn { corners, damage: "minor" }
  })
}

fn main() {
  server = harness.start()
  (api, volunteer) = (harness.log_in_coordinator(), harness.join("ann"))
  map_id = harness.add_map(api)
  _ = merge(api, map_id, huts(0, "minor"))

  id = upload(volunteer, map_id, scattered_huts())
  shift = volunteer.get_json<Preview>("/maps/{map_id}/batches/{id}/preview").shift
  if shift.option != 0 or not shift.is_doubtful { panic("a scattered camp wasn't just doubted") }
  harness.stop(server)
}
