// Runs the largest batch through the built server: a camp of 1,000 round huts with 64 corners each,
// which is then traced again from shifted imagery, with labels that all conflict. Previews of that
// size also show whether members take turns, and that a tracing with no one shift is doubted.
// Then a far denser camp is lined up by a tie, on a map with the widest tolerance. Last, the
// allowed share is lowered on a map of ten such batches, whose huts all overlap their neighbors.
import exec
import json { Json }
import math { tau }
import tasks
import web
import ./harness { start }

data Made is Json { id: Text }
data Ids is Json { items: List<Made> }
data Drawn is Json { corners: List<(F64, F64)>, damage: Text }
data Upload is Json { outlines: List<Drawn> }

data Shift { option: Int, dx: F64, dy: F64, is_doubtful: Bool }
data Group { group: Int, doubts: List<Text>, outlines: List<Made>, buildings: List<Made> }
data Preview is Json { token: Text, shift: Shift, groups: List<Group> }

data Keep { id: Text, includes: List<Text>, damage: Text }
data Settlement { group: Int, keep: List<Keep> }
data Commit is Json { token: Text, shift: Int, settlements: List<Settlement> }

data Tie { outline: Text, building: Text }
data TiedCommit is Json { token: Text, tie: Tie }
data Counts { agreeing: Int, covered: Int }
data TiedShift { dx: F64, dy: F64, tie: Counts }
data TiedPreview is Json { token: Text, shift: TiedShift }

data Report { damage: Text }
data Building { damage: Text, reports: List<Report> }
data Buildings is Json { items: List<Building>, next: Text? }

fn camp(east: F64, damage: Str, spacing: F64 = 4.2) -> Upload {
  Upload {
    outlines: List.filled_by(1_000, hut => {
      (x, y) = (east + spacing * F64(hut % 32), spacing * F64(hut / 32))
      angles = List.filled_by(64, i => tau * F64(i) / 64)
      Drawn { corners: angles.map(angle => (x + 2 * angle.cos(), y + 2 * angle.sin())), damage }
    }),
  }
}

// The huts are off in three directions, and every other corner is a centimeter inside their hull.
fn scattered_camp() -> Upload {
  errors = [(2.1, 0.0), (0.0, 2.1), (2.1, 2.1)]
  Upload {
    outlines: List.filled_by(1_000, hut => {
      (east, north) = errors[hut % 3]
      (x, y) = (east + 4.2 * F64(hut % 32), north + 4.2 * F64(hut / 32))
      corners = List.filled_by(64, i => {
        (angle, radius) = (tau * F64(i) / 64, if i % 2 == 0 { 2.0 } else { 1.98 })
        (x + radius * angle.cos(), y + radius * angle.sin())
      })

      Drawn { corners, damage: "minor" }
    }),
  }
}

fn check_doubt(api: web.Client, map_id: Str) {
  id = api.post_json<Made>("/maps/{map_id}/batches", json.encode(scattered_camp())).id
  shift = api.get_json<Preview>("/maps/{map_id}/batches/{id}/preview").shift
  if shift.option != 0 or not shift.is_doubtful { panic("a scattered camp wasn't just doubted") }
}

// Keeps each mapped hut, with the later label. Returns the shift that was applied.
fn commit(api: web.Client, map_id: Str, upload: Upload) -> Shift {
  id = api.post_json<Made>("/maps/{map_id}/batches", json.encode(upload)).id
  preview = api.get_json<Preview>("/maps/{map_id}/batches/{id}/preview")
  settlements = preview.groups.filter(it => not it.doubts.is_empty()).map(it => {
    keep = Keep { id: it.buildings[0].id, includes: [it.outlines[0].id], damage: "destroyed" }
    Settlement { group: it.group, keep: [keep] }
  })

  sent = Commit { token: preview.token, shift: preview.shift.option, settlements }
  _ = api.post_json<Made>("/maps/{map_id}/batches/{id}/commit", json.encode(sent))
  preview.shift
}

// Slanted ovals 30 cm apart, so that every outline is within the tolerance of most buildings.
fn dense_camp(east: F64, north: F64, slant: F64) -> Upload {
  Upload {
    outlines: List.filled_by(1_000, oval => {
      (x, y) = (east + 0.3 * F64(oval % 32), north + 0.3 * F64(oval / 32))
      corners = List.filled_by(64, i => {
        (along, across) = (0.12 * (tau * F64(i) / 64).cos(), 0.04 * (tau * F64(i) / 64).sin())
        (x + along - across, y + slant * (along + across))
      })

      Drawn { corners, damage: "minor" }
    }),
  }
}

fn check_ties(api: web.Client) {
  map_id = api.post_json<Made>("/maps", `{"name":"Dense","policy":{"shift_tolerance":10}}`).id
  _ = commit(api, map_id, dense_camp(0, 0, slant: 1))
  building = api.get_json<Ids>("/maps/{map_id}/buildings?limit=1").items[0].id

  // These slant the other way, so no pair looks alike, and each has to be ruled out.
  unlike = api.post_json<Made>("/maps/{map_id}/batches", json.encode(dense_camp(60, 80, -1))).id
  refused: Url = "/maps/{map_id}/batches/{unlike}/preview?tie={unlike}-0,{building}"
  if api.send(refused, web.Request {}).status() != 422 { panic("a bad tie wasn't refused") }

  id = api.post_json<Made>("/maps/{map_id}/batches", json.encode(dense_camp(60, 80, 1))).id
  preview = api.get_json<TiedPreview>("/maps/{map_id}/batches/{id}/preview?tie={id}-0,{building}")
  if preview.shift
      != TiedShift { dx: -60, dy: -80, tie: Counts { agreeing: 1_000, covered: 1_000 } } {
    panic("the tied shift is wrong")
  }

  sent = TiedCommit { token: preview.token, tie: Tie { outline: "{id}-0", building } }
  _ = api.post_json<Made>("/maps/{map_id}/batches/{id}/commit", json.encode(sent))
}

fn ask_for_share(api: web.Client, map_id: Str, percent: Int) -> Int? {
  body = json.object().put("allowed_overlap_percent", percent).finish()
  request = web.Request { method: "PATCH", body: :bytes("application/json", body.into_bytes()) }
  api.send("/maps/{map_id}/policy", request).status()
}

// Neighboring huts share a little over 1%.
fn check_policy(api: web.Client) {
  map_id = api.post_json<Made>("/maps", `{"name":"Crowded"}`).id
  for i in 0..10 {
    _ = commit(api, map_id, camp(200 * F64(i), "minor", spacing: 3.8))
  }

  if ask_for_share(api, map_id, 2) != 200 { panic("a share that the map fits was refused") }
  if ask_for_share(api, map_id, 1) != 409 { panic("a share that the map exceeds wasn't refused") }
}

// A volunteer asks for 16 large previews at once, and then a validator asks for one.
fn check_turns(validator: web.Client, volunteer: web.Client, map_id: Str) {
  id = volunteer.post_json<Made>("/maps/{map_id}/batches", json.encode(camp(1, "minor"))).id
  ends = tasks.map_index(17, i => {
    if i == 0 { _ = tasks.sleep(200ms) }
    client = if i == 0 { validator } else { volunteer }
    match client.send("/maps/{map_id}/batches/{id}/preview", web.Request {}).status() {
      some(200) => some(Clock.monotonic())
      some(429) => none
      else => panic("a preview was neither made nor put off")
    }
  })

  validators_end = ends[0] else panic("the validator got no preview")
  ahead = ends.count(it => it is some(end) and end < validators_end)
  if ahead > 4 {
    panic("the validator waited for {ahead} of one volunteer's previews")
  }
}

fn main() {
  var server = start()
  api = harness.log_in_coordinator()
  map_id = api.post_json<Made>("/maps", `{"name":"Camp"}`).id

  if commit(api, map_id, camp(0, "minor")).option != 0 { panic("an empty map gave a shift") }
  shift = commit(api, map_id, camp(1.25, "destroyed"))
  if (shift.dx, shift.dy) != (-1.25, 0.0) { panic("the shift is wrong") }

  volunteer = harness.join("ann")
  check_turns(api, volunteer, map_id)
  check_doubt(volunteer, map_id)
  check_ties(api)
  check_policy(api)

  // The map is really on the disk.
  _ = exec.stop(server, :kill, 0s)
  server = start()
  var huts = List<Building>(), from = ""
  loop {
    page = api.get_json<Buildings>("/maps/{map_id}/buildings?limit=1000&from={from}")
    huts.extend(page.items)
    from = page.next else break
  }

  reports: List<Report> = [Report { damage: "minor" }, Report { damage: "destroyed" }]
  if huts != List.filled(1_000, Building { damage: "destroyed", reports }) {
    panic("the map is wrong")
  }

  if exec.stop(server, :term, 10s) is not :exited(0) { panic("the server didn't stop cleanly") }
}
