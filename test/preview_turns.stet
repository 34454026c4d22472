// Previews take turns, whether one member asks for many or many members ask at once.
import tasks
import web
import ./harness { huts, merge, upload }
import ./tent_camp { Camp, is_previewed, preview_alone, Target }

// A volunteer asks for 16 large previews at once, and then a validator asks for one.
fn check_sixteen_from_one(validator: web.Client, volunteer: web.Client) {
  map_id = harness.add_map(validator)
  _ = merge(validator, map_id, huts(0, "minor"))
  id = upload(volunteer, map_id, huts(1, "destroyed"))
  ends = tasks.map_index(17, i => {
    if i == 0 { _ = tasks.sleep(200ms) }
    client = if i == 0 { validator } else { volunteer }
    match client.send("/maps/{map_id}/batches/{id}/preview", web.Request {}).status() {
      some(200) => some(Clock.monotonic())
      some(429) => none
      else => panic("a preview was neither made nor put off")
    }
  })

  validators_end = ends[0] else panic("the validator got no preview")
  ahead = ends.count(it => it is some(end) and end < validators_end)
  if ahead > 4 {
    panic("the validator waited for {ahead} of one volunteer's previews")
  }
}

fn check_eight_at_once(members: [web.Client], target: Target) {
  for _ in 0..10 {
    if tasks.map_index(8, i => is_previewed(members[i], target)).has(false) {
      panic("one of eight previews was put off")
    }
  }
}

fn check_validator_among_sixteen(validator: web.Client, members: [web.Client], target: Target) {
  _ = tasks.map_index(17, i => {
    for _ in 0..3 {
      _ = is_previewed(if i < 16 { members[i] } else { validator }, target)
    }
  })
}

fn main() {
  server = harness.start()
  api = harness.log_in_coordinator()
  check_sixteen_from_one(api, harness.join("ann"))

  camp = Camp(api)
  target = preview_alone(api, "/maps/{camp.map_id}/batches/{camp.waiting}/preview")
  members = List.filled_by(16, i => harness.join("member{i}"))
  check_eight_at_once(members, target)
  check_validator_among_sixteen(api, members, target)
  harness.stop(server)
}
