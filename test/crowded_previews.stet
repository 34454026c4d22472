// Previews take turns, whether one member asks for many or many members ask at once. Only the built
// server runs short of CPU time, so no scene can show what that does.
import json { Json }
import tasks
import web
import ./harness { Drawn, huts, merge, upload }

data Token is Json { token: Text }
data Refusal is Json { error: Text }

// A waiting batch's preview, and the token that it has when it's asked for alone.
data Target { path: Url, token: Text }

fn tents(east: F64, north: F64) -> List<Drawn> {
  List.filled_by(1_000, tent => {
    (x, y) = (east + 2.5 * F64(tent % 40), north + 2.5 * F64(tent / 40))
    Drawn { corners: [(x, y), (x + 2, y), (x + 2, y + 2), (x, y + 2)] }
  })
}

fn preview_alone(api: web.Client, path: Url) -> Target {
  Target { path, token: api.get_json<Token>(path).token }
}

// Returns false if the preview was put off, which is the only other answer that it may get.
fn is_previewed(member: web.Client, target: Target) -> Bool {
  asked_at = Clock.monotonic()
  :response(reply) = member.send(target.path, web.Request {}) else panic("a preview got no reply")
  if reply.status == 200 {
    if json.decode<Token>(reply.body).token != target.token { panic("a preview has changed") }
    return true
  }

  code = json.decode<Refusal>(reply.body).error
  if reply.status != 429 or code != "busy" { panic("a preview got {reply.status} {code}") }
  if Clock.monotonic() - asked_at < 10s { panic("a preview was put off within 10 s") }
  false
}

// A volunteer asks for 16 large previews at once, and then a validator asks for one.
fn check_sixteen_from_one(validator: web.Client, volunteer: web.Client) {
  map_id = harness.add_map(validator)
  _ = merge(validator, map_id, huts(0, "minor"))
  id = upload(volunteer, map_id, huts(1, "destroyed"))
  ends = tasks.map_index(17, i => {
    if i == 0 { _ = tasks.sleep(200ms) }
    client = if i == 0 { validator } else { volunteer }
    match client.send("/maps/{map_id}/batches/{id}/preview", web.Request {}).status() {
      some(200) => some(Clock.monotonic())
      some(429) => none
      else => panic("a preview was neither made nor put off")
    }
  })

  validators_end = ends[0] else panic("the validator got no preview")
  ahead = ends.count(it => it is some(end) and end < validators_end)
  if ahead > 4 {
    panic("the validator waited for {ahead} of one volunteer's previews")
  }
}

fn check_eight_at_once(members: [web.Client], target: Target) {
  for _ in 0..10 {
    if tasks.map_index(8, i => is_previewed(members[i], target)).has(false) {
      panic("one of eight previews was put off")
    }
  }
}

fn check_validator_among_sixteen(validator: web.Client, members: [web.Client], target: Target) {
  _ = tasks.map_index(17, i => {
    for _ in 0..3 {
      _ = is_previewed(if i < 16 { members[i] } else { validator }, target)
    }
  })
}

// Asks for more previews, of every kind, than the server has places for requests or could make in
// time. One more task reads and writes in the meantime.
fn check_flood(api: web.Client, map_id: Str, members: [web.Client], targets: [Target]) {
  made = tasks.map_index(1 + 40 * members.size, i => {
    if i > 0 {
      return is_previewed(members[i % members.size], targets[i % targets.size])
    }

    for _ in 0..8 {
      _ = tasks.sleep(1s)
      asked_at = Clock.monotonic()
      _ = api.get("/maps/{map_id}/buildings")
      _ = upload(api, map_id, tents(500, 0))
      if Clock.monotonic() - asked_at > 8s { panic("previews held up a read and a write") }
    }

    false
  })

  if made.count(it => it) < members.size / 2 { panic("hardly any of the previews were made") }
}

fn main() {
  server = harness.start()
  api = harness.log_in_coordinator()
  check_sixteen_from_one(api, harness.join("ann"))

  map_id = harness.add_map(api)
  (base, _) = merge(api, map_id, tents(0, 0))
  id = upload(api, map_id, tents(0.3, 0.2))
  target = preview_alone(api, "/maps/{map_id}/batches/{id}/preview")
  members = List.filled_by(16, i => harness.join("member{i}"))
  check_eight_at_once(members, target)
  check_validator_among_sixteen(api, members, target)

  targets = [
    target,
    preview_alone(api, "/maps/{map_id}/batches/{id}/preview?shift=0"),
    preview_alone(api, "/maps/{map_id}/batches/{id}/preview?tie={id}-0,{base}-1"),
  ]

  check_flood(api, map_id, members, targets)
  harness.stop(server)
}
