// Has many members preview a camp of 1,000 tents at once. Only the built server runs short of CPU
// time, so no scene can show what that does.
import exec
import json { Json }
import tasks
import web
import ./harness

data Made is Json { id: Text }
data Drawn { corners: List<(F64, F64)> }
data Upload is Json { outlines: List<Drawn> }
data Token is Json { token: Text }
data Refusal is Json { error: Text }

// A waiting batch's preview, and the token that it has when it's asked for alone.
data Target { path: Url, token: Text }

fn camp(east: F64, north: F64) -> Upload {
  Upload {
    outlines: List.filled_by(1_000, tent => {
      (x, y) = (east + 2.5 * F64(tent % 40), north + 2.5 * F64(tent / 40))
      Drawn { corners: [(x, y), (x + 2, y), (x + 2, y + 2), (x, y + 2)] }
    }),
  }
}

fn upload(api: web.Client, map_id: Str, batch: Upload) -> Text {
  api.post_json<Made>("/maps/{map_id}/batches", json.encode(batch)).id
}

fn preview_alone(api: web.Client, path: Url) -> Target {
  Target { path, token: api.get_json<Token>(path).token }
}

// Returns false if the preview was put off, which is the only other answer that it may get.
fn is_previewed(member: web.Client, target: Target) -> Bool {
  asked_at = Clock.monotonic()
  :response(reply) = member.send(target.path, web.Request {}) else panic("a preview got no reply")
  if reply.status == 200 {
    if json.decode<Token>(reply.body).token != target.token { panic("a preview has changed") }
    return true
  }

  code = json.decode<Refusal>(reply.body).error
  if reply.status != 429 or code != "busy" { panic("a preview got {reply.status} {code}") }
  if Clock.monotonic() - asked_at < 10s { panic("a preview was put off within 10 s") }
  false
}

fn check_eight_at_once(members: [web.Client], target: Target) {
  for _ in 0..10 {
    if tasks.map_index(8, i => is_previewed(members[i], target)).has(false) {
      panic("one of eight previews was put off")
    }
  }
}

fn check_validator_among_sixteen(validator: web.Client, members: [web.Client], target: Target) {
  _ = tasks.map_index(17, i => {
    for _ in 0..3 {
      _ = is_previewed(if i < 16 { members[i] } else { validator }, target)
    }
  })
}

// Asks for more previews, of every kind, than the server has places for requests or could make in
// time. One more task reads and writes in the meantime.
fn check_flood(api: web.Client, map_id: Str, members: [web.Client], targets: [Target]) {
  made = tasks.map_index(1 + 40 * members.size, i => {
    if i > 0 {
      return is_previewed(members[i % members.size], targets[i % targets.size])
    }

    for _ in 0..8 {
      _ = tasks.sleep(1s)
      asked_at = Clock.monotonic()
      _ = api.get("/maps/{map_id}/buildings")
      _ = upload(api, map_id, camp(500, 0))
      if Clock.monotonic() - asked_at > 8s { panic("previews held up a read and a write") }
    }

    false
  })

  if made.count(it => it) < members.size / 2 { panic("hardly any of the previews were made") }
}

fn main() {
  server = harness.start()
  api = harness.log_in_coordinator()
  map_id = api.post_json<Made>("/maps", `{"name":"Camp"}`).id
  base = upload(api, map_id, camp(0, 0))
  token = preview_alone(api, "/maps/{map_id}/batches/{base}/preview").token
  _ = api.post_json<Made>("/maps/{map_id}/batches/{base}/commit", json.encode(Token { token }))

  id = upload(api, map_id, camp(0.3, 0.2))
  target = preview_alone(api, "/maps/{map_id}/batches/{id}/preview")
  members = List.filled_by(16, i => harness.join("member{i}"))
  check_eight_at_once(members, target)
  check_validator_among_sixteen(api, members, target)

  targets = [
    target,
    preview_alone(api, "/maps/{map_id}/batches/{id}/preview?shift=0"),
    preview_alone(api, "/maps/{map_id}/batches/{id}/preview?tie={id}-0,{base}-1"),
  ]

  check_flood(api, map_id, members, targets)

  if exec.stop(server, :term, 10s) is not :exited(0) { panic("the server didn't stop cleanly") }
}
