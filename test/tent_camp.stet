// A camp of 1,000 tents, which is slow to preview. Only the built server runs short of CPU time, so
// no scene can show what many such previews do to it.
import json { Json }
import web
import ./harness { Drawn, merge, upload }

data Token is Json { token: Text }
data Refusal is Json { error: Text }

// `base` is the batch that mapped the tents, and `waiting` traces them again.
pub data Camp { map_id: Text, base: Text, waiting: Text }

pub fn Camp.new(api: web.Client) -> Camp {
  map_id = harness.add_map(api)
  (base, _) = merge(api, map_id, tents(0, 0))
  waiting = upload(api, map_id, tents(0.3, 0.2))
  Camp { map_id, base, waiting }
}

pub fn tents(east: F64, north: F64) -> List<Drawn> {
  List.filled_by(1_000, tent => {
    (x, y) = (east + 2.5 * F64(tent % 40), north + 2.5 * F64(tent / 40))
    Drawn { corners: [(x, y), (x + 2, y), (x + 2, y + 2), (x, y + 2)] }
  })
}

// A waiting batch's preview, and the token that it has when it's asked for alone.
pub data Target { path: Url, token: Text }

pub fn preview_alone(api: web.Client, path: Url) -> Target {
  Target { path, token: api.get_json<Token>(path).token }
}

// Returns false if the preview was put off, which is the only other answer that it may get.
pub fn is_previewed(member: web.Client, target: Target) -> Bool {
  asked_at = Clock.monotonic()
  :response(reply) = member.send(target.path, web.Request {}) else panic("a preview got no reply")
  if reply.status == 200 {
    if json.decode<Token>(reply.body).token != target.token { panic("a preview has changed") }
    return true
  }

  code = json.decode<Refusal>(reply.body).error
  if reply.status != 429 or code != "busy" { panic("a preview got {reply.status} {code}") }
  if Clock.monotonic() - asked_at < 10s { panic("a preview was put off within 10 s") }
  false
}
