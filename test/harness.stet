// Starts and stops the built server for a script, and makes the requests that scripts share.
import exec
import json { Json }
import math { tau }
import settings
import web

data Login is Json { name: Text, password: Text }
data LoggedIn is Json { token: Text }

const coordinator = Login { name: "cora", password: "a long password" }

// Starts the server, and waits until it says that it's ready.
pub fn start() -> exec.Child {
  program = settings.program("PROGRAM") else panic("PROGRAM isn't set")
  options = exec.Start {
    output: :pipe,
    error: :inherit,
    overrides: exec.any_environment(),
    env: [
      exec.Variable { name: "COORDINATOR_NAME", value: coordinator.name },
      exec.Variable { name: "COORDINATOR_PASSWORD", value: coordinator.password },
    ],
  }

  :started(server) = exec.start(program, options) else panic("the server didn't start")
  if Exec.stream(server, :output)?.next() is none { panic("the server didn't start") }
  server
}

// What the server shows after this was really on the disk.
pub fn kill_and_restart(take server: exec.Child) -> exec.Child {
  _ = exec.stop(server, :kill, 0s)
  start()
}

pub fn stop(take server: exec.Child) {
  if exec.stop(server, :term, 10s) is not :exited(0) { panic("the server didn't stop cleanly") }
}

fn sign_in(route: Url, login: Login) -> web.Client {
  url = settings.url("URL") else panic("URL isn't set")
  guest = web.Client { site: web.site(url), timeout: 60s }
  token = guest.post_json<LoggedIn>(route, json.encode(login)).token
  web.Client { ..guest, auth: web.bearer_from_secret(copy token, url) }
}

pub fn log_in_coordinator() -> web.Client { sign_in("/login", coordinator) }

pub fn join(name: Str) -> web.Client {
  sign_in("/join", Login { name, password: "another password" })
}

data Made is Json { id: Text }

pub data Drawn { corners: List<(F64, F64)>, damage: Text? = none }
data Upload is Json { outlines: List<Drawn> }

// Returns the map's id.
pub fn add_map(api: web.Client, body: Str = `{"name":"Camp"}`) -> Text {
  api.post_json<Made>("/maps", body).id
}

// Returns the batch's id.
pub fn upload(api: web.Client, map_id: Str, take outlines: List<Drawn>) -> Text {
  api.post_json<Made>("/maps/{map_id}/batches", json.encode(Upload { outlines })).id
}

pub fn send_commit(api: web.Client, map_id: Str, batch_id: Str, body: Str) {
  _ = api.post_json<Made>("/maps/{map_id}/batches/{batch_id}/commit", body)
}

pub data Shift { option: Int, dx: F64, dy: F64, is_doubtful: Bool }
data Group { group: Int, doubts: List<Text>, outlines: List<Made>, buildings: List<Made> }
data Preview is Json { token: Text, shift: Shift, groups: List<Group> }

data Keep { id: Text, includes: List<Text>, damage: Text }
data Settlement { group: Int, keep: List<Keep> }
data Commit is Json { token: Text, shift: Int, settlements: List<Settlement> }

// Uploads and commits the outlines. A doubtful group keeps its mapped building, as "destroyed".
// Returns the batch's id, and the shift that was applied.
pub fn merge(api: web.Client, map_id: Str, take outlines: List<Drawn>) -> (Text, Shift) {
  id = upload(api, map_id, outlines)
  preview = api.get_json<Preview>("/maps/{map_id}/batches/{id}/preview")
  settlements = preview.groups.filter(it => not it.doubts.is_empty()).map(it => {
    keep = Keep { id: it.buildings[0].id, includes: [it.outlines[0].id], damage: "destroyed" }
    Settlement { group: it.group, keep: [keep] }
  })

  sent = Commit { token: preview.token, shift: preview.shift.option, settlements }
  send_commit(api, map_id, id, json.encode(sent))
  (id, preview.shift)
}

// The largest batch: 1,000 round huts that are 4 m wide, with 64 corners each.
pub fn huts(east: F64, damage: Str, spacing: F64 = 4.2) -> List<Drawn> {
  List.filled_by(1_000, hut => {
    (x, y) = (east + spacing * F64(hut % 32), spacing * F64(hut / 32))
    angles = List.filled_by(64, i => tau * F64(i) / 64)
    Drawn { corners: angles.map(angle => (x + 2 * angle.cos(), y + 2 * angle.sin())), damage }
  })
}
