// Starts the built server for a script, and signs its members in.
import exec
import json { Json }
import settings
import web

data Login is Json { name: Text, password: Text }
data LoggedIn is Json { token: Text }

const coordinator = Login { name: "cora", password: "a long password" }

// Starts the server, and waits until it says that it's ready.
pub fn start() -> exec.Child {
  program = settings.program("PROGRAM") else panic("PROGRAM isn't set")
  options = exec.Start {
    output: :pipe,
    error: :inherit,
    overrides: exec.any_environment(),
    env: [
      exec.Variable { name: "COORDINATOR_NAME", value: coordinator.name },
      exec.Variable { name: "COORDINATOR_PASSWORD", value: coordinator.password },
    ],
  }

  :started(server) = exec.start(program, options) else panic("the server didn't start")
  if Exec.stream(server, :output)?.next() is none { panic("the server didn't start") }
  server
}

fn sign_in(route: Url, login: Login) -> web.Client {
  url = settings.url("URL") else panic("URL isn't set")
  guest = web.Client { site: web.site(url), timeout: 60s }
  token = guest.post_json<LoggedIn>(route, json.encode(login)).token
  web.Client { ..guest, auth: web.bearer_from_secret(copy token, url) }
}

pub fn log_in_coordinator() -> web.Client { sign_in("/login", coordinator) }

pub fn join(name: Str) -> web.Client {
  sign_in("/join", Login { name, password: "another password" })
}
