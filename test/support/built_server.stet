// What the scripts share. They have the program's path in PROGRAM, and its address in URL.
import exec
import json { Json }
import settings
import web

data Session is Json { token: Text }

// Any reply that has an id.
pub data Item is Json { id: Text }

// Starts the server, and waits until it says that it's ready.
pub fn start() -> exec.Child {
  program = settings.program("PROGRAM") else panic("PROGRAM isn't set")
  options = exec.Start { output: :pipe, error: :inherit, overrides: exec.any_environment() }
  :started(server) = exec.start(program, options) else panic("the server didn't start")
  if Exec.stream(server, :output)?.next() is none { panic("the server didn't start") }
  server
}

pub fn kill_and_restart(take server: exec.Child) -> exec.Child {
  _ = exec.stop(server, :kill, 0s)
  start()
}

pub fn put(body: Str) -> web.Request {
  web.Request { method: "PUT", body: :bytes("application/json", body.bytes) }
}

pub fn join(name: Str) -> web.Client { sign_in("join", name) }

pub fn log_in(name: Str) -> web.Client { sign_in("login", name) }

fn sign_in(route: Str, name: Str) -> web.Client {
  url = settings.url("URL") else panic("URL isn't set")
  var api = web.Client { site: web.site(url) }
  login = json.object().put("name", name).put("password", "{name} password").finish()
  api.auth = web.bearer_from_secret(api.post_json<Session>("/{route}", login).token, url)
  api
}
