// Checks the built server, for what a simulation can't show: real sockets and files.
import exec { EnvVar }
import json { Json }
import settings
import web

data Session is Json { token: Text }
data Made is Json { id: Text }

// Starts the server, and waits until it says that it's ready.
fn start() -> exec.Child {
  program = settings.program("PROGRAM") else panic("PROGRAM isn't set")
  options = exec.Start {
    output: :pipe,
    error: :inherit,
    overrides: exec.any_environment(),
    settings: [
      EnvVar { name: "ADMIN_NAME", value: "ada" },
      EnvVar { name: "ADMIN_PASSWORD", value: "ada password" },
    ],
  }

  :started(server) = exec.start(program, options) else panic("the server didn't start")
  if Exec.stream(server, :output)?.next() is none { panic("the server didn't start") }
  server
}

fn log_in(name: Str) -> web.Client {
  url = settings.url("URL") else panic("URL isn't set")
  var api = web.Client { site: web.site(url) }
  login = json.object().put("name", name).put("password", "{name} password").finish()
  token = api.post_json<Session>("/login", login).token
  api.auth = web.bearer_from_secret(copy token, url)
  api
}

fn main() {
  server = start()
  _ = log_in("ada").post_json<Made>(
    "/members",
    `{"name":"eve","password":"eve password","role":"engineer"}`,
  )
  eve = log_in("eve")
  _ = eve.post_json<Made>(
    "/sites",
    `{"name":"Depot","loop_tolerance_mm":2,"reference_tolerance_mm":1}`,
  )
  if exec.stop(server, :term, 10s) is not :exited(0) { panic("the server didn't stop cleanly") }
}
