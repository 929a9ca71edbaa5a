// Runs the built server, on real sockets and files.
import exec
import json { Json }
import settings
import web

data Login is Json { name: Text, password: Text }
data Session is Json { token: Text }
data Made is Json { id: Text }

// Starts the server, and waits until it says that it's ready.
fn start() -> exec.Child {
  program = settings.program("PROGRAM") else panic("PROGRAM isn't set")
  options = exec.Start {
    output: :pipe,
    error: :inherit,
    overrides: exec.any_environment(),
    env: [
      exec.Variable { name: "TEACHER_NAME", value: "teacher" },
      exec.Variable { name: "TEACHER_PASSWORD", value: "teacher password" },
    ],
  }

  :started(server) = exec.start(program, options) else panic("the server didn't start")
  if Exec.stream(server, :output)?.next() is none { panic("the server didn't start") }
  server
}

fn log_in(name: Str) -> web.Client {
  url = settings.url("URL") else panic("URL isn't set")
  var api = web.Client { site: web.site(url) }
  login = Login { name, password: "{name} password" }
  api.auth = web.bearer_from_secret(api.post_json<Session>("/login", json.encode(login)).token, url)
  api
}

fn main() {
  server = start()
  _ = log_in("teacher").post_json<Made>("/topics", `{"name":"Fractions"}`)
  if exec.stop(server, :term, 10s) is not :exited(0) { panic("the server didn't stop cleanly") }
}
