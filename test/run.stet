// Checks the built server for what a simulation can't show: real sockets, files and speed.
// It's given the program's path in PROGRAM, a free port in PORT, and that port's address in URL.
import exec
import json { Json }
import settings
import unix
import web

data Login is Json { name: Text, password: Text }
data Session is Json { token: Text }

const password = "a long password"

// Starts the server, and waits until it says that it's ready.
fn start() -> exec.Child {
  program = settings.program("PROGRAM") else panic("PROGRAM isn't set")
  options = exec.Start {
    output: :pipe,
    error: :inherit,
    settings: [
      exec.EnvVar { name: "TEACHER_NAME", value: "teacher" },
      exec.EnvVar { name: "TEACHER_PASSWORD", value: "a long password" },
    ],
    overrides: exec.any_environment(),
  }

  :started(server) = exec.start(program, options) else panic("the server didn't start")
  if Exec.stream(server, :output)?.next() is none { panic("the server didn't start") }
  server
}

// `path` is /join or /login.
fn sign_in(path: Url, name: Str) -> web.Client {
  url = settings.url("URL") else panic("URL isn't set")
  var api = web.Client { site: web.site(url) }
  token = api.post_json<Session>(path, json.encode(Login { name, password })).token
  api.auth = web.bearer_from_secret(copy token, url)
  api
}

fn main() {
  var server = start()
  teacher = sign_in("/login", "teacher")

  // The teacher's session is really on the disk.
  _ = exec.stop(server, :kill, 0s)
  server = start()
  _ = teacher.post_json<json.RawJson>(
    "/terms",
    `{"name": "Spring", "scale": {"step": 0.1, "minimum": 0.5}, "supply": {"seats": 4, "jars": {"cobalt": 40}, "plentiful": []}}`,
  )

  // On Windows, :term is a kill.
  stopped = exec.stop(server, :term, 10s)
  if stopped is not :exited(0) and Process.system() is not :windows {
    panic("the server didn't stop cleanly")
  }
}
