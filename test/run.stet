// A check of the built server, for what a simulation can't show: real sockets, files and speed. It
// runs in an empty folder, with the program's path in PROGRAM and its address in URL.
import exec
import json { Json }
import settings
import web

data Session is Json { token: Text }

const password = "a long password"

// Starts the server, and waits until it says that it's ready.
fn start() -> exec.Child {
  program = settings.program("PROGRAM") else panic("PROGRAM isn't set")
  manager = [
    exec.EnvVar { name: "MANAGER_NAME", value: "boss" },
    exec.EnvVar { name: "MANAGER_PASSWORD", value: password },
  ]
  options = exec.Start {
    settings: manager,
    output: :pipe,
    error: :inherit,
    overrides: exec.any_environment(),
  }

  :started(server) = exec.start(program, options) else panic("the server didn't start")
  if Exec.stream(server, :output)?.next() is none { panic("the server didn't start") }
  server
}

fn log_in(name: Str) -> web.Client {
  url = settings.url("URL") else panic("URL isn't set")
  var client = web.Client { site: web.site(url) }
  login = json.object().put("name", name).put("password", password).finish()
  client.auth = web.bearer_from_secret(client.post_json<Session>("/login", login).token, url)
  client
}

fn hire(boss: web.Client, name: Str, role: Str) -> web.Client {
  person = json.object().put("name", name).put("password", password).put("role", role)
  _ = boss.post_json<json.Tree>("/people", person.finish())
  log_in(name)
}

fn main() {
  var server = start()
  _ = hire(log_in("boss"), "mia", "metallurgist")

  // The account is really on the disk.
  _ = exec.stop(server, :kill, 0s)
  server = start()
  _ = log_in("mia")

  if exec.stop(server, :term, 10s) is not :exited(0) { panic("the server didn't stop cleanly") }
}
