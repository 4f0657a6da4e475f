// Tries the built server with real sockets and files. The program's path is in PROGRAM, and its
// address is in URL.
import exec
import json { Json }
import settings
import web

data Login is Json { name: Text, password: Text }
data Session is Json { token: Text }
data Added is Json { id: Text }

// Starts the server, and waits until it says that it's ready.
fn start() -> exec.Child {
  program = settings.program("PROGRAM") else panic("PROGRAM isn't set")
  options = exec.Start {
    output: :pipe,
    error: :inherit,
    settings: [
      exec.EnvVar { name: "TIME_ZONE", value: "America/New_York" },
      exec.EnvVar { name: "CLERK_NAME", value: "clerk" },
      exec.EnvVar { name: "CLERK_PASSWORD", value: "clerk password" },
    ],
    overrides: exec.any_environment(),
  }

  :started(server) = exec.start(program, options) else panic("the server didn't start")
  if Exec.stream(server, :output)?.next() is none { panic("the server didn't start") }
  server
}

fn credentials(name: Str) -> Login { Login { name, password: "{name} password" } }

fn log_in(name: Str) -> web.Client {
  url = settings.url("URL") else panic("URL isn't set")
  var client = web.Client { site: web.site(url) }
  token = client.post_json<Session>("/login", json.encode(credentials(name))).token
  client.auth = web.bearer_from_secret(copy token, url)
  client
}

fn main() {
  var server = start()
  _ = log_in("clerk").post_json<Added>("/technicians", json.encode(credentials("ann")))

  // The account is really on the disk.
  _ = exec.stop(server, :kill, 0s)
  server = start()
  _ = log_in("ann")

  if exec.stop(server, :term, 10s) is not :exited(0) { panic("the server didn't stop cleanly") }
}
