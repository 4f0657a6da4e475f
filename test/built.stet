// Helpers for the scripts that run the built server. The program's path is in PROGRAM, and its
// address is in URL.
import exec
import json { Json }
import settings
import web

data Login is Json { name: Text, password: Text }
data Session is Json { token: Text }
data Added is Json { id: Text }
pub data TravelTime { from: Text, to: Text, minutes: Int }
data TravelTimes is Json { times: List<TravelTime> }
data Job is Json { address: Text, area: Text, installation_ends: Text, permit_expires: Text }
pub data Offer is Json { date: Text, earliest: Text, latest: Text }
data Booking is Json { offer: Text }

// Starts the server, and waits until it says that it's ready.
pub fn start() -> exec.Child {
  program = settings.program("PROGRAM") else panic("PROGRAM isn't set")
  options = exec.Start {
    output: :pipe,
    error: :inherit,
    settings: [
      exec.EnvVar { name: "TIME_ZONE", value: "America/New_York" },
      exec.EnvVar { name: "CLERK_NAME", value: "clerk" },
      exec.EnvVar { name: "CLERK_PASSWORD", value: "clerk password" },
    ],
    overrides: exec.any_environment(),
  }

  :started(server) = exec.start(program, options) else panic("the server didn't start")
  if Exec.stream(server, :output)?.next() is none { panic("the server didn't start") }
  server
}

fn credentials(name: Str) -> Login { Login { name, password: "{name} password" } }

pub fn log_in(name: Str) -> web.Client {
  url = settings.url("URL") else panic("URL isn't set")
  var client = web.Client { site: web.site(url) }
  token = client.post_json<Session>("/login", json.encode(credentials(name))).token
  client.auth = web.bearer_from_secret(copy token, url)
  client
}

// Returns the new technician's id.
pub fn hire(clerk: web.Client, name: Str) -> Text {
  clerk.post_json<Added>("/technicians", json.encode(credentials(name))).id
}

pub fn set_travel(clerk: web.Client, times: [TravelTime]) {
  _ = clerk.post_json<json.RawJson>("/travel-times", json.encode(TravelTimes { times }))
}

// Adds a job in this area, and books it for June 2999. Returns the reply's status.
pub fn book(clerk: web.Client, area: Str, window: Offer) -> Int {
  job = Job {
    address: "1 Main Street",
    area,
    installation_ends: "2999-05-31",
    permit_expires: window.date,
  }

  id = clerk.post_json<Added>("/jobs", json.encode(job)).id
  offer = clerk.post_json<Added>("/jobs/{id}/offers", json.encode(window)).id
  request = web.Request { method: "PUT", body: :json(json.encode(Booking { offer })) }
  :response(response) = clerk.send("/jobs/{id}/booking", request) else panic("no reply came")
  response.status
}
