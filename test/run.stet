// Books the fullest day that the built server allows, reads its plan back after a kill, and then
// leaves it short. The program's path is in PROGRAM, and its address is in URL.
import exec
import json { Json }
import settings
import web

data Login is Json { name: Text, password: Text }
data Session is Json { token: Text }
data Added is Json { id: Text }
data TravelTime { from: Text, to: Text, minutes: Int }
data TravelTimes is Json { times: List<TravelTime> }
data Job is Json { address: Text, area: Text, installation_ends: Text, permit_expires: Text }
data Offer is Json { date: Text, earliest: Text, latest: Text }
data Booking is Json { offer: Text }
data Chain { stops: List<json.RawJson> }
data Plan is Json { technicians_used: Int, uncovered_jobs: List<Text>, chains: List<Chain> }

// Starts the server, and waits until it says that it's ready.
fn start() -> exec.Child {
  program = settings.program("PROGRAM") else panic("PROGRAM isn't set")
  options = exec.Start {
    output: :pipe,
    error: :inherit,
    settings: [
      exec.EnvVar { name: "TIME_ZONE", value: "America/New_York" },
      exec.EnvVar { name: "CLERK_NAME", value: "clerk" },
      exec.EnvVar { name: "CLERK_PASSWORD", value: "clerk password" },
    ],
    overrides: exec.any_environment(),
  }

  :started(server) = exec.start(program, options) else panic("the server didn't start")
  if Exec.stream(server, :output)?.next() is none { panic("the server didn't start") }
  server
}

fn credentials(name: Str) -> Login { Login { name, password: "{name} password" } }

fn log_in(name: Str) -> web.Client {
  url = settings.url("URL") else panic("URL isn't set")
  var client = web.Client { site: web.site(url) }
  token = client.post_json<Session>("/login", json.encode(credentials(name))).token
  client.auth = web.bearer_from_secret(copy token, url)
  client
}

const fullest_day = 200
const date = "2999-06-03"
const technician_count = 10

// Every house is its own area, which takes the most travel times.
fn enter_travel_times(clerk: web.Client) {
  for from in 0..fullest_day {
    times = List.filled_by(from + 1, to => TravelTime { from: "{from}", to: "{to}", minutes: 15 })
    _ = clerk.post_json<json.RawJson>("/travel-times", json.encode(TravelTimes { times }))
  }
}

// Ten windows open each hour, and one visit takes exactly that hour. Returns the reply's status.
fn book(clerk: web.Client, house: Int) -> Int {
  job = Job {
    address: "{house} Main Street",
    area: "{house}",
    installation_ends: "2999-06-02",
    permit_expires: date,
  }

  id = clerk.post_json<Added>("/jobs", json.encode(job)).id
  hour = (house / technician_count).zero_pad(2)
  window = Offer { date, earliest: "{hour}:00", latest: "{hour}:15" }
  offer = clerk.post_json<Added>("/jobs/{id}/offers", json.encode(window)).id
  request = web.Request { method: "PUT", body: :json(json.encode(Booking { offer })) }
  :response(response) = clerk.send("/jobs/{id}/booking", request) else panic("no reply came")
  response.status
}

fn main() {
  var server = start()
  clerk = log_in("clerk")
  var technicians = List<Text>()
  for number in 0..2 * technician_count {
    login = json.encode(credentials("technician{number}"))
    technicians.push(clerk.post_json<Added>("/technicians", login).id)
  }

  enter_travel_times(clerk)
  for house in 0..fullest_day {
    if book(clerk, house) != 200 { panic("a booking was refused") }
  }

  if book(clerk, fullest_day) != 409 { panic("a day took too many bookings") }

  // The plan is really on the disk.
  _ = exec.stop(server, :kill, 0s)
  server = start()
  plan = clerk.get_json<Plan>("/plans/{date}")
  if plan.technicians_used != technician_count { panic("the plan isn't the smallest") }
  if plan.chains.sum(chain => chain.stops.size) != fullest_day { panic("a visit is lost") }

  // With half the technicians that it needs, the day covers half of its visits.
  for id in technicians[technician_count / 2..] {
    _ = clerk.request("/technicians/{id}/days-off/{date}", web.Request { method: "PUT" })
  }

  uncovered = clerk.get_json<Plan>("/plans/{date}").uncovered_jobs
  if uncovered.size != fullest_day / 2 { panic("a short day doesn't cover all that it can") }

  if exec.stop(server, :term, 10s) is not :exited(0) { panic("the server didn't stop cleanly") }
}
