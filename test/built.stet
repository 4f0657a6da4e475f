// Helpers for the scripts that run the built server. The program's path is in PROGRAM, and its
// address is in URL.
import exec
import json { Json }
import settings
import web

data Login is Json { name: Text, password: Text }
data Session is Json { token: Text }
data Added is Json { id: Text }
pub data TravelTime { from: Text, to: Text, minutes: Int }
data TravelTimes is Json { times: List<TravelTime> }
data Job is Json { address: Text, area: Text, installation_ends: Text, permit_expires: Text }
pub data Offer is Json { date: Text, earliest: Text, latest: Text }
data Booking is Json { offer: Text }

// Starts the server, and waits until it says that it's ready.
pub fn start() -> exec.Child {
  program = settings.program("PROGRAM") else panic("PROGRAM isn't set")
  options = exec.Start {
    output: :pipe,
    error: :inherit,
    settings: [
      exec.EnvVar { name: "TIME_ZONE", value: "America/New_York" },
      exec.EnvVar { name: "CLERK_NAME", value: "clerk" },
      exec.EnvVar { name: "CLERK_PASSWORD", value: "clerk password" },
    ],
    overrides: exec.any_environment(),
  }

  :started(server) = exec.start(program, options) else panic("the server didn't start")
  if Exec.stream(server, :output)?.next() is none { panic("the server didn't start") }
  server
}

fn credentials(name: Str) -> Login { Login { name, password: "{name} password" } }

pub fn log_in(name: Str) -> web.Client {
  url = settings.url("URL") else panic("URL isn't set")
  var client = web.Client { site: web.site(url) }
  token = client.post_json<Session>("/login", json.encode(credentials(name))).token
  client.auth = web.bearer_from_secret(copy token, url)
  client
}

// Returns the new technician's id.
pub fn hire(clerk: web.Client, name: Str) -> Text {
  clerk.post_json<Added>("/technicians", json.encode(credentials(name))).id
}

pub fn set_travel(clerk: web.Client, times: [TravelTime]) {
  _ = clerk.post_json<json.RawJson>("/travel-times", json.encode(TravelTimes { times }))
}

// Adds a job in this area, which is offered these windows in June 2999. Returns its id, and theirs.
pub fn add_job(
  clerk: web.Client,
  area: Str,
  windows: [Offer],
  is_urgent: Bool = true,
) -> (Text, List<Text>) {
  job = Job {
    address: "1 Main Street",
    area,
    installation_ends: "2999-05-31",
    permit_expires: if is_urgent { "2999-06-30" } else { "2999-07-31" },
  }

  id = clerk.post_json<Added>("/jobs", json.encode(job)).id
  (id, windows.map(window => clerk.post_json<Added>("/jobs/{id}/offers", json.encode(window)).id))
}

// Adds a job, and books it. Returns the reply's status.
pub fn book(clerk: web.Client, area: Str, window: Offer) -> Int {
  (id, offers) = add_job(clerk, area, [window])
  request = web.Request { method: "PUT", body: :json(json.encode(Booking { offer: offers[0] })) }
  :response(response) = clerk.send("/jobs/{id}/booking", request) else panic("no reply came")
  response.status
}

data Wanted is Json { jobs: List<Text>, through: Text }
pub data Pick { job: Text, offer: Text }
pub data Day { date: Text, technicians_before: Int, technicians_after: Int }
pub data Proposal is Json { bookings: List<Pick>, days: List<Day>, is_best: Bool }
data Picks is Json { bookings: List<Pick> }
data Booked is Json { days: List<Day> }

pub fn propose_and_book(clerk: web.Client, jobs: [Text]) -> Proposal {
  wanted = Wanted { jobs, through: "2999-06-30" }
  proposal = clerk.post_json<Proposal>("/proposals", json.encode(wanted))
  booked = clerk.post_json<Booked>("/bookings", json.encode(Picks { bookings: proposal.bookings }))
  if booked.days != proposal.days { panic("a proposal didn't use the staff that it said") }
  proposal
}

data NewMove is Json { areas: List<Text>, to: Text }
data Moved is Json { moved: List<json.RawJson> }

// Returns how many inspections moved.
pub fn move_town(clerk: web.Client, from: Str, areas: [Text], to: Str) -> Int {
  clerk.post_json<Moved>("/plans/{from}/move", json.encode(NewMove { areas, to })).moved.size
}
