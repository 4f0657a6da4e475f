// Helpers for the tests that run the real server on a simulated network, disk and clock.
import json { Json }
import server/scenarios { Reply, TestClient, anonymous, as_user, wait }
import ./main as program
import ./planning/samples

// Scenes start on this Monday, just after 04:00 in New York.
pub const monday = "2027-03-01"
pub const tuesday = "2027-03-02"
pub const wednesday = "2027-03-03"

pub fn with_server(scene: fn()) {
  scenarios.run(
    program.main,
    settings: ["TIME_ZONE=America/New_York", "CLERK_NAME=clerk", "CLERK_PASSWORD=clerk password"],
    scene,
  )
}

// Reads 659 as 6:59. A scene starts at 4:00, and calls this once.
pub fn wait_until(digits: Int) { wait(1m * (samples.clock(digits) - 4 * 60)) }

pub fn credentials(name: Str) -> Text {
  json.object().put("name", name).put("password", "{name} password").finish()
}

pub fn log_in(name: Str) -> TestClient {
  as_user(name).with_login(anonymous().post("/login", credentials(name)))
}

// Returns the new technician's path.
pub fn hire(clerk: TestClient, name: Str) -> Text {
  "/technicians/{clerk.post("/technicians", credentials(name)).text_at("id")}"
}

// Returns the path of a job that may be inspected on any day of March.
pub fn add_job(clerk: TestClient, address: Str, area: Str = "town") -> Text {
  details = json.object()
    .put("address", address)
    .put("area", area)
    .put("installation_ends", "2027-02-26")
    .put("permit_expires", "2027-03-31")
  "/jobs/{clerk.post("/jobs", details.finish()).text_at("id")}"
}

pub fn offer(clerk: TestClient, job: Str, date: Str, earliest: Str, latest: Str) -> Reply {
  window = json.object().put("date", date).put("earliest", earliest).put("latest", latest)
  clerk.post("{job}/offers", window.finish())
}

pub fn set_travel(clerk: TestClient, from: Str, to: Str, minutes: Int) {
  entry = json.object().put("from", from).put("to", to).put("minutes", minutes).finish()
  expect clerk.post("/travel-times", `{"times":[` + entry + "]}").status() == 200
}

// Hires these technicians, in a town whose houses are 20 minutes apart. Returns the clerk.
pub fn open_office(names: [Str]) -> TestClient {
  clerk = log_in("clerk")
  for name in names { _ = hire(clerk, name) }
  set_travel(clerk, "town", "town", 20)
  clerk
}

// Books the job at this path, by the id of one of its offers.
pub fn book_offer(clerk: TestClient, job: Str, id: Str) -> Reply {
  clerk.put("{job}/booking", json.object().put("offer", id).finish())
}

// Enters and books a window such as "08:00-12:00". Returns "booked", or the error's code.
pub fn try_to_book(clerk: TestClient, job: Str, date: Str, window: Str) -> Text {
  reply = book_pick(clerk, pick(clerk, job, date, window))
  reply.text_at(if reply.status() == 200 { "status" } else { "error" })
}

// Adds a job and books it. Returns its path.
pub fn book(clerk: TestClient, address: Str, date: Str, window: Str, area: Str = "town") -> Text {
  job = add_job(clerk, address, area)
  expect try_to_book(clerk, job, date, window) == "booked"
  job
}

// Opens an office with ann and then bo. Returns the clerk, and their paths.
pub fn open_for_two() -> (TestClient, Text, Text) {
  clerk = open_office([])
  (ann, bo) = (hire(clerk, "ann"), hire(clerk, "bo"))
  (clerk, ann, bo)
}

// Does the same, and books these windows for Ash, Birch and Cedar in turn.
pub fn book_for_two(date: Str, windows: [Str]) -> (TestClient, Text, Text) {
  (clerk, ann, bo) = open_for_two()
  for at, window in windows { _ = book(clerk, ["Ash", "Birch", "Cedar"][at], date, window) }
  (clerk, ann, bo)
}

// Books Ash, Birch and Cedar for Tuesday, in a chain that only works by way of Birch. Returns the
// path of Birch.
pub fn book_by_way_of_birch(clerk: TestClient) -> Text {
  for area in ["hill", "lake"] { set_travel(clerk, "town", area, 20) }
  _ = book(clerk, "Ash", tuesday, "08:00-09:00", "hill")
  birch = book(clerk, "Birch", tuesday, "10:00-11:00")
  _ = book(clerk, "Cedar", tuesday, "13:00-14:00", "lake")
  birch
}

// Returns "narrowed", or the error's code.
pub fn try_to_narrow(client: TestClient, job: Str, earliest: Str, latest: Str) -> Text {
  window = json.object().put("earliest", earliest).put("latest", latest)
  reply = client.put("{job}/window", window.finish())
  if reply.status() == 204 { "narrowed" } else { reply.text_at("error") }
}

// Describes a day's plan, as in "ann: Ash Birch, nobody: Cedar".
pub fn chains_on(clerk: TestClient, date: Str) -> Text {
  plan = json.parse(clerk.get("/plans/{date}").body)
  var chains = List<Text>()
  for chain in plan.at("chains").items() {
    var line = "{chain.at("technician").at("name").as_text() else "nobody"}:"
    for stop in chain.at("stops").items() { line.add(" {stop.at("address").text()}") }
    chains.push(line)
  }

  chains.join(", ")
}

// The ids of a job and of one of its offers.
pub data Pick { job: Text, offer: Text }
data Picks is Json { bookings: List<Pick> }

// Offers a window such as "08:00-12:00" to the job at this path.
pub fn pick(clerk: TestClient, job: Str, date: Str, window: Str) -> Pick {
  id = offer(clerk, job, date, window[..5], window[6..]).text_at("id")
  Pick { job: job.trim_prefix("/jobs/"), offer: id }
}

// Adds a job that has one offer.
pub fn new_pick(
  clerk: TestClient,
  address: Str,
  date: Str,
  window: Str,
  area: Str = "town",
) -> Pick {
  pick(clerk, add_job(clerk, address, area), date, window)
}

pub fn book_pick(clerk: TestClient, picked: Pick) -> Reply {
  book_offer(clerk, "/jobs/{picked.job}", picked.offer)
}

pub fn book_list(clerk: TestClient, bookings: [Pick]) -> Reply {
  clerk.post("/bookings", json.encode(Picks { bookings }))
}

// Each job may be given by its path or its id.
pub fn propose(clerk: TestClient, jobs: [Text], through: Str) -> Reply {
  ids = jobs.map(job => job.replace("/jobs/", ""))
  clerk.post("/proposals", json.object().put("jobs", ids).put("through", through).finish())
}

pub fn picks_in(proposal: Reply) -> List<Pick> { json.decode<Picks>(proposal.body).bookings }

pub fn book_proposal(clerk: TestClient, proposal: Reply) -> Reply {
  book_list(clerk, picks_in(proposal))
}

pub fn move_town(clerk: TestClient, from: Str, areas: [Text], to: Str) -> Reply {
  clerk.post("/plans/{from}/move", json.object().put("areas", areas).put("to", to).finish())
}

// Describes each item of a list in the reply, by the values of these fields.
pub fn listed(reply: Reply, list: Str, fields: [Str]) -> List<Text> {
  List.filled_by(reply.int_at("{list}.size"), at => {
    fields.map(field => reply.json_at("{list}.{at}.{field}").replace(`"`, "")).join(" ")
  })
}

// Describes the reply's `days`, as in "2027-03-02 0 1".
pub fn days_in(reply: Reply) -> List<Text> {
  listed(reply, "days", ["date", "technicians_before", "technicians_after"])
}
