// Books the fullest day that the built server allows, reads its plan back after a kill, leaves it
// short, and then moves it all to the next day.
import exec
import json { Json }
import web
import ./built { Offer, TravelTime, log_in, start }

data Chain { stops: List<json.RawJson> }
data Plan is Json { technicians_used: Int, uncovered_jobs: List<Text>, chains: List<Chain> }

const fullest_day = 200
const date = "2999-06-03"
const next_date = "2999-06-04"
const technician_count = 10

// Every house is its own area, which takes the most travel times.
fn enter_travel_times(clerk: web.Client) {
  for from in 0..fullest_day {
    times = List.filled_by(from + 1, to => TravelTime { from: "{from}", to: "{to}", minutes: 15 })
    built.set_travel(clerk, times)
  }
}

// Ten windows open each hour, and one visit takes exactly that hour. Returns the reply's status.
fn book(clerk: web.Client, house: Int) -> Int {
  hour = (house / technician_count).zero_pad(2)
  built.book(clerk, "{house}", Offer { date, earliest: "{hour}:00", latest: "{hour}:15" })
}

fn main() {
  var server = start()
  clerk = log_in("clerk")
  var technicians = List<Text>()
  for number in 0..2 * technician_count {
    technicians.push(built.hire(clerk, "technician{number}"))
  }

  enter_travel_times(clerk)
  for house in 0..fullest_day {
    if book(clerk, house) != 200 { panic("a booking was refused") }
  }

  if book(clerk, fullest_day) != 409 { panic("a day took too many bookings") }

  // The plan is really on the disk.
  _ = exec.stop(server, :kill, 0s)
  server = start()
  plan = clerk.get_json<Plan>("/plans/{date}")
  if plan.technicians_used != technician_count { panic("the plan isn't the smallest") }
  if plan.chains.sum(chain => chain.stops.size) != fullest_day { panic("a visit is lost") }

  // With half the technicians that it needs, the day covers half of its visits.
  for id in technicians[technician_count / 2..] {
    _ = clerk.request("/technicians/{id}/days-off/{date}", web.Request { method: "PUT" })
  }

  uncovered = clerk.get_json<Plan>("/plans/{date}").uncovered_jobs
  if uncovered.size != fullest_day / 2 { panic("a short day doesn't cover all that it can") }

  areas = List.filled_by(fullest_day, house => "{house}")
  if built.move_town(clerk, date, areas, next_date) != fullest_day { panic("a visit didn't move") }
  if clerk.get_json<Plan>("/plans/{next_date}").technicians_used != technician_count {
    panic("the new day's plan isn't the smallest")
  }

  if exec.stop(server, :term, 10s) is not :exited(0) { panic("the server didn't stop cleanly") }
}
