// Fills the built server to its quotas, in the way that's slowest to plan, ending with the largest
// proposal. Then it moves a full day, makes each change that revises every day, and moves half of
// a short day. This takes a few minutes, so run it by hand after `stet build`:
//
//     PROGRAM=tmp/main PORT=8091 URL=http://127.0.0.1:8091 DATA=$(mktemp -d) stet run slow/quotas.stet
import exec
import web
import /test/built { Offer, TravelTime }

const days = 25
const visits_per_day = 200
const technician_count = 10

// Every house is its own area, with the longest name, and the names only differ at the end.
fn area(house: Int) -> Text { "🏠".repeat(77) + house.zero_pad(3) }

fn main() {
  var server = built.start()

  // The largest proposal can take 20 seconds, and a client usually waits only 10.
  clerk = web.Client { ..built.log_in("clerk"), timeout: 2m }
  var technicians = List<Text>()
  for number in 0..technician_count { technicians.push(built.hire(clerk, "technician{number}")) }

  for from in 0..visits_per_day {
    times =
      List.filled_by(from + 1, to => TravelTime { from: area(from), to: area(to), minutes: 15 })
    for part in times.chunks(90) { built.set_travel(clerk, part) }
  }

  for day in 1..=days {
    for house in 0..visits_per_day - 1 {
      hour = (house / technician_count).zero_pad(2)
      window = Offer {
        date: "2999-06-{day.zero_pad(2)}",
        earliest: "{hour}:00",
        latest: "{hour}:15",
      }

      if built.book(clerk, area(house), window) != 200 { panic("a booking was refused") }
    }
  }

  // Each day has room for one more, at 19:00. A job's earlier offers have to be tried first. One
  // job can wait, so the others get a search of their own too.
  jobs = List.filled_by(30, job => {
    date = "2999-06-{(1 + job % days).zero_pad(2)}"
    windows = List.filled_by(if job < 10 { 4 } else { 3 }, at => {
      Offer { date, earliest: "{19 - at}:00", latest: "{19 - at}:15" }
    })

    built.add_job(clerk, area(visits_per_day - 1), windows, is_urgent: job > 0).0
  })

  if built.propose_and_book(clerk, jobs).bookings.size != days { panic("a day wasn't filled") }

  areas = List.filled_by(visits_per_day, house => area(house))
  if built.move_town(clerk, "2999-06-01", areas, "2999-06-29") != visits_per_day {
    panic("a full day didn't move")
  }

  // Each of these fails unless it gets a 2xx, and leaves every day short.
  for id in technicians[..2] {
    _ = clerk.request("/technicians/{id}", web.Request { method: "DELETE" })
  }

  built.set_travel(clerk, [TravelTime { from: area(0), to: area(10), minutes: 16 }])
  _ = built.hire(clerk, "substitute")

  half = List.filled_by(visits_per_day / 2, at => area(2 * at))
  if built.move_town(clerk, "2999-06-02", half, "2999-06-30") != half.size {
    panic("half of a short day didn't move")
  }

  if exec.stop(server, :term, 10s) is not :exited(0) { panic("the server didn't stop cleanly") }
}
