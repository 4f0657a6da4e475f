// Has the built server make the largest proposal that has to be the best, on days that are short of
// technicians, and then the largest of all.
import exec
import web
import ./built { Offer, TravelTime }

const technician_count = 3

fn window(day: Int, hour: Int) -> Offer {
  time = "{hour.zero_pad(2)}:00"
  Offer { date: "2999-06-{(day + 1).zero_pad(2)}", earliest: time, latest: time }
}

// These share 100 offers. Each has one on every day from the first, until those run out.
fn add_jobs(clerk: web.Client, count: Int, first_hour: Int) -> List<Text> {
  List.filled_by(count, job => {
    windows = List.filled_by((100 - job).ceil_div(count), day => window(day, first_hour + job % 6))
    built.add_job(clerk, "town", windows).0
  })
}

fn main() {
  var server = built.start()
  clerk = built.log_in("clerk")
  technicians = List.filled_by(technician_count, number => built.hire(clerk, "technician{number}"))
  built.set_travel(clerk, [TravelTime { from: "town", to: "town", minutes: 15 }])
  for day in 0..9 {
    for house in 0..20 {
      status = built.book(clerk, "town", window(day, house / technician_count))
      if status != 200 { panic("a booking was refused") }
    }

    day_off: Url = "/technicians/{technicians[0]}/days-off/{window(day, 0).date}"
    _ = clerk.request(day_off, web.Request { method: "PUT" })
  }

  best = built.propose_and_book(clerk, add_jobs(clerk, 12, 8))
  if not best.is_best
      or best.bookings.size != 12
      or best.days.map(day => day.date) != ["2999-06-01"] {
    panic("the best proposal has every job on the first day")
  }

  largest = built.propose_and_book(clerk, add_jobs(clerk, 30, 14))
  if largest.bookings.size != 30 { panic("a job was left out") }

  if exec.stop(server, :term, 10s) is not :exited(0) { panic("the server didn't stop cleanly") }
}
