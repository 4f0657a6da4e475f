// Stored data for the tests that need no server.
import time { Date }
import ./booking_list { Entry }
import ./job { Details, Job, Offer }
import ./planning/plan { Chain, Plan, Stop }
import ./planning/samples
import ./planning/visits { Travel }
import ./state { State }

pub fn march(day: Int) -> Date { Date { year: 2027, month: 3, day: 1 }.with_day(day) }

// It can be inspected from March 2, up to that day in March.
pub fn waiting_job(area: Str = "town", expires_on: Int = 31) -> Job {
  permit_expires = march(expires_on)
  Job(Details { address: "Ash", area, installation_ends: march(1), permit_expires })
}

// A state that has just these travel times.
pub fn with_travel(travel: Travel) -> State {
  var state = State {}
  for from, times in travel.minutes {
    for to, minutes in times { state.travel.put((from, to), minutes) }
  }

  state
}

// A state that has room for this many more bookings in all, and on March 3.
pub fn nearly_full(in_all: Int, on_the_third: Int) -> State {
  var state = State {}, booked = waiting_job()
  booked.book(march(3))
  for number in in_all..5_000 { state.jobs.put("{number}", booked) }
  chains = List.filled_by(200 - on_the_third, number => {
    Chain {
      technician: none,
      stops: [Stop { visit: samples.visit("{number}", 0, 2300), drive: 0 }],
    }
  })

  state.plans.put(march(3), Plan { chains })
  state
}

// Adds a job that's offered the morning of each of these days in March.
pub fn add_waiting(edit state: State, id: Str, days: [Int]) -> List<Entry> {
  var job = waiting_job()
  job.offers =
    days.map(day => Offer { id: "{day}", date: march(day), window: samples.window(800, 1200) })
  state.jobs.put(id, job)
  job.offers.map(offer => Entry { job: id, offer })
}
