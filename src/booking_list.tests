import settings
import zone
import ./job { Details, Job }
import ./planning/plan { Chain, Stop }
import ./planning/samples

with settings.Given = settings.give(zone.Zone.new_utc())

pub fn march(day: Int) -> Date { Date { year: 2027, month: 3, day: 1 }.with_day(day) }

fn waiting_job() -> Job {
  Job(Details {
    address: "Ash",
    area: "town",
    installation_ends: march(1),
    permit_expires: march(31),
  })
}

// A state that has room for this many more bookings in all, and on March 3.
pub fn nearly_full(in_all: Int, on_the_third: Int) -> State {
  var state = State {}, booked = waiting_job()
  booked.book(march(3))
  for number in in_all..5_000 { state.jobs.put("{number}", booked) }
  chains = List.filled_by(200 - on_the_third, number => {
    Chain {
      technician: none,
      stops: [Stop { visit: samples.visit("{number}", 0, 2300), drive: 0 }],
    }
  })

  state.plans.put(march(3), Plan { chains })
  state
}

// Adds a job that's offered the morning of each of these days in March.
pub fn add_waiting(edit state: State, id: Str, days: [Int]) -> List<Entry> {
  var job = waiting_job()
  job.offers =
    days.map(day => Offer { id: "{day}", date: march(day), window: samples.window(800, 1200) })
  state.jobs.put(id, job)
  job.offers.map(offer => Entry { job: id, offer })
}

test "a list has to keep the quotas as a whole, which comes ahead of any day's lack of staff" {
  (in_all, on_the_third, fits) = each((2, 2, false), (3, 1, false), (3, 2, true))
  var state = nearly_full(in_all, on_the_third), entries = List<Entry>()
  for (id, day) in [("a", 2), ("b", 3), ("c", 3)] { entries += add_waiting(edit state, id, [day]) }
  if fits {
    for name in ["ann", "bo"] { state.technicians.put(name, name) }
    expect book(edit state, entries, Moment.epoch()).size == 2
    expect state.count_jobs(:booked) == 5_000 and state.plan(march(3)).booked().size == 200
  } else {
    expect book(edit state, entries, Moment.epoch()) fails ListRefusal {
      reason: :too_many_bookings,
      job: none,
    }
  }
}
