import settings
import zone
import ./job { Details }
import ./planning/samples

with settings.Given = settings.give(zone.Zone.new_utc())

test "at most 5,000 jobs are booked at once, and those can still move" {
  day = Date { year: 2027, month: 3, day: 2 }
  waiting = Job(Details {
    address: "Ash",
    area: "town",
    installation_ends: day.with_day(1),
    permit_expires: day,
  })

  offer = Offer { id: "offer", date: day, window: samples.window(800, 1200) }
  var state = State {}, booked = copy waiting
  booked.book(day)
  state.technicians.put("ann", "ann")
  for number in 1..5_000 { state.jobs.put("{number}", booked) }
  state.jobs.put("last", waiting)

  for _ in 0..2 { book(edit state, "last", offer, Moment.epoch()) }
  expect try_booking(state, "extra", waiting, offer, Moment.epoch()) fails Refusal.too_many_bookings
}
