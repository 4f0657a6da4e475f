// Moves a day's inspections in some areas to another day, whole or not at all.
import time { Date }
import ./booking { Booking, Refused, StaffChange }
import ./calendar
import ./job { Job, Offer }
import ./planning/visits { Visit, Window }
import ./refusal { Refusal }
import ./state { State }

// `moved` has the window that opens first coming first, and `days` the sooner day.
pub data Move { moved: List<Visit> = [], days: List<StaffChange> = [] }

// Fails with Refused, having changed nothing. `new_id` names each offer that's added.
pub fn move(
  edit state: State,
  from: Date,
  areas: Set<Text>,
  to: Date,
  now: Moment,
  new_id: fn() -> Text,
) -> Move {
  require from != to

  moved = state.plan(from)
    .booked()
    .filter(visit => areas.has(visit.area))
    .sorted_by(visit => (visit.window.earliest, visit.job[..]))
  bookings = moved.map(visit => {
    job = state.job(visit.job)
    if why_not_offerable(job, to, visit.window, now) is some(reason) {
      fail Refused { reason, job: visit.job }
    }

    Booking(visit.job, job, to, visit.window, now)
  })

  days = booking.book(edit state, bookings, now)
  for Visit { job: id, window, .. } in moved {
    var job = state.job(id)
    if job.has_offer(to, window) { continue }
    job.offers.push(Offer { id: new_id(), date: to, window })
    state.jobs.put(id, job)
  }

  Move { moved, days }
}

// A move gives these two ahead of `Booking.new`'s refusals, in the order that README.md promises.
// So an opened window comes before the job's dates here, and after them in any other booking.
fn why_not_offerable(job: Job, to: Date, window: Window, now: Moment) -> Refusal? {
  if window.has_opened(calendar.minutes_into(to, now)) { return :window_has_opened }
  if not job.has_offer(to, window) and not job.has_room_for_offer() { return :too_many_offers }
  none
}
