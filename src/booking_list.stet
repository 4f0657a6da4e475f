// Books a list of waiting jobs, whole or not at all.
import error
import ./booking { Booking, DayChange, Refused, StaffChange }
import ./job { Offer }
import ./state { State }

const max_jobs = 30

// Fails with 400 unless a list may have these jobs.
pub fn check_jobs(ids: [Text]) {
  error.check(1 <= ids.size <= max_jobs, "The list has to have 1 to {max_jobs} jobs.")
  error.check(Set.of(ids).size == ids.size, "The list has a job twice.")
}

pub data Entry { job: Text, offer: Offer }

// Returns the days that gain a booking, soonest first, or fails with Refused.
pub fn book(edit state: State, entries: [Entry], now: Moment) -> List<StaffChange> {
  booking.book(edit state, bookings_for(state, entries, now), now)
}

// Returns the days that `book` would save, or fails as it would.
pub fn try_out(state: State, entries: [Entry], now: Moment) -> List<DayChange> {
  booking.try_out(state, bookings_for(state, entries, now), now)
}

fn bookings_for(state: State, entries: [Entry], now: Moment) -> List<Booking> {
  entries.map(entry => {
    job = state.job(entry.job)
    if job.status is :booked { fail Refused { reason: :already_booked, job: entry.job } }
    Booking(entry.job, job, entry.offer.date, entry.offer.window, now)
  })
}
