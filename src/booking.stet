// How jobs are booked, whether singly, in a list or by a town's move. A rule for every booking goes
// in `Booking.new` if it's about one job, and otherwise in `days_with` or `day_without`.
import json { Json }
import time { Date }
import ./calendar
import ./job { Job, Offer }
import ./planning/plan { Change, Plan }
import ./planning/visits { Visit, Window }
import ./refusal { Refusal }
import ./schedule
import ./state { State }

// These bound the largest change, which revises every day to come.
const max_bookings_per_day = 200
const max_bookings = 5_000

// How many more bookings the quotas allow.
pub fn room_in_all(state: State) -> Int { max_bookings - state.count_jobs(:booked) }
pub fn room_in(plan: Plan) -> Int { max_bookings_per_day - plan.booked().size }

// It names a job if that one couldn't be booked along with any others.
pub data Refused { reason: Refusal, job: Text? = none }

// A visit that its job may have, in place of any that it has booked for `old_date`.
pub type Booking { pub readonly date: Date, pub readonly visit: Visit, old_date: Date? }

// Fails with Refused if the job's status or dates rule this out, or else if the window has opened.
pub fn Booking.new(id: Str, job: Job, date: Date, window: Window, now: Moment) -> Booking {
  if job.why_not_bookable(date) is some(reason) { fail Refused { reason, job: id } }
  if window.has_opened(calendar.minutes_into(date, now)) {
    fail Refused { reason: :window_has_opened, job: id }
  }

  visit = Visit { job: id, area: job.details.area, window }
  Booking { date, visit, old_date: job.booked_date() }
}

// The day that the job would leave, if it's booked for another.
pub fn Booking.date_left(self) -> Date? {
  if @old_date == @date { none } else { @old_date }
}

pub data StaffChange is Json { date: Date, technicians_before: Int, technicians_after: Int }

// The plan that a day would have, once some bookings had joined it or left it.
pub data DayChange { date: Date, technicians_before: Int, plan: Plan }

fn DayChange.new(date: Date, before: Plan, take after: Plan) -> DayChange {
  DayChange { date, technicians_before: before.technicians_used(), plan: after }
}

pub fn DayChange.staff(self) -> StaffChange {
  StaffChange {
    date: @date,
    technicians_before: @technicians_before,
    technicians_after: @plan.technicians_used(),
  }
}

pub fn DayChange.needs_extra_staff(self) -> Bool { @plan.technicians_used() > @technicians_before }

// Books the job in this window, in place of any booking that it has, or fails with Refused.
pub fn book_one(edit state: State, id: Str, offer: Offer, now: Moment) {
  _ = book(edit state, [Booking(id, state.job(id), offer.date, offer.window, now)], now)
}

// Returns the days that change, soonest first. Fails with Refused, having changed nothing.
pub fn book(edit state: State, bookings: [Booking], now: Moment) -> List<StaffChange> {
  days = try_out(state, bookings, now)
  staff = days.map(day => day.staff())
  for day in take days { schedule.save(edit state, day.date, day.plan) }
  for Booking { date, visit, .. } in bookings {
    var job = state.job(visit.job)
    job.book(date)
    state.jobs.put(visit.job, job)
  }

  staff
}

// Returns the days that `book` would save, or fails as it would.
pub fn try_out(state: State, bookings: [Booking], now: Moment) -> List<DayChange> {
  // Each day is planned once, so it can't both gain a booking and lose one.
  require bookings.all(one => bookings.all(other => other.date_left() != one.date))

  var days = days_with(state, bookings, now), leaving = Map<Date, List<Text>>()
  for one in bookings {
    if one.date_left() is some(date) { leaving.get_or_insert(date, []).push(one.visit.job) }
  }

  for date, jobs in leaving {
    days.push(day_without(state, date, jobs, now) else fail Refused { reason: :no_technician_free })
  }

  days.sort_by(day => day.date)
  days
}

// Returns the days that gain these bookings, or fails with Refused. The quotas come ahead of any
// day's lack of staff.
pub fn days_with(state: State, bookings: [Booking], now: Moment) -> List<DayChange> {
  refuse_past_quota(bookings.count(one => one.old_date is none), () => room_in_all(state))
  by_date = bookings.group_by(one => one.date)
  for date, new in by_date {
    refuse_past_quota(new.count(one => one.old_date != date), () => room_in(state.plan(date)))
  }

  by_date.map((date, new) => {
    day_with(state, date, state.plan(date), new.map(one => one.visit), now)
      else fail Refused { reason: :no_technician_free }
  })
}

// A job that's counted already needs no room, so `room` is only asked if some are `added`.
fn refuse_past_quota(added: Int, room: fn() -> Int) {
  if added > 0 and added > room() { fail Refused { reason: :too_many_bookings } }
}

// Returns none if the day has too few technicians for these visits. It takes them all at once,
// since one may be the only way between two others.
pub fn day_with(state: State, date: Date, plan: Plan, new: [Visit], now: Moment) -> DayChange? {
  conditions = schedule.conditions_on(state, date, plan.visits() + new, now)
  DayChange(date, plan, try plan.with_bookings(new, conditions))
}

// Returns none if the day's other visits couldn't stay covered once these jobs had left it. Taking
// a visit out splits its chain, unless those on either side can be linked.
pub fn day_without(state: State, date: Date, jobs: [Text], now: Moment) -> DayChange? {
  plan = state.plan(date)
  conditions = schedule.conditions_on(state, date, plan.visits(), now)
  if not plan.can_do_without(jobs, conditions) { return none }
  DayChange(date, plan, plan.revised(jobs.map(job => Change.end(job, :canceled)), conditions))
}
