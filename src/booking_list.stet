// Books a list of waiting jobs, whole or not at all.
import error
import json { Json }
import time { Date }
import ./job { Offer }
import ./planning/plan { Plan }
import ./planning/visits { Visit }
import ./refusal { Refusal }
import ./schedule
import ./state { State }

const max_jobs = 30

// Fails with 400 unless a list may have these jobs.
pub fn check_jobs(ids: [Text]) {
  error.check(1 <= ids.size <= max_jobs, "The list has to have 1 to {max_jobs} jobs.")
  error.check(Set.of(ids).size == ids.size, "The list has a job twice.")
}

pub data Entry { job: Text, offer: Offer }

// It names a job if that entry couldn't be booked in any list.
pub data ListRefusal { reason: Refusal, job: Text? = none }

pub data StaffChange is Json { date: Date, technicians_before: Int, technicians_after: Int }

// Returns the days that gain a booking, soonest first, or fails with a ListRefusal.
pub fn book(edit state: State, entries: [Entry], now: Moment) -> List<StaffChange> {
  plans = plans_with(state, entries, now)
  changes = staff_changes(state, plans)
  for (date, plan) in plans { state.plans.put(date, plan) }
  for entry in entries {
    var job = state.job(entry.job)
    job.book(entry.offer.date)
    state.jobs.put(entry.job, job)
  }

  changes
}

// Returns what `book` would, or fails as it would.
pub fn try_out(state: State, entries: [Entry], now: Moment) -> List<StaffChange> {
  staff_changes(state, plans_with(state, entries, now))
}

// A day takes its new visits all at once, since one may be the only way between two others.
pub fn plans_with(state: State, entries: [Entry], now: Moment) -> List<(Date, Plan)> {
  var added = Map<Date, List<Visit>>()
  for Entry { job: id, offer } in entries {
    job = state.job(id)
    if job.status is :booked { fail ListRefusal { reason: :already_booked, job: id } }
    if schedule.why_not_usable(job, offer, now) is some(reason) {
      fail ListRefusal { reason, job: id }
    }

    added.get_or_insert(offer.date, []).push(schedule.visit_for(id, job, offer))
  }

  if entries.size > schedule.room_in_all(state)
      or added.any((date, new) => new.size > schedule.room_in(state.plan(date))) {
    fail ListRefusal { reason: :too_many_bookings }
  }

  added.keys().sorted().map(date => {
    plan = schedule.plan_with(state, date, state.plan(date), added[date], now)
      else fail ListRefusal { reason: :no_technician_free }
    (date, plan)
  })
}

fn staff_changes(state: State, plans: [(Date, Plan)]) -> List<StaffChange> {
  plans.map(((date, plan)) => StaffChange {
    date,
    technicians_before: state.plan(date).technicians_used(),
    technicians_after: plan.technicians_used(),
  })
}
