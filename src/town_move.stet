// Moves a day's inspections in some areas to another day, whole or not at all.
import time { Date }
import ./booking_list { ListRefusal, StaffChange }
import ./calendar
import ./job { Job, Offer }
import ./planning/plan { Change }
import ./planning/visits { Visit, Window }
import ./refusal { Refusal }
import ./schedule
import ./state { State }

// `moved` has the window that opens first coming first, and `days` the sooner day.
pub data Move { moved: List<Visit> = [], days: List<StaffChange> = [] }

// Fails with a ListRefusal, having changed nothing. `new_id` names each offer that's added.
pub fn move(
  edit state: State,
  from: Date,
  areas: Set<Text>,
  to: Date,
  now: Moment,
  new_id: fn() -> Text,
) -> Move {
  require from != to

  (old_day, new_day) = (state.plan(from), state.plan(to))
  leaving = old_day.booked()
    .filter(visit => areas.has(visit.area))
    .sorted_by(visit => (visit.window.earliest, visit.job[..]))
  if leaving.is_empty() { return Move {} }

  for visit in leaving {
    if why_not_movable(state.job(visit.job), to, visit.window, now) is some(reason) {
      fail ListRefusal { reason, job: visit.job }
    }
  }

  if leaving.size > schedule.room_in(new_day) { fail ListRefusal { reason: :too_many_bookings } }

  // A change of address during the old visit has no bearing on the new one.
  moved = leaving.map(visit => Visit { ..visit, is_at_old_address: false })
  ids = moved.map(visit => visit.job)
  plan = schedule.plan_with(state, to, new_day, moved, now)
    else fail ListRefusal { reason: :no_technician_free }
  if not old_day.can_do_without(ids, schedule.conditions_on(state, from, old_day.visits(), now)) {
    fail ListRefusal { reason: :no_technician_free }
  }

  schedule.revise(edit state, from, ids.map(id => Change.end(id, :canceled)), now)
  state.plans.put(to, plan)
  for Visit { job: id, window, .. } in moved {
    var job = state.job(id)
    if not job.has_offer(to, window) { job.offers.push(Offer { id: new_id(), date: to, window }) }
    job.book(to)
    state.jobs.put(id, job)
  }

  days = [(from, old_day), (to, new_day)].map(((date, before)) => StaffChange {
    date,
    technicians_before: before.technicians_used(),
    technicians_after: state.plan(date).technicians_used(),
  })

  Move { moved, days: days.sorted_by(day => day.date) }
}

fn why_not_movable(job: Job, to: Date, window: Window, now: Moment) -> Refusal? {
  if window.has_opened(calendar.minutes_into(to, now)) { return :window_has_opened }
  if not job.has_offer(to, window) and not job.has_room_for_offer() { return :too_many_offers }
  job.why_not_bookable(to)
}
