// Keeps the stored jobs and each day's plan in step, through every change but a booking.
import json { Json }
import time { Date }
import server/http
import ./calendar
import ./job { Details, Job, Note, Verdict }
import ./planning/plan { Change, Plan }
import ./planning/visits { Conditions, Minutes, Outcome, Technician, Travel, Visit, Window }
import ./refusal { Refusal }
import ./state { State }

// For the routes that call `revise_upcoming`, book a list or move a town. At the quotas, that can
// take longer than the second that a change usually gets.
pub const large_change = http.Options { cpu: 15s }

pub fn set_details(edit state: State, id: Str, details: Details, now: Moment) {
  var job = state.job(id)
  is_new_address = details.address != job.details.address
  job.set_details(details)
  state.jobs.put(id, job)

  // Only today can a visit that has begun be followed by another.
  today = calendar.date_of(now)
  if is_new_address and state.plan(today).visits().any(visit => visit.job == id) {
    revise(edit state, today, [:new_address(id)], now)
  }
}

pub fn cancel(edit state: State, id: Str, now: Moment) {
  var job = state.job(id)
  revise(edit state, booked_date(job), [:end(id, :canceled)], now)
  job.unbook()
  state.jobs.put(id, job)
}

pub fn narrow(edit state: State, id: Str, earliest: Minutes, latest: Minutes, now: Moment) {
  date = booked_date(state.job(id))
  window = booked_window(state, id, date).narrowed(earliest, latest)
    else fail Refusal.not_within_window.error()
  if window.worst_end() <= calendar.minutes_into(date, now) {
    fail Refusal.window_has_passed.error()
  }

  revise(edit state, date, [:narrow(id, window)], now)
}

pub fn record_result(edit state: State, id: Str, verdict: Verdict, note: Note?, now: Moment) {
  var job = state.job(id)
  date = booked_date(job)
  if not booked_window(state, id, date).has_opened(calendar.minutes_into(date, now)) {
    fail Refusal.window_not_open.error()
  }

  outcome: Outcome = match verdict {
    :passed => :passed
    :failed => :failed
  }

  revise(edit state, date, [:end(id, outcome)], now)
  job.record(verdict, note)
  state.jobs.put(id, job)
}

fn booked_window(state: State, id: Str, date: Date) -> Window {
  booked = state.plan(date).booked()
  booked.first_where(visit => visit.job == id)?.window else panic("a booked job is in its plan")
}

fn booked_date(job: Job) -> Date { job.booked_date() else fail Refusal.not_booked.error() }

// Nobody could take over a visit that has begun without leaving its house unattended for a while.
pub fn check_can_leave(state: State, technician: Str, date: Date, now: Moment) {
  minute = calendar.minutes_into(date, now)
  for stop in state.plan(date).stops_of(technician) {
    if stop.leave_by() <= minute and not stop.visit.is_over(minute) {
      fail Refusal.visit_under_way.error()
    }
  }
}

// The days, from today on, that have a visit which nobody covers.
pub data Shortages is Json { short_days: List<Date> }

pub fn revise_upcoming(edit state: State, now: Moment) -> Shortages {
  dates = state.plans.all().from(calendar.date_of(now)).keys()
  for date in dates { revise(edit state, date, [], now) }
  Shortages { short_days: dates.filter(date => state.plan(date).is_short()) }
}

pub fn revise(edit state: State, date: Date, changes: [Change], now: Moment) {
  // Only booking.stet adds a visit.
  require not changes.any(change => change is :add(_))

  plan = state.plan(date)
  save(edit state, date, plan.revised(changes, conditions_on(state, date, plan.visits(), now)))
}

pub fn save(edit state: State, date: Date, take plan: Plan) {
  if plan.chains.is_empty() { state.plans.remove(date) } else { state.plans.put(date, plan) }
}

pub fn conditions_on(state: State, date: Date, all_visits: [Visit], now: Moment) -> Conditions {
  Conditions {
    now: calendar.minutes_into(date, now),
    travel: travel_among(state, all_visits),
    available: available_on(state, date),
  }
}

// The minutes at which an inspector could arrive somewhere in one area. Narrowing stays within
// them.
type Span { earliest: Minutes, latest: Minutes }

// A travel time is slow to look up, so this leaves out the trips that would go back in time.
fn travel_among(state: State, all_visits: [Visit]) -> Travel {
  var spans = Map<Text, Span>()
  for visit in all_visits {
    Window { earliest, latest, .. } = visit.window
    edit span = spans.get_or_insert(visit.area, Span { earliest, latest })
    span = Span { earliest: min(span.earliest, earliest), latest: max(span.latest, latest) }
  }

  var travel = Travel {}
  for from, here in spans {
    var times = Map<Text, Minutes>()
    for to, there in spans {
      if there.latest < here.earliest { continue }
      if state.travel.get((from, to)) is some(minutes) { times[to] = minutes }
    }

    travel.minutes[from] = times
  }

  travel
}

pub fn available_on(state: State, date: Date) -> List<Technician> {
  state.roster().filter(technician => state.is_available(technician.id, date))
}
