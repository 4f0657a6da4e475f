// Works out which of their offers a list of jobs should be booked in.
import json { Json }
import time { Date }
import ./booking { Booking, StaffChange }
import ./booking_list { Entry }
import ./job { Job, Offer }
import ./planning/choosing { Day }
import ./planning/forecast { Forecast }
import ./planning/plan { Plan }
import ./planning/tally { Aims, JobNumber, just }
import ./planning/visits { Visit }
import ./refusal { Refusal }
import ./schedule
import ./state { State }

const max_choices = 100

pub type Reason = already_booked | already_passed | no_usable_offer | no_room
pub data LeftOut is Json { job: Text, address: Text, is_urgent: Bool, reason: Reason }

pub data Proposal {
  bookings: List<Entry>,
  left_out: List<LeftOut>,
  days: List<StaffChange>,
  is_best: Bool,
}

// An offer that could be chosen. Its job's `number` is that job's position in the request.
type Candidate { number: JobNumber, offer: Offer, visit: Visit }

fn Candidate.entry(self) -> Entry { Entry { job: @visit.job, offer: @offer } }

pub fn propose(state: State, ids: [Text], through: Date, now: Moment) -> Proposal {
  jobs = ids.map(id => state.job(id))
  candidates = find_candidates(ids, jobs, through, now)
  if candidates.size > max_choices { fail Refusal.too_many_choices.error() }

  (chosen, is_best) = choose(state, ids, through, now)
  var left_out = List<LeftOut>()
  for number, job in jobs {
    if chosen.any(candidate => candidate.number == number) { continue }
    left_out.push(LeftOut {
      job: ids[number],
      address: job.details.address,
      is_urgent: is_urgent(job, through),
      reason: why_left_out(job, candidates.any(candidate => candidate.number == number)),
    })
  }

  // The staff comes from the code that would book the list, and not from the search's forecast.
  bookings = chosen.map(candidate => candidate.entry())
  days = booking_list.try_out(state, bookings, now) catch _ { panic("a proposal fits") }
  Proposal { bookings, left_out, days: days.map(day => day.staff()), is_best }
}

fn is_urgent(job: Job, through: Date) -> Bool {
  job.status is :waiting and job.details.permit_expires <= through
}

fn why_left_out(job: Job, has_usable_offer: Bool) -> Reason {
  match job.status {
    :booked => :already_booked
    :passed => :already_passed
    :waiting => if has_usable_offer { :no_room } else { :no_usable_offer }
  }
}

// The soonest window comes first, as in a job's recommendations.
fn find_candidates(ids: [Text], jobs: [Job], through: Date, now: Moment) -> List<Candidate> {
  var found = List<Candidate>()
  for number, job in jobs {
    if job.status is not :waiting { continue }
    for offer in job.offers {
      if offer.date > through { continue }
      usable = Booking(ids[number], job, offer.date, offer.window, now) catch _ { continue }
      found.push(Candidate { number, offer, visit: usable.visit })
    }
  }

  found.sorted_by(candidate => (candidate.offer.date, candidate.offer.window.earliest))
}

// Returns those to book, in the order of their jobs, and whether they're known to be the best.
fn choose(state: State, ids: [Text], through: Date, now: Moment) -> (List<Candidate>, Bool) {
  jobs = ids.map(id => state.job(id))
  var aims = Aims { urgent: 0, room: booking.room_in_all(state) }
  for number, job in jobs {
    if is_urgent(job, through) { aims.urgent |= just(number) }
  }

  candidates = find_candidates(ids, jobs, through, now)
  by_date = candidates.group_by(candidate => candidate.offer.date)
  days = by_date.map((date, offered) => day_for(state, date, offered, now))
  var to_beat = one_at_a_time(state, [], candidates, now)
  if not choosing.can_try_all(days) {
    to_beat = with_urgent_first(state, ids, candidates, to_beat, through, now)
  }

  start = by_date.map((_, offered) => offered.map(candidate => to_beat.has(candidate)))
  found = choosing.choose(days, aims, start)

  var chosen = List<Candidate>()
  for day, offered in by_date.values() {
    for at, candidate in offered {
      if found.choice[day][at] { chosen.push(candidate) }
    }
  }

  (chosen.sorted_by(candidate => candidate.number), found.is_best)
}

// A partial search frees only a few jobs at a time, so it may never clear the room that an urgent
// one needs. This books what a proposal for just the urgent jobs would, and then fits the others
// around them. Returns `advised` if that has as many urgent jobs already.
fn with_urgent_first(
  state: State,
  ids: [Text],
  candidates: [Candidate],
  advised: [Candidate],
  through: Date,
  now: Moment,
) -> List<Candidate> {
  urgent = ids.filter(id => is_urgent(state.job(id), through))
  booked = advised.count(candidate => urgent.has(candidate.visit.job))
  bookable = urgent.count(id => candidates.any(candidate => candidate.visit.job == id))
  if urgent.size == ids.size or booked == bookable { return advised }

  // allow(may-not-terminate): every job in that call is urgent, so it goes no deeper.
  alone = choose(state, urgent, through, now).0.map(candidate => candidate.entry())
  if alone.size <= booked { return advised }
  first = candidates.filter(candidate => alone.has(candidate.entry()))
  others = candidates.filter(candidate => not urgent.has(candidate.visit.job))
  one_at_a_time(state, first, others, now)
}

fn day_for(state: State, date: Date, offered: [Candidate], now: Moment) -> Day {
  (plan, new) = (state.plan(date), offered.map(candidate => candidate.visit))
  Day {
    date: date.day_number(),
    jobs: offered.map(candidate => candidate.number),
    booked: plan.booked().size,
    room: booking.room_in(plan),
    forecast: Forecast(plan, new, schedule.conditions_on(state, date, plan.visits() + new, now)),
  }
}

// Returns what the clerk would book by taking `first` as a list, which has to fit, and then
// following each other job's recommendations in turn. This needs the planner and not a forecast,
// since a booking may cover a visit that later ones then have to keep.
fn one_at_a_time(
  state: State,
  first: [Candidate],
  others: [Candidate],
  now: Moment,
) -> List<Candidate> {
  listed = booking_list.try_out(state, first.map(candidate => candidate.entry()), now) catch _ {
    panic("the first bookings fit")
  }

  by_job = others.group_by(candidate => candidate.number)
  var booked = copy first, plans = Map.of(listed, day => (day.date, day.plan))
  for number in by_job.keys().sorted() {
    if booked.size >= booking.room_in_all(state) { break }
    (candidate, plan) = first_advised(state, plans, by_job[number], now) else continue
    plans[candidate.offer.date] = plan
    booked.push(candidate)
  }

  booked
}

// Returns the first offer that needs no extra staff, or else the first that fits, with its day's
// plan. `plans` has the days that differ from those saved.
fn first_advised(
  state: State,
  plans: Map<Date, Plan>,
  offered: [Candidate],
  now: Moment,
) -> (Candidate, Plan)? {
  var first_to_fit: (Candidate, Plan)? = none
  for candidate in offered {
    date = candidate.offer.date
    before = plans.get(date) else state.plan(date)
    if booking.room_in(before) < 1 { continue }
    day = booking.day_with(state, date, before, [candidate.visit], now) else continue
    if not day.needs_extra_staff() { return (candidate, day.plan) }
    if first_to_fit is none { first_to_fit = (candidate, day.plan) }
  }

  first_to_fit
}
