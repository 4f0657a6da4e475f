// Works out which of their offers a list of jobs should be booked in.
import json { Json }
import time { Date }
import ./booking { Booking, StaffChange }
import ./booking_list { Entry }
import ./job { Job, Offer }
import ./planning/choosing { Day }
import ./planning/forecast { Forecast }
import ./planning/plan { Plan }
import ./planning/tally { Aims, JobNumber, just }
import ./planning/visits { Visit }
import ./refusal { Refusal }
import ./schedule
import ./state { State }

const max_choices = 100

pub type Reason = already_booked | already_passed | no_usable_offer | no_room
pub data LeftOut is Json { job: Text, address: Text, is_urgent: Bool, reason: Reason }

pub data Proposal {
  bookings: List<Entry>,
  left_out: List<LeftOut>,
  days: List<StaffChange>,
  is_best: Bool,
}

// An offer that could be chosen. Its job's `number` is that job's position in the request.
type Candidate { number: JobNumber, offer: Offer, visit: Visit }

fn Candidate.entry(self) -> Entry { Entry { job: @visit.job, offer: @offer } }

pub fn propose(state: State, ids: [Text], through: Date, now: Moment) -> Proposal {
  jobs = ids.map(id => state.job(id))
  candidates = find_candidates(ids, jobs, through, now)
  if candidates.size > max_choices { fail Refusal.too_many_choices.error() }

  urgent = List.filled_by(jobs.size, at => JobNumber(at)).filter(at => is_urgent(jobs[at], through))
  search = Search(state, candidates, urgent, now)
  var start = one_at_a_time(state, Sketch {}, candidates, now)
  if not search.is_full() and urgent.size < jobs.size {
    start = with_urgent_first(state, candidates, urgent, start, now)
  }

  (chosen, is_best) = search.improve(start)
  var left_out = List<LeftOut>()
  for number, job in jobs {
    if chosen.any(candidate => candidate.number == number) { continue }
    left_out.push(LeftOut {
      job: ids[number],
      address: job.details.address,
      is_urgent: urgent.has(number),
      reason: why_left_out(job, candidates.any(candidate => candidate.number == number)),
    })
  }

  // The staff comes from the code that would book the list, and not from the search's forecast.
  bookings = chosen.map(candidate => candidate.entry())
  days = booking_list.try_out(state, bookings, now) catch _ { panic("a proposal fits") }
  Proposal { bookings, left_out, days: days.map(day => day.staff()), is_best }
}

fn is_urgent(job: Job, through: Date) -> Bool {
  job.status is :waiting and job.details.permit_expires <= through
}

fn why_left_out(job: Job, has_usable_offer: Bool) -> Reason {
  match job.status {
    :booked => :already_booked
    :passed => :already_passed
    :waiting => if has_usable_offer { :no_room } else { :no_usable_offer }
  }
}

// The soonest window comes first, as in a job's recommendations.
fn find_candidates(ids: [Text], jobs: [Job], through: Date, now: Moment) -> List<Candidate> {
  var found = List<Candidate>()
  for number, job in jobs {
    if job.status is not :waiting { continue }
    for offer in job.offers {
      if offer.date > through { continue }
      usable = Booking(ids[number], job, offer.date, offer.window, now) catch _ { continue }
      found.push(Candidate { number, offer, visit: usable.visit })
    }
  }

  found.sorted_by(candidate => (candidate.offer.date, candidate.offer.window.earliest))
}

// Some candidates, in the form that planning/choosing.stet takes. `offered` has each day's.
type Search { offered: List<List<Candidate>>, days: List<Day>, aims: Aims }

fn Search.new(state: State, candidates: [Candidate], urgent: [JobNumber], now: Moment) -> Search {
  var aims = Aims { urgent: 0, room: booking.room_in_all(state) }
  for number in urgent { aims.urgent |= just(number) }

  by_date = candidates.group_by(candidate => candidate.offer.date)
  days = by_date.map((date, offered) => day_for(state, date, offered, now))
  Search { offered: by_date.values(), days, aims }
}

fn Search.is_full(self) -> Bool { choosing.can_try_all(@days) }

// Returns a set that's at least as good as `start`, which has to fit, in the order of its jobs, and
// whether it's known to be the best.
fn Search.improve(self, start: [Candidate]) -> (List<Candidate>, Bool) {
  taken = @offered.map(offered => offered.map(candidate => start.has(candidate)))
  found = choosing.choose(@days, @aims, taken)

  var chosen = List<Candidate>()
  for day, offered in @offered {
    for at, candidate in offered {
      if found.choice[day][at] { chosen.push(candidate) }
    }
  }

  (chosen.sorted_by(candidate => candidate.number), found.is_best)
}

fn day_for(state: State, date: Date, offered: [Candidate], now: Moment) -> Day {
  (plan, new) = (state.plan(date), offered.map(candidate => candidate.visit))
  Day {
    date: date.day_number(),
    jobs: offered.map(candidate => candidate.number),
    booked: plan.booked().size,
    room: booking.room_in(plan),
    forecast: Forecast(plan, new, schedule.conditions_on(state, date, plan.visits() + new, now)),
  }
}

// A partial search frees only a few jobs at a time, so it may never clear the room that an urgent
// one needs. This books what a proposal for just the urgent jobs would, and then fits the others
// around them. Returns `advised` if that has as many urgent jobs already.
fn with_urgent_first(
  state: State,
  candidates: [Candidate],
  urgent: [JobNumber],
  advised: [Candidate],
  now: Moment,
) -> List<Candidate> {
  booked = advised.count(candidate => urgent.has(candidate.number))
  bookable = urgent.count(number => candidates.any(candidate => candidate.number == number))
  if booked == bookable { return advised }

  alone = propose_urgent(state, candidates, urgent, now)
  if alone.size <= booked { return advised }
  first = candidates.filter(candidate => alone.has(candidate.entry()))
  others = candidates.filter(candidate => not urgent.has(candidate.number))
  one_at_a_time(state, Sketch.of_list(state, first, now), others, now)
}

// Returns the bookings of a proposal for just the urgent jobs. They're numbered as they would be in
// that request, since a partial search draws jobs by their numbers.
fn propose_urgent(
  state: State,
  candidates: [Candidate],
  urgent: [JobNumber],
  now: Moment,
) -> List<Entry> {
  own = candidates.filter_map(candidate => {
    Candidate { ..candidate, number: try urgent.find(candidate.number) }
  })

  search = Search(state, own, List.filled_by(urgent.size, at => JobNumber(at)), now)
  search.improve(one_at_a_time(state, Sketch {}, own, now)).0.map(candidate => candidate.entry())
}

// Bookings that aren't saved, and the plans of the days that they change.
type Sketch { booked: List<Candidate> = [], plans: Map<Date, Plan> = Map() }

// The list has to fit.
fn Sketch.of_list(state: State, list: [Candidate], now: Moment) -> Sketch {
  entries = list.map(candidate => candidate.entry())
  days = booking_list.try_out(state, entries, now) catch _ { panic("the list fits") }
  Sketch { booked: list, plans: Map.of(days, day => (day.date, day.plan)) }
}

// Returns what the clerk would have booked by going on from `start`, and following each job's
// recommendations in turn. This needs the planner and not a forecast, since a booking may cover a
// visit that later ones then have to keep.
fn one_at_a_time(
  state: State,
  take start: Sketch,
  candidates: [Candidate],
  now: Moment,
) -> List<Candidate> {
  by_job = candidates.group_by(candidate => candidate.number)
  var sketch = start
  for number in by_job.keys().sorted() {
    if sketch.booked.size >= booking.room_in_all(state) { break }
    (candidate, plan) = first_advised(state, sketch.plans, by_job[number], now) else continue
    sketch.plans[candidate.offer.date] = plan
    sketch.booked.push(candidate)
  }

  sketch.booked
}

// Returns the first offer that needs no extra staff, or else the first that fits, with its day's
// plan. `plans` has the days that differ from those saved.
fn first_advised(
  state: State,
  plans: Map<Date, Plan>,
  offered: [Candidate],
  now: Moment,
) -> (Candidate, Plan)? {
  var first_to_fit: (Candidate, Plan)? = none
  for candidate in offered {
    date = candidate.offer.date
    before = plans.get(date) else state.plan(date)
    if booking.room_in(before) < 1 { continue }
    day = booking.day_with(state, date, before, [candidate.visit], now) else continue
    if not day.needs_extra_staff() { return (candidate, day.plan) }
    if first_to_fit is none { first_to_fit = (candidate, day.plan) }
  }

  first_to_fit
}
