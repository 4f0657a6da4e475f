// Chooses which offers to book for several waiting jobs together.
part choosing_proof

import random
import ./forecast { Forecast }
import ./tally {
  Aims, JobNumber, Jobs, Tally, best_picks, is_allowed, is_better, job_numbers, just, overlap,
}

// A day that has offers. `jobs` says whose each offer is, in the order that the forecast has them.
// It has `booked` visits already, and its quota has `room` for so many more.
pub data Day { date: Int, jobs: List<JobNumber>, booked: Int, room: Int, forecast: Forecast }

// For each day, whether each of its offers is taken.
pub type Choice = List<List<Bool>>

// The jobs whose offers are taken, or none if a job has two of them.
spec fn jobs_taken(jobs: [JobNumber], taken: [Bool]) -> Jobs? {
  is_taken = taken.last() else return 0
  earlier = try jobs_taken(jobs, taken[..taken.size - 1])
  job = try jobs.get(taken.size - 1)
  if not is_taken { return earlier }
  if overlap(earlier, just(job)) { none } else { earlier | just(job) }
}

spec fn tally_on(days: [Day], choice: Choice, at: Int) -> Tally? {
  (day, taken) = (try days.get(at), try choice.get(at))
  if taken.size == day.jobs.size { day.tally_of(taken) } else { none }
}

spec fn tallies_of(days: [Day], choice: Choice) -> [Tally] {
  range_list(0, days.size).map(at => tally_on(days, choice, at) else Tally {})
}

spec fn fits(days: [Day], aims: Aims, choice: Choice) -> Bool {
  choice.size == days.size
    and (every at in 0..days.size { tally_on(days, choice, at) is not none })
    and is_allowed(tallies_of(days, choice), aims)
}

spec fn beats(a: Choice, b: Choice, days: [Day], aims: Aims) -> Bool {
  is_better(tallies_of(days, a), tallies_of(days, b), aims)
}

// Returns none unless these offers are for different jobs, and fit the day.
pub fn Day.tally_of(self, taken: [Bool]) -> Tally? {
  claim if result is some(found) and taken.size == @jobs.size {
    jobs_taken(@jobs, taken) == some(found.jobs)
      and found.jobs.count_ones() <= @room
      and @forecast.extra_staff(taken) == some(found.staff)
      and found.dates == @date * found.jobs.count_ones()
  }

  claim if result is none
      and taken.size == @jobs.size
      and jobs_taken(@jobs, taken) is some(booked) {
    booked.count_ones() > @room or @forecast.extra_staff(taken) is none
  }

  var jobs: Jobs = 0
  for at, job in @jobs {
    invariant at <= taken.size and jobs_taken(@jobs, taken[..at]) == some(jobs)

    if not taken[at] { continue }
    if overlap(jobs, just(job)) { return none }
    jobs |= just(job)
  }

  count = jobs.count_ones()
  if count > @room { return none }
  Tally { jobs, staff: try @forecast.extra_staff(taken), dates: @date * count }
}

// A full search is promised for this many jobs, if each day is small and has no more offers than
// there are jobs. Each of those offers is either taken or not.
const full_search_jobs = 12
const small_day_bookings = 20
const full_search_work_per_day = (1 << full_search_jobs) * small_day_bookings * small_day_bookings

// Beyond that, these bound each partial search, and then all of them together.
const partial_search_jobs = 8
const partial_search_sets_per_day = 128
const max_partial_searches = 200
const max_partial_work = 50_000_000

pub fn can_try_all(days: [Day]) -> Bool {
  offered = jobs_offered(days)
  offered.count_ones() <= full_search_jobs
    and days.all(day => day.work(offered) <= full_search_work_per_day)
}

pub data Chosen { choice: Choice, is_best: Bool }

// Returns a choice that's at least as good as `start`, which has to fit. If there are too many to
// try, it chooses again for a few jobs at a time.
pub fn choose(days: [Day], aims: Aims, start: Choice) -> Chosen {
  claim fits(days, aims, result.choice)
  claim if fits(days, aims, start) { not beats(start, result.choice, days, aims) }

  // If it's called best, no choice that fits is better.
  claim every other: Choice {
    if result.is_best and fits(days, aims, other) { not beats(other, result.choice, days, aims) }
  }

  offered = jobs_offered(days)
  if can_try_all(days) {
    return Chosen { choice: best_choice(days, aims, start, offered), is_best: true }
  }

  // The seed is fixed, so that the same question gets the same answer.
  var rng = random.new(0), choice = copy start, work = 0
  for round in 0..max_partial_searches {
    invariant round == 0 or fits(days, aims, choice)
    invariant round > 0 or choice == start
    invariant if fits(days, aims, start) { not beats(start, choice, days, aims) }

    open = draw_jobs(edit rng, days, offered)
    choice = best_choice(days, aims, choice, open)
    work += days.sum(day => day.work(open))
    if work >= max_partial_work { break }
  }

  Chosen { choice, is_best: false }
}

fn jobs_offered(days: [Day]) -> Jobs {
  claim every day in days {
    every job in day.jobs { overlap(result, just(job)) }
  }

  offered = days.flat_map(day => day.jobs)
  var jobs: Jobs = 0
  for at, job in offered {
    invariant every earlier in 0..at { overlap(jobs, just(offered[earlier])) }

    jobs |= just(job)
  }

  jobs
}

// How many sets a search of these jobs tries on this day. Each job takes one of its offers, or
// none.
fn Day.count_sets(self, open: Jobs) -> Int {
  var count = 1
  for job in 0..job_numbers {
    if overlap(open, just(job)) { count *= 1 + @jobs.count(other => other == job) }
  }

  count
}

// Past a small day, the time to try a set grows as the square of the day's visits.
fn Day.work(self, open: Jobs) -> Int {
  size = max(@booked, small_day_bookings)
  @count_sets(open) * size * size
}

// Draws as many of the offered jobs as a partial search can take.
fn draw_jobs(edit rng: random.Rng, days: [Day], offered: Jobs) -> Jobs {
  var order = List.filled_by(job_numbers, job => JobNumber(job)), open: Jobs = 0
  rng.shuffle(edit order)
  for job in order {
    more = (open | just(job)) & offered
    if more.count_ones() > partial_search_jobs { break }
    if days.all(day => day.count_sets(more) <= partial_search_sets_per_day) { open = more }
  }

  open
}

// Returns the best choice that leaves all but the `open` jobs as they are in `start`, which has to
// fit. The time that this takes is exponential in the number of open jobs.
fn best_choice(days: [Day], aims: Aims, start: Choice, open: Jobs) -> Choice {
  claim fits(days, aims, result)
  claim every other: Choice {
    if fits(days, aims, other) and is_variation(days, start, other, open) {
      not beats(other, result, days, aims)
    }
  }

  options = List.filled_by(days.size, at => days[at].options(start[at], open))
  tallies = options.map(of_day => of_day.keys())
  picks = best_picks(tallies, aims) else panic("the start fits")
  choice = List.filled_by(days.size, at => options[at][picks[at]])
  prove tallies_of(days, choice) == picks
  prove every other: Choice {
    if fits(days, aims, other) and is_variation(days, start, other, open) {
      tally.is_one_from_each(tallies, tallies_of(days, other))
    }
  }

  choice
}

// One set of offers for each tally that the day could have. A set that doesn't fit says nothing
// about a larger one, so they're all tried.
fn Day.options(self, start: [Bool], open: Jobs) -> Map<Tally, List<Bool>> {
  claim @has_right_tallies(result) and @has_all_options(result, start, open)

  sets = offer_sets(@jobs, start, open)
  var options = Map<Tally, List<Bool>>()
  for at, set in sets {
    invariant every earlier in 0..at {
      if @tally_of(sets[earlier].taken) is some(found) { options.has(found) }
    }

    if @tally_of(set.taken) is some(found) { options[found] = set.taken }
  }

  options
}

type OfferSet { taken: List<Bool>, jobs: Jobs }

// Each way to take at most one offer for each job, and to differ from `start` only in open jobs.
fn offer_sets(jobs: [JobNumber], start: [Bool], open: Jobs) -> List<OfferSet> {
  require start.size == jobs.size
  claim has_all_sets(result, jobs.size, jobs, start, open)

  var sets: List<OfferSet> = [OfferSet { taken: [], jobs: 0 }]
  for at, job in jobs {
    // Each set of the offers so far extends a set of those before, so none is missed.
    invariant has_all_sets(sets, at, jobs, start, open)

    is_open = overlap(open, just(job))
    sets =
      with_one_more(sets, job, may_take: is_open or start[at], may_leave: is_open or not start[at])
  }

  sets
}

fn with_one_more(
  sets: [OfferSet],
  job: JobNumber,
  may_take: Bool,
  may_leave: Bool,
) -> List<OfferSet> {
  claim every set in result {
    any shorter in sets { set.taken.size == shorter.taken.size + 1 }
  }

  claim every set in sets { has_extensions(result, set, job, may_take, may_leave) }

  var longer = List<OfferSet>()
  for set in sets {
    if may_leave { longer.push(OfferSet { ..set, taken: set.taken + [false] }) }
    if may_take and not overlap(set.jobs, just(job)) {
      longer.push(OfferSet { taken: set.taken + [true], jobs: set.jobs | just(job) })
    }
  }

  longer
}
