// The terms in which the search's parts claim that they try every set of a day's offers.
part of choosing

spec fn differs_only_in(open: Jobs, jobs: [JobNumber], start: [Bool], taken: [Bool]) -> Bool {
  every at in 0..taken.size {
    at < jobs.size and (overlap(open, just(jobs[at])) or start.get(at) == some(taken[at]))
  }
}

spec fn is_variation(days: [Day], start: Choice, other: Choice, open: Jobs) -> Bool {
  every at in 0..days.size {
    at < other.size
      and (at >= start.size or differs_only_in(open, days[at].jobs, start[at], other[at]))
  }
}

spec fn Day.has_right_tallies(self, options: Map<Tally, List<Bool>>) -> Bool {
  every found, taken in options { taken.size == @jobs.size and @tally_of(taken) == some(found) }
}

spec fn Day.has_all_options(
  self,
  options: Map<Tally, List<Bool>>,
  start: [Bool],
  open: Jobs,
) -> Bool {
  every taken: List<Bool> {
    if taken.size == @jobs.size
        and differs_only_in(open, @jobs, start, taken)
        and @tally_of(taken) is some(found) {
      options.has(found)
    }
  }
}

spec fn has_set(sets: [OfferSet], taken: [Bool], jobs: Jobs) -> Bool {
  any set in sets { set.taken == taken and set.jobs == jobs }
}

// These are the sets of the day's first `count` offers.
spec fn has_all_sets(
  sets: [OfferSet],
  count: Int,
  jobs: [JobNumber],
  start: [Bool],
  open: Jobs,
) -> Bool {
  (every set in sets { set.taken.size == count }) and every taken: List<Bool> {
    if taken.size == count
        and differs_only_in(open, jobs, start, taken)
        and jobs_taken(jobs, taken) is some(booked) {
      has_set(sets, taken, booked)
    }
  }
}

spec fn has_extensions(
  longer: [OfferSet],
  set: OfferSet,
  job: JobNumber,
  may_take: Bool,
  may_leave: Bool,
) -> Bool {
  (not may_leave or has_set(longer, set.taken + [false], set.jobs))
    and (not may_take
      or overlap(set.jobs, just(job))
      or has_set(longer, set.taken + [true], set.jobs | just(job)))
}
