// Why a search tries every set of each day's offers that it should.
part of choosing

spec fn differs_only_in(open: Jobs, jobs: [JobNumber], start: [Bool], taken: [Bool]) -> Bool {
  every at in 0..taken.size {
    at < jobs.size and (overlap(open, just(jobs[at])) or start.get(at) == some(taken[at]))
  }
}

spec fn is_variation(days: [Day], start: Choice, other: Choice, open: Jobs) -> Bool {
  every at in 0..days.size {
    at < other.size
      and (at >= start.size or differs_only_in(open, days[at].jobs, start[at], other[at]))
  }
}

spec fn Day.has_right_tallies(self, options: Map<Tally, List<Bool>>) -> Bool {
  every found, taken in options { taken.size == @jobs.size and @tally_of(taken) == some(found) }
}

spec fn Day.has_all_options(
  self,
  options: Map<Tally, List<Bool>>,
  start: [Bool],
  open: Jobs,
) -> Bool {
  every taken: List<Bool> {
    if taken.size == @jobs.size
        and differs_only_in(open, @jobs, start, taken)
        and @tally_of(taken) is some(found) {
      options.has(found)
    }
  }
}

spec fn has_set(sets: [OfferSet], taken: [Bool], jobs: Jobs) -> Bool {
  any set in sets { set.taken == taken and set.jobs == jobs }
}

// These are the sets of the day's first `count` offers.
spec fn has_all_sets(
  sets: [OfferSet],
  count: Int,
  jobs: [JobNumber],
  start: [Bool],
  open: Jobs,
) -> Bool {
  (every set in sets { set.taken.size == count }) and every taken: List<Bool> {
    if taken.size == count
        and differs_only_in(open, jobs, start, taken)
        and jobs_taken(jobs, taken) is some(booked) {
      has_set(sets, taken, booked)
    }
  }
}

spec fn has_extensions(
  longer: [OfferSet],
  set: OfferSet,
  job: JobNumber,
  may_take: Bool,
  may_leave: Bool,
) -> Bool {
  (not may_leave or has_set(longer, set.taken + [false], set.jobs))
    and (not may_take
      or overlap(set.jobs, just(job))
      or has_set(longer, set.taken + [true], set.jobs | just(job)))
}

proof fn one_more_offer(
  sets: [OfferSet],
  longer: [OfferSet],
  at: Size,
  jobs: [JobNumber],
  start: [Bool],
  open: Jobs,
) {
  require at < jobs.size, at < start.size, has_all_sets(sets, at, jobs, start, open)
  require every set in longer { set.taken.size == at + 1 }
  require every set in sets {
    is_open = overlap(open, just(jobs[at]))
    has_extensions(longer, set, jobs[at], is_open or start[at], is_open or not start[at])
  }

  claim has_all_sets(longer, at + 1, jobs, start, open)

  prove every taken: List<Bool> {
    if taken.size == at + 1
        and differs_only_in(open, jobs, start, taken)
        and jobs_taken(jobs, taken) is some(booked) {
      has_set(longer, taken, booked)
    }
  } by {
    shorter = taken[..at]
    prove differs_only_in(open, jobs, start, shorter)
    prove taken == shorter + [taken[at]]
    if jobs_taken(jobs, shorter) is some(earlier) { prove has_set(sets, shorter, earlier) }
  }
}

proof fn adding_keeps(jobs: Jobs, new: JobNumber) {
  claim every job in 0..32 {
    overlap(jobs | just(new), just(job)) == (job == new or overlap(jobs, just(job)))
  }
}
