// What a set of new bookings comes to, and the best way to combine one such set from each day.
// Days only affect each other through the jobs that they take, so this goes through the days in
// turn, and keeps the cheapest way to book each set of jobs.
part tally_proof

// As many as `Jobs` has bits.
pub const job_numbers = 32

pub type JobNumber = Int where 0 <= it < job_numbers

// A set of jobs, with one bit for each.
pub type Jobs = u32

pub fn just(job: JobNumber) -> Jobs { u32(1) << job }

pub fn overlap(a: Jobs, b: Jobs) -> Bool { (a & b) != 0 }

claim every a: JobNumber {
  just(a).count_ones() == 1 and every b: JobNumber { overlap(just(a), just(b)) == (a == b) }
}

// The jobs that are booked, the technician-days that this adds, and the sum of their dates.
pub data Tally { jobs: Jobs = 0, staff: Int = 0, dates: Int = 0 }

fn Tally.plus(self, other: Tally) -> Tally {
  Tally { jobs: @jobs | other.jobs, staff: @staff + other.staff, dates: @dates + other.dates }
}

// `room` is how many more bookings the quota on all days allows.
pub data Aims { urgent: Jobs, room: Int }

// The least is best.
fn Aims.rank(self, total: Tally) -> (Int, Int, Int, Int) {
  (-(total.jobs & @urgent).count_ones(), -total.jobs.count_ones(), total.staff, total.dates)
}

pub spec fn jobs_of(picks: [Tally]) -> Jobs {
  last = picks.last() else return 0
  jobs_of(picks[..picks.size - 1]) | last.jobs
}

pub spec fn staff_of(picks: [Tally]) -> Int { picks.sum(pick => pick.staff) }
pub spec fn dates_of(picks: [Tally]) -> Int { picks.sum(pick => pick.dates) }

pub spec fn has_no_job_twice(picks: [Tally]) -> Bool {
  last = picks.last() else return true
  earlier = picks[..picks.size - 1]
  has_no_job_twice(earlier) and (jobs_of(earlier) & last.jobs) == 0
}

pub spec fn is_allowed(picks: [Tally], aims: Aims) -> Bool {
  has_no_job_twice(picks) and jobs_of(picks).count_ones() <= aims.room
}

pub spec fn is_one_from_each(days: [List<Tally>], picks: [Tally]) -> Bool {
  picks.size == days.size and every at in 0..days.size { days[at].has(picks[at]) }
}

// More urgent jobs, or else more jobs, or else less staff, or else earlier dates.
pub spec fn is_better(a: [Tally], b: [Tally], aims: Aims) -> Bool {
  (urgent_in_a, urgent_in_b) = (jobs_of(a) & aims.urgent, jobs_of(b) & aims.urgent)
  if urgent_in_a.count_ones() != urgent_in_b.count_ones() {
    urgent_in_a.count_ones() > urgent_in_b.count_ones()
  } else if jobs_of(a).count_ones() != jobs_of(b).count_ones() {
    jobs_of(a).count_ones() > jobs_of(b).count_ones()
  } else if staff_of(a) != staff_of(b) {
    staff_of(a) < staff_of(b)
  } else {
    dates_of(a) < dates_of(b)
  }
}

// One tally for each of the days so far.
type Partial { picks: List<Tally> = [], total: Tally = Tally {} }
  claim has_no_job_twice(@picks) and @total.jobs == jobs_of(@picks)
  claim @total.staff == staff_of(@picks) and @total.dates == dates_of(@picks)

// Returns one of each day's tallies, or none if every choice books a job twice or has too many.
pub fn best_picks(days: [List<Tally>], aims: Aims) -> List<Tally>? {
  claim if result is some(picks) { is_one_from_each(days, picks) and is_allowed(picks, aims) }
  claim every other: List<Tally> {
    if is_one_from_each(days, other) and is_allowed(other, aims) {
      result is some(picks) and not is_better(other, picks, aims)
    }
  }

  var cheapest = Map<Jobs, Partial>()
  cheapest[0] = Partial {}
  for at, options in days {
    invariant is_drawn_from(days[..at], cheapest) and matches_all(days[..at], cheapest)

    spec before = cheapest
    so_far = cheapest.values()
    cheapest = add_day(so_far, options)
    proof one_more_day(days[..at], options, before, so_far, cheapest)
  }

  allowed = cheapest.values().filter(partial => partial.total.jobs.count_ones() <= aims.room)
  prove every other: List<Tally> {
    if is_one_from_each(days, other) and is_allowed(other, aims) {
      cheapest.get(jobs_of(other)) is some(partial)
        and allowed.has(partial)
        and not is_better(other, partial.picks, aims)
    }
  }

  best = try aims.best_of(allowed)
  prove every other: List<Tally> {
    if is_one_from_each(days, other) and is_allowed(other, aims) {
      not is_better(other, best.picks, aims)
    }
  } by {
    if cheapest.get(jobs_of(other)) is some(partial) {
      no_better_still(other, partial.picks, best.picks, aims)
    }
  }

  best.picks
}

fn Aims.best_of(self, partials: [Partial]) -> Partial? {
  claim if result is some(best) {
    partials.has(best) and every other in partials { not is_better(other.picks, best.picks, self) }
  } else {
    partials.is_empty()
  }

  partials.min_by(partial => @rank(partial.total))
}

fn add_day(so_far: [Partial], options: [Tally]) -> Map<Jobs, Partial> {
  claim every jobs, longer in result {
    longer.total.jobs == jobs and any partial in so_far { is_extension(longer, partial, options) }
  }

  claim every partial in so_far { matches_extensions(result, partial, options) }

  var cheapest = Map<Jobs, Partial>()
  for at, partial in so_far {
    invariant every jobs, longer in cheapest {
      longer.total.jobs == jobs and any shorter in so_far { is_extension(longer, shorter, options) }
    }

    invariant every earlier in 0..at { matches_extensions(cheapest, so_far[earlier], options) }

    spec before = cheapest
    extend(edit cheapest, partial, options)
    prove every earlier in 0..at { matches_extensions(cheapest, so_far[earlier], options) } by {
      still_matches(before, cheapest, so_far[earlier], options)
    }
  }

  cheapest
}

fn extend(edit cheapest: Map<Jobs, Partial>, partial: Partial, options: [Tally]) {
  claim has_only_added(old cheapest, cheapest, partial, options)
  claim is_as_cheap(cheapest, old cheapest) and matches_extensions(cheapest, partial, options)

  for at, option in options {
    invariant has_only_added(old cheapest, cheapest, partial, options)
    invariant is_as_cheap(cheapest, old cheapest)
    invariant matches_extensions(cheapest, partial, options[..at])

    if overlap(partial.total.jobs, option.jobs) { continue }
    total = partial.total.plus(option)
    if cheapest.get(total.jobs) is some(known)
        and (known.total.staff, known.total.dates) <= (total.staff, total.dates) {
      continue
    }

    cheapest[total.jobs] = Partial { picks: partial.picks + [option], total }
  }
}
