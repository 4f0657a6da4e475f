// Why the cheapest way to book each set of jobs is all that has to be kept. Any choice for the days
// so far is matched by one that's kept, and still is once both have taken the next day's pick.
part of tally

// One that's kept books just these jobs, and costs no more.
spec fn matches(kept: Map<Jobs, Partial>, jobs: Jobs, staff: Int, dates: Int) -> Bool {
  kept.get(jobs) is some(partial)
    and (partial.total.staff < staff
      or (partial.total.staff == staff and partial.total.dates <= dates))
}

spec fn matches_all(days: [List<Tally>], kept: Map<Jobs, Partial>) -> Bool {
  every picks: List<Tally> {
    if is_one_from_each(days, picks) and has_no_job_twice(picks) {
      matches(kept, jobs_of(picks), staff_of(picks), dates_of(picks))
    }
  }
}

spec fn is_drawn_from(days: [List<Tally>], kept: Map<Jobs, Partial>) -> Bool {
  every jobs, partial in kept {
    partial.total.jobs == jobs and is_one_from_each(days, partial.picks)
  }
}

spec fn is_extension(longer: Partial, partial: Partial, options: [Tally]) -> Bool {
  longer.picks.last() is some(last) and options.has(last) and longer.picks == partial.picks + [last]
}

spec fn matches_extensions(kept: Map<Jobs, Partial>, partial: Partial, options: [Tally]) -> Bool {
  Tally { jobs, staff, dates } = partial.total
  every option in options {
    if (jobs & option.jobs) == 0 {
      matches(kept, jobs | option.jobs, staff + option.staff, dates + option.dates)
    }
  }
}

spec fn is_as_cheap(after: Map<Jobs, Partial>, before: Map<Jobs, Partial>) -> Bool {
  every jobs: Jobs {
    if before.get(jobs) is some(partial) {
      matches(after, jobs, partial.total.staff, partial.total.dates)
    }
  }
}

spec fn has_only_added(
  before: Map<Jobs, Partial>,
  after: Map<Jobs, Partial>,
  partial: Partial,
  options: [Tally],
) -> Bool {
  every jobs: Jobs {
    if after.get(jobs) is some(longer) {
      before.get(jobs) == some(longer)
        or (longer.total.jobs == jobs and is_extension(longer, partial, options))
    }
  }
}

proof fn still_matches(
  before: Map<Jobs, Partial>,
  after: Map<Jobs, Partial>,
  partial: Partial,
  options: [Tally],
) {
  require matches_extensions(before, partial, options), is_as_cheap(after, before)
  claim matches_extensions(after, partial, options)
}

proof fn one_more_day(
  days: [List<Tally>],
  options: List<Tally>,
  before: Map<Jobs, Partial>,
  so_far: [Partial],
  after: Map<Jobs, Partial>,
) {
  require is_drawn_from(days, before), matches_all(days, before)
  require every _, partial in before { so_far.has(partial) }
  require every partial in so_far { matches_extensions(after, partial, options) }
  claim matches_all(days + [options], after)

  prove every picks: List<Tally> {
    if is_one_from_each(days + [options], picks) and has_no_job_twice(picks) {
      matches(after, jobs_of(picks), staff_of(picks), dates_of(picks))
    }
  } by {
    (earlier, last) = (picks[..days.size], picks[days.size])
    prove options.has(last)
    if before.get(jobs_of(earlier)) is some(partial) {
      prove matches_extensions(after, partial, options)
    }
  }
}

pub proof fn no_better_still(a: [Tally], b: [Tally], c: [Tally], aims: Aims) {
  require not is_better(a, b, aims), not is_better(b, c, aims)
  claim not is_better(a, c, aims)
}
