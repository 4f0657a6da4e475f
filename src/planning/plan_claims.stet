// The terms in which `Plan.revised` makes its claims. They read nothing but the plan that's saved,
// and the jobs that were `held` when it was revised.
part of plan

// Nobody leaves for an uncovered visit, so that only begins when its window opens.
spec fn has_begun(stop: Stop, technician: Technician?, now: Int) -> Bool {
  stop.visit.ending is not none
    or stop.visit.window.earliest <= now
    or (technician is not none and stop.visit.window.earliest - stop.drive <= now)
}

// Each drive that's still to be made has its real length, and ends by the time the window opens.
spec fn is_punctual(stops: [Stop], technician: Technician?, conditions: Conditions) -> Bool {
  if stops.size < 2 { return true }
  (previous, last) = (stops[stops.size - 2], stops[stops.size - 1])
  has_begun(last, technician, conditions.now)
    or (is_in_time(previous.visit, last.visit, conditions)
      and conditions.travel.between(previous.visit, last.visit) == some(last.drive)
      and is_punctual(stops[..stops.size - 1], technician, conditions))
}

spec fn is_on_duty(technician: Technician?, conditions: Conditions) -> Bool {
  technician is some(one) and conditions.available.has(one)
}

// The job's visit is the first of someone on duty, and its window opens within the hour.
spec fn Plan.may_hold(self, job: Text, conditions: Conditions) -> Bool {
  any chain in @chains {
    is_on_duty(chain.technician, conditions)
      and chain.stops[0].visit.job == job
      and 0 < chain.stops[0].visit.window.earliest - conditions.now <= 60
  }
}

// The visits still to come, after the one that the technician is at or is held for, if they're on
// duty.
spec fn duties_in(
  stops: [Stop],
  technician: Technician?,
  held: [Text],
  conditions: Conditions,
) -> [Duty] {
  last = stops.last() else return []
  is_held = stops.size == 1 and is_on_duty(technician, conditions) and held.has(last.visit.job)
  duty = Duty {
    visit: last.visit,
    is_fixed: is_held or has_begun(last, technician, conditions.now),
  }

  if not duty.is_fixed {
    return duties_in(stops[..stops.size - 1], technician, held, conditions) + [duty]
  }

  if is_on_duty(technician, conditions) { [duty] } else { [] }
}

// All that's left of the day, whether or not it's covered.
spec fn work_in(chains: [Chain], held: [Text], conditions: Conditions) -> [Duty] {
  chains.flat_map(chain => duties_in(chain.stops, chain.technician, held, conditions))
}

// How much of that is with someone on duty.
spec fn count_covered(chains: [Chain], held: [Text], conditions: Conditions) -> Int {
  chains.sum(chain => {
    if is_on_duty(chain.technician, conditions) {
      duties_in(chain.stops, chain.technician, held, conditions).size
    } else {
      0
    }
  })
}

spec fn count_staff(chains: [Chain], conditions: Conditions) -> Int {
  chains.count(chain => is_on_duty(chain.technician, conditions))
}

// Nobody who's on duty has a second chain, unless they're listed twice.
spec fn has_one_chain_each(chains: [Chain], conditions: Conditions) -> Bool {
  every one in conditions.available {
    chains.count(chain => chain.technician == some(one)) <= conditions.available.count_of(one)
  }
}

// If the available technicians could do all the work in some rounds, these chains cover it all, and
// with no more people.
spec fn uses_fewest(chains: [Chain], work: [Duty], held: [Text], conditions: Conditions) -> Bool {
  every rounds: List<List<Duty>> {
    if does_all(rounds, work, conditions) and rounds.size <= conditions.available.size {
      count_covered(chains, held, conditions) == work.size
        and count_staff(chains, conditions) <= rounds.size
    }
  }
}

// The available technicians couldn't cover more of the work without leaving a visit that's fixed.
spec fn covers_most(chains: [Chain], work: [Duty], held: [Text], conditions: Conditions) -> Bool {
  every rounds: List<List<Duty>> {
    if is_rival(rounds, work, conditions) {
      all_in(rounds).size <= count_covered(chains, held, conditions)
    }
  }
}
