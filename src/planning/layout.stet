// Turns a day's drafts into tasks, has those linked, and lays them out as the chains that are
// saved.
part of plan

fn relink(drafts: [Draft], conditions: Conditions) -> Plan {
  spec held = held_in(drafts)
  proved require every draft in drafts { draft.is_sound(conditions) }
  claim every chain in result.chains { is_punctual(chain.stops, chain.technician, conditions) }
  claim has_one_chain_each(result.chains, conditions)
  claim uses_fewest(result.chains, work_in(result.chains, held, conditions), held, conditions)
  claim if every draft in drafts { not draft.is_owed } {
    covers_most(result.chains, work_in(result.chains, held, conditions), held, conditions)
  }

  (closed, tasks) = find_tasks(drafts, conditions)
  open = cover_tasks(tasks, drafts, conditions)
  spec parts = (closed, open)
  var chains = closed + open
  chains.sort_by(chain => (chain.stops[0].visit.window.earliest, chain.stops[0].visit.job[..]))
  proof still_best(chains, parts.0, parts.1, duties_of(tasks), held, conditions)
  Plan { chains }
}

// Returns the chains that nobody can carry on, and the tasks that make up the rest of the day.
fn find_tasks(drafts: [Draft], conditions: Conditions) -> (List<Chain>, List<Task>) {
  // No window is booked or widened so as to have opened, and nobody has two chains.
  require every draft in drafts {
    every visit in draft.ahead { not visit.window.has_opened(conditions.now) }
  }

  require every b in 0..drafts.size {
    every a in 0..b {
      drafts[b].technician is none or drafts[a].technician != drafts[b].technician
    }
  }

  // No job is booked twice, so a held one is only where it was held.
  require every holder in drafts {
    not holder.is_held or every draft in drafts {
      every visit in draft.ahead { not holder.holds(visit.job) }
    }
  }

  proved require every draft in drafts { draft.is_sound(conditions) }
  claim every chain in result.0 { is_closed(chain, conditions) }
  claim every task in result.1 { is_from(drafts, task, conditions) }
  claim result.1.count(task => task.is_fixed) <= conditions.available.size
  claim linking.is_in_order(result.1)
  claim if every draft in drafts { not draft.is_owed } { not result.1.any(task => task.is_owed) }

  var closed = List<Chain>(), tasks = List<Task>()
  spec var out = List<Technician?>()  // Those who have a fixed task, of whom none comes twice.
  for chain, draft in drafts {
    // Each fixed task has an available technician of its own.
    invariant out.size == tasks.count(task => task.is_fixed) and out.all_distinct(one => one)
    invariant every one in out {
      is_on_duty(one, conditions) and any earlier in 0..chain { drafts[earlier].technician == one }
    }

    technician = draft.technician
    on_duty = conditions.available
      .first_where(available => technician == available)
      .map(found => copy found)
    for visit in draft.ahead {
      invariant every task in tasks { is_from(drafts, task, conditions) }

      tasks.push(Task {
        visit,
        is_fixed: false,
        chain,
        technician: on_duty,
        is_owed: draft.is_owed,
      })
    }

    latest = draft.fixed.last() else continue
    if on_duty is none {
      closed.push(Chain { technician, stops: draft.fixed })
    } else {
      tasks.push(Task { visit: latest.visit, is_fixed: true, chain, technician })
      spec out = out + [technician]
    }
  }

  spec on_call = conditions.available.map(one => some(one))
  proof pigeonhole(out, one => one, on_call)
  tasks.sort_by(task => task.rank())
  (closed, tasks)
}

// Links the tasks into chains. If those outnumber the technicians, it first chooses which to cover.
fn cover_tasks(tasks: [Task], drafts: [Draft], conditions: Conditions) -> List<Chain> {
  spec held = held_in(drafts)
  proved require every task in tasks { is_from(drafts, task, conditions) }
  proved require tasks.count(task => task.is_fixed) <= conditions.available.size
  proved require linking.is_in_order(tasks)
  claim every chain in result { is_punctual(chain.stops, chain.technician, conditions) }
  claim has_one_chain_each(result, conditions)
    and has_work(result, duties_of(tasks), held, conditions)
  claim uses_fewest(result, duties_of(tasks), held, conditions)
  claim tasks.any(task => task.is_owed) or covers_most(result, duties_of(tasks), held, conditions)

  linked = link(tasks, conditions)
  if linked.size <= conditions.available.size {
    prove every rounds: List<List<Duty>> {
      if is_rival(rounds, duties_of(tasks), conditions) { all_in(rounds).size <= tasks.size }
    } by {
      duties.rounds_are_chains(tasks, conditions, rounds)
      pigeonhole_in_range(nodes_of(duties.as_chains(tasks, rounds)), at => at, 0, tasks.size)
    }

    return hand_out(tasks, linked, conditions.available, drafts, conditions)
  }

  (covered, uncovered) = triage.split(tasks, conditions)
  staffed = hand_out(covered, link(covered, conditions), conditions.available, drafts, conditions)
  unstaffed = hand_out(uncovered, link(uncovered, conditions), [], drafts, conditions)
  proof parts_join(staffed, unstaffed, covered, uncovered, tasks, held, conditions)
  staffed + unstaffed
}

fn hand_out(
  tasks: [Task],
  linked: [List<Size>],
  technicians: [Technician],
  drafts: [Draft],
  conditions: Conditions,
) -> List<Chain> {
  spec held = held_in(drafts)
  proved require covers(tasks, conditions, linked)
  proved require every task in tasks { is_from(drafts, task, conditions) }
  proved require linked.size <= technicians.size or every task in tasks { not task.is_fixed }
  proved require every technician in technicians { conditions.available.has(technician) }
  claim every chain in result { is_punctual(chain.stops, chain.technician, conditions) }
  claim result.size == linked.size and has_work(result, duties_of(tasks), held, conditions)
  claim if linked.size <= technicians.size { count_covered(result, held, conditions) == tasks.size }
  claim if technicians.is_empty() {
    every chain in result { chain.technician is none }
  }

  claim every one in conditions.available {
    result.count(chain => chain.technician == some(one)) <= technicians.count_of(one)
  }

  holders = linking.staff(tasks, linked, technicians)
  var chains = List<Chain>()
  for at, technician in holders {
    invariant chains.map(chain => chain.technician) == holders[..at]
    invariant work_in(chains, held, conditions) == duties_at(tasks, nodes_of(linked[..at]))
    invariant if linked.size <= technicians.size {
      count_covered(chains, held, conditions) == work_in(chains, held, conditions).size
    }

    prove if technician is some(one) { technicians.has(one) } by {
      if technician is some(one) {
        count_of_positive(holders, some(one))
        count_of_positive(technicians, one)
      }
    }

    chains.push(lay_out(tasks, linked[at], technician, drafts, conditions))
  }

  proof duties.cover_has_each_duty(tasks, linked)
  chains
}

// Turns one linked chain into stops, starting with any that are fixed.
fn lay_out(
  tasks: [Task],
  positions: [Size],
  technician: Technician?,
  drafts: [Draft],
  conditions: Conditions,
) -> Chain {
  spec held = held_in(drafts)
  proved require one_can_cover(tasks, conditions, positions)
  proved require every task in tasks { is_from(drafts, task, conditions) }
  proved require is_on_duty(technician, conditions) or every task in tasks { not task.is_fixed }
  claim result.technician == technician and is_punctual(result.stops, technician, conditions)
  claim duties_in(result.stops, technician, held, conditions) == duties_at(tasks, positions)

  var stops = List<Stop>()
  for at, position in positions {
    // The stops so far stand for just the tasks so far.
    invariant duties_in(stops, technician, held, conditions) == duties_at(tasks, positions[..at])
    invariant if at == 0 {
      stops.is_empty()
    } else {
      stops.last() is some(last)
        and tasks.get(positions[at - 1]) is some(task)
        and last.visit == task.visit
    }

    task = tasks[position]
    if task.is_fixed {
      stops.extend(drafts[task.chain].fixed)
    } else {
      stops.push(next_stop(stops, task.visit, conditions))
    }
  }

  Chain { technician, stops }
}

fn next_stop(stops: [Stop], visit: Visit, conditions: Conditions) -> Stop {
  previous = stops.last() else return Stop { visit, drive: 0 }
  drive = conditions.travel.between(previous.visit, visit) else panic("a link has a travel time")
  Stop { visit, drive }
}
