// One day's plan, and how it's revised. What has begun or is held stays with its technician, and
// the rest of the day is linked again.
part plan_claims, plan_proof

import ./duties { Duty, all_in, does_all, duties_at, duties_of, is_rival }
import ./linking { Task, covers, is_in_time, link, one_can_cover }
import ./packing { nodes_of }
import ./triage
import ./visits { Conditions, Ending, Minutes, Outcome, Technician, Visit, Window }

// `drive` is from the stop before. Technicians make their own way to a chain's first house.
pub data Stop { visit: Visit, drive: Minutes }

pub fn Stop.leave_by(self) -> Int { @visit.window.earliest - @drive }

// One person's day. It has no technician if too few are available.
pub data Chain { technician: Technician?, stops: List<Stop> }
  where stops.size > 0,
    every at in 1..stops.size { stops[at - 1].visit.free_at() <= stops[at].leave_by() }

pub data Plan { chains: List<Chain> = [] }

pub type Change =
  | add(Visit)
  | narrow(job: Text, to: Window)
  | end(job: Text, outcome: Outcome)
  | new_address(job: Text)

fn Change.ends_hold(self, held: Str, now: Int) -> Bool {
  match self {
    :end(job, _) => job == held
    :narrow(job, window) => job == held and not window.opens_soon(now)
    :add(_) | :new_address(_) => false
  }
}

// A technician's first visit is held in the last hour before it opens, since they may be on their
// way. Returns the jobs of those that are held now, and still are after these changes.
fn Plan.held_jobs(self, changes: [Change], conditions: Conditions) -> List<Text> {
  // Nothing else is excused from being planned again.
  claim every job in result {
    any chain in @chains {
      is_on_duty(chain.technician, conditions)
        and chain.stops[0].visit.job == job
        and 0 < chain.stops[0].visit.window.earliest - conditions.now <= 60
    }
  }

  now = conditions.now
  @chains
    .filter(chain => {
      first = chain.stops[0].visit
      first.window.opens_soon(now)
        and chain.split_at(now).begun.is_empty()
        and chain.technician is some(technician)
        and conditions.available.has(technician)
        and not changes.any(change => change.ends_hold(first.job, now))
    })
    .map(chain => chain.stops[0].visit.job)
}

pub fn Plan.revised(self, changes: [Change], conditions: Conditions) -> Plan {
  spec held = @held_jobs(changes, conditions)

  // Everyone is in time for each visit still to come, whenever the inspectors arrive.
  claim every chain in result.chains { is_punctual(chain.stops, chain.technician, conditions) }

  // Nobody is counted on to be in two places.
  claim has_one_chain_each(result.chains, conditions)

  // If the day can be covered, it is, by the fewest technicians.
  claim uses_fewest(result.chains, work_in(result.chains, held, conditions), held, conditions)

  // Otherwise it covers as many visits as it can. A booking has a rule of its own.
  claim if not changes.any(change => change is :add(_)) {
    covers_most(result.chains, work_in(result.chains, held, conditions), held, conditions)
  }

  now = conditions.now
  var drafts = @chains.map(chain => chain.split_at(now))
  for change in changes {
    invariant every draft in drafts { ends_with_begun(draft.begun, draft.technician, now) }
    invariant changes.any(other => other is :add(_)) or every draft in drafts { not draft.is_new }

    match change {
      :add(visit) =>
        drafts.push(Draft { technician: none, begun: [], ahead: [visit], is_new: true })
      :narrow(job, window) => for edit draft in drafts { draft.narrow(job, window, now) }
      :end(job, outcome) => for edit draft in drafts { draft.end(job, outcome, now) }
      :new_address(job) => for edit draft in drafts { draft.mark_old_address(job, now) }
    }
  }

  relink(drafts, @held_jobs(changes, conditions), conditions)
}

// Returns the plan with these visits, each in place of any that its job has booked, or none if they
// can't all be covered along with those that are covered now.
pub fn Plan.with_bookings(self, new: [Visit], conditions: Conditions) -> Plan? {
  moves = new.map(visit => Change.end(visit.job, :canceled))
  plan = @revised(moves + new.map(visit => Change.add(visit)), conditions)

  // If any plan covers them all, the planner has chosen one.
  may_be_uncovered = @uncovered_jobs().filter(job => new.all(visit => visit.job != job))
  if plan.uncovered_jobs().all(job => may_be_uncovered.has(job)) { plan } else { none }
}

// Whether the other visits that are covered now could all stay so, if these jobs' bookings left.
// Their chains may go by way of a visit that's uncovered now.
pub fn Plan.can_do_without(self, jobs: [Text], conditions: Conditions) -> Bool {
  var drafts = @chains.map(chain => chain.split_at(conditions.now))
  for edit draft in drafts {
    for job in jobs { draft.end(job, :canceled, conditions.now) }

    // As if it were being booked, so that keeping it comes before covering more.
    draft.is_new = draft.technician is not none
  }

  held = @held_jobs(jobs.map(job => Change.end(job, :canceled)), conditions)
  were_uncovered = @uncovered_jobs()
  relink(drafts, held, conditions).uncovered_jobs().all(job => were_uncovered.has(job))
}

// Returns what booking these visits for waiting jobs would start from: the chains that nobody can
// carry on, and the tasks to link. The new tasks' chains are numbered on from this plan's.
pub fn Plan.tasks_with(self, new: [Visit], conditions: Conditions) -> (List<Chain>, List<Task>) {
  claim linking.is_in_order(result.1)

  added = new.map(visit => Draft { technician: none, begun: [], ahead: [visit], is_new: true })
  drafts = @chains.map(chain => chain.split_at(conditions.now)) + added
  find_tasks(drafts, @held_jobs([], conditions), conditions)
}

pub fn Plan.visits(self) -> List<Visit> {
  @chains.flat_map(chain => chain.stops.map(stop => stop.visit))
}

// The inspections that still await a result.
pub fn Chain.booked(self) -> List<Visit> {
  @stops.filter(stop => stop.visit.ending is none).map(stop => stop.visit)
}

pub fn Plan.booked(self) -> List<Visit> { @chains.flat_map(chain => chain.booked()) }

pub fn Plan.uncovered_jobs(self) -> List<Text> {
  @chains
    .filter(chain => chain.technician is none)
    .flat_map(chain => chain.booked())
    .map(visit => visit.job)
}

pub fn Plan.is_short(self) -> Bool { not @uncovered_jobs().is_empty() }

pub fn Plan.stops_of(self, technician: Str) -> List<Stop> {
  @chains.filter(chain => chain.technician?.id == technician).flat_map(chain => chain.stops)
}

pub fn Plan.technicians_used(self) -> Int { @chains.count(chain => chain.technician is not none) }

// A chain that's being revised.
type Draft { technician: Technician?, begun: List<Stop>, ahead: List<Visit>, is_new: Bool = false }

// A visit begins when its technician has to leave for it. If it has none, that's when it opens.
fn Chain.split_at(self, now: Int) -> Draft {
  claim ends_with_begun(result.begun, result.technician, now)

  last_begun = @stops.find_last_where(stop => {
    begins = if @technician is none { stop.visit.window.earliest } else { stop.leave_by() }
    begins <= now or stop.visit.ending is not none  // The clock may have been set back.
  })

  count = if last_begun is some(at) { at + 1 } else { 0 }
  Draft {
    technician: @technician,
    begun: @stops[..count],
    ahead: @stops[count..].map(stop => stop.visit),
  }
}

// A visit that has begun is kept, since its technician's next drive starts from there.
fn Draft.end(edit self, job: Str, outcome: Outcome, now: Int) {
  proved require ends_with_begun(@begun, @technician, now)
  claim ends_with_begun(@begun, @technician, now)

  @ahead.retain(visit => not visit.is_booked_for(job))
  for edit stop in @begun {
    if not stop.visit.is_booked_for(job) { continue }

    // Someone who is still driving finishes the drive, and a late report doesn't make a visit
    // longer.
    at = now.clamp(stop.visit.window.earliest, stop.visit.window.worst_end())
    stop.visit.ending = Ending { outcome, at }
  }
}

fn Draft.narrow(edit self, job: Str, window: Window, now: Int) {
  proved require ends_with_begun(@begun, @technician, now)
  claim ends_with_begun(@begun, @technician, now)

  for edit visit in @ahead {
    if visit.is_booked_for(job) { visit.window = window }
  }

  at = @begun.find_where(stop => stop.visit.is_booked_for(job)) else return
  visit = @begun[at].visit
  if window.earliest <= max(now, visit.window.earliest) {
    @begun[at].visit.window = window
  } else {
    // There's no need to wait there now, and anyone may take the later window.
    @end(job, :postponed, now)
    @ahead.insert(0, Visit { ..visit, window, is_at_old_address: false })
  }
}

// Whoever has already left for this job may have gone to the wrong house.
fn Draft.mark_old_address(edit self, job: Str, now: Int) {
  proved require ends_with_begun(@begun, @technician, now)
  claim ends_with_begun(@begun, @technician, now)

  for edit stop in @begun {
    if stop.visit.job == job { stop.visit.is_at_old_address = true }
  }
}

fn relink(drafts: [Draft], held: [Text], conditions: Conditions) -> Plan {
  proved require every draft in drafts {
    ends_with_begun(draft.begun, draft.technician, conditions.now)
  }

  claim every chain in result.chains { is_punctual(chain.stops, chain.technician, conditions) }
  claim has_one_chain_each(result.chains, conditions)
  claim uses_fewest(result.chains, work_in(result.chains, held, conditions), held, conditions)
  claim if every draft in drafts { not draft.is_new } {
    covers_most(result.chains, work_in(result.chains, held, conditions), held, conditions)
  }

  (closed, tasks) = find_tasks(drafts, held, conditions)
  open = cover_tasks(tasks, drafts, held, conditions)
  spec parts = (closed, open)
  var chains = closed + open
  chains.sort_by(chain => (chain.stops[0].visit.window.earliest, chain.stops[0].visit.job[..]))
  proof still_best(chains, parts.0, parts.1, duties_of(tasks), held, conditions)
  Plan { chains }
}

// Returns the chains that nobody can carry on, and the tasks that make up the rest of the day.
fn find_tasks(drafts: [Draft], held: [Text], conditions: Conditions) -> (List<Chain>, List<Task>) {
  // No window is booked or widened so as to have opened, and nobody has two chains.
  require every draft in drafts {
    every visit in draft.ahead { not visit.window.has_opened(conditions.now) }
  }

  require every b in 0..drafts.size {
    every a in 0..b {
      drafts[b].technician is none or drafts[a].technician != drafts[b].technician
    }
  }

  // No job is booked twice, so a held one is only where it was held.
  require every draft in drafts {
    every at, visit in draft.ahead {
      not held.has(visit.job)
        or (at == 0
          and draft.begun.is_empty()
          and draft.technician is some(technician)
          and conditions.available.has(technician))
    }
  }

  proved require every draft in drafts {
    ends_with_begun(draft.begun, draft.technician, conditions.now)
  }

  claim every chain in result.0 { is_closed(chain, conditions) }
  claim every task in result.1 { is_from(drafts, task, held, conditions) }
  claim result.1.count(task => task.is_fixed) <= conditions.available.size
  claim linking.is_in_order(result.1)
  claim if every draft in drafts { not draft.is_new } { not result.1.any(task => task.is_new) }

  var closed = List<Chain>(), tasks = List<Task>()
  spec var out = List<Technician?>()  // Those who have a fixed task, of whom none comes twice.
  for chain, draft in drafts {
    // Each fixed task has an available technician of its own.
    invariant out.size == tasks.count(task => task.is_fixed) and out.all_distinct(one => one)
    invariant every one in out {
      is_on_duty(one, conditions) and any earlier in 0..chain { drafts[earlier].technician == one }
    }

    technician = draft.technician
    on_duty = conditions.available
      .first_where(available => technician == available)
      .map(found => copy found)
    for at, visit in draft.ahead {
      invariant every task in tasks { is_from(drafts, task, held, conditions) }
      invariant tasks.count(task => task.is_fixed)
        == out.size + if at > 0 and held.has(draft.ahead[0].job) { 1 } else { 0 }

      is_fixed = held.has(visit.job)
      tasks.push(Task { visit, is_fixed, chain, technician: on_duty, is_new: draft.is_new })
    }

    spec out = out
      + if draft.ahead.first() is some(first) and held.has(first.job) { [technician] } else { [] }

    latest = draft.begun.last() else continue
    if on_duty is none {
      closed.push(Chain { technician, stops: draft.begun })
    } else {
      tasks.push(Task { visit: latest.visit, is_fixed: true, chain, technician })
      spec out = out + [technician]
    }
  }

  spec on_call = conditions.available.map(one => some(one))
  proof pigeonhole(out, one => one, on_call)
  tasks.sort_by(task => task.rank())
  (closed, tasks)
}

// Links the tasks into chains. If those outnumber the technicians, it first chooses which to cover.
fn cover_tasks(
  tasks: [Task],
  drafts: [Draft],
  held: [Text],
  conditions: Conditions,
) -> List<Chain> {
  proved require every task in tasks { is_from(drafts, task, held, conditions) }
  proved require tasks.count(task => task.is_fixed) <= conditions.available.size
  proved require linking.is_in_order(tasks)
  claim every chain in result { is_punctual(chain.stops, chain.technician, conditions) }
  claim has_one_chain_each(result, conditions)
    and has_work(result, duties_of(tasks), held, conditions)
  claim uses_fewest(result, duties_of(tasks), held, conditions)
  claim tasks.any(task => task.is_new) or covers_most(result, duties_of(tasks), held, conditions)

  linked = link(tasks, conditions)
  if linked.size <= conditions.available.size {
    prove every rounds: List<List<Duty>> {
      if is_rival(rounds, duties_of(tasks), conditions) { all_in(rounds).size <= tasks.size }
    } by {
      duties.rounds_are_chains(tasks, conditions, rounds)
      pigeonhole_in_range(nodes_of(duties.as_chains(tasks, rounds)), at => at, 0, tasks.size)
    }

    return hand_out(tasks, linked, conditions.available, drafts, held, conditions)
  }

  (covered, uncovered) = triage.split(tasks, conditions)
  staffed =
    hand_out(covered, link(covered, conditions), conditions.available, drafts, held, conditions)
  unstaffed = hand_out(uncovered, link(uncovered, conditions), [], drafts, held, conditions)
  proof parts_join(staffed, unstaffed, covered, uncovered, tasks, held, conditions)
  staffed + unstaffed
}

fn hand_out(
  tasks: [Task],
  linked: [List<Size>],
  technicians: [Technician],
  drafts: [Draft],
  held: [Text],
  conditions: Conditions,
) -> List<Chain> {
  proved require covers(tasks, conditions, linked)
  proved require every task in tasks { is_from(drafts, task, held, conditions) }
  proved require linked.size <= technicians.size or every task in tasks { not task.is_fixed }
  proved require every technician in technicians { conditions.available.has(technician) }
  claim every chain in result { is_punctual(chain.stops, chain.technician, conditions) }
  claim result.size == linked.size and has_work(result, duties_of(tasks), held, conditions)
  claim if linked.size <= technicians.size { count_covered(result, held, conditions) == tasks.size }
  claim if technicians.is_empty() {
    every chain in result { chain.technician is none }
  }

  claim every one in conditions.available {
    result.count(chain => chain.technician == some(one)) <= technicians.count_of(one)
  }

  holders = linking.staff(tasks, linked, technicians)
  var chains = List<Chain>()
  for at, technician in holders {
    invariant chains.map(chain => chain.technician) == holders[..at]
    invariant work_in(chains, held, conditions) == duties_at(tasks, nodes_of(linked[..at]))
    invariant if linked.size <= technicians.size {
      count_covered(chains, held, conditions) == work_in(chains, held, conditions).size
    }

    prove if technician is some(one) { technicians.has(one) } by {
      if technician is some(one) {
        count_of_positive(holders, some(one))
        count_of_positive(technicians, one)
      }
    }

    chains.push(lay_out(tasks, linked[at], technician, drafts, held, conditions))
  }

  proof duties.cover_has_each_duty(tasks, linked)
  chains
}

// Turns one linked chain into stops, starting with any that have begun.
fn lay_out(
  tasks: [Task],
  positions: [Size],
  technician: Technician?,
  drafts: [Draft],
  held: [Text],
  conditions: Conditions,
) -> Chain {
  proved require one_can_cover(tasks, conditions, positions)
  proved require every task in tasks { is_from(drafts, task, held, conditions) }
  proved require is_on_duty(technician, conditions) or every task in tasks { not task.is_fixed }
  claim result.technician == technician and is_punctual(result.stops, technician, conditions)
  claim duties_in(result.stops, technician, held, conditions) == duties_at(tasks, positions)

  var stops = List<Stop>()
  for at, position in positions {
    // The stops so far stand for just the tasks so far.
    invariant duties_in(stops, technician, held, conditions) == duties_at(tasks, positions[..at])
    invariant if at == 0 {
      stops.is_empty()
    } else {
      stops.last() is some(last)
        and tasks.get(positions[at - 1]) is some(task)
        and last.visit == task.visit
    }

    // A held task is fixed too, but nothing in its draft has begun.
    task = tasks[position]
    if task.is_fixed and not drafts[task.chain].begun.is_empty() {
      stops.extend(drafts[task.chain].begun)
    } else {
      stops.push(next_stop(stops, task.visit, conditions))
    }
  }

  Chain { technician, stops }
}

fn next_stop(stops: [Stop], visit: Visit, conditions: Conditions) -> Stop {
  previous = stops.last() else return Stop { visit, drive: 0 }
  drive = conditions.travel.between(previous.visit, visit) else panic("a link has a travel time")
  Stop { visit, drive }
}
