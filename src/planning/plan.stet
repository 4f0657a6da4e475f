// One day's plan, and how it's revised. What has begun stays with its technician, and the rest of
// the day is linked again.
import ./linking { Task, link }
import ./triage
import ./visits { Conditions, Ending, Minutes, Outcome, Technician, Visit, Window }

// `drive` is from the stop before. Technicians make their own way to a chain's first house.
pub data Stop { visit: Visit, drive: Minutes }

pub fn Stop.leave_by(self) -> Int { @visit.window.earliest - @drive }

// One person's day. It has no technician if too few are available.
pub data Chain { technician: Technician?, stops: List<Stop> }
  where stops.size > 0,
    every at in 1..stops.size { stops[at - 1].visit.free_at() <= stops[at].leave_by() }

pub data Plan { chains: List<Chain> = [] }

pub type Change = add(Visit) | narrow(job: Text, to: Window) | end(job: Text, outcome: Outcome)

pub fn Plan.revised(self, changes: [Change], conditions: Conditions) -> Plan {
  now = conditions.now
  var drafts = @chains.map(chain => chain.split_at(now))
  for change in changes {
    match change {
      :add(visit) =>
        drafts.push(Draft { technician: none, begun: [], ahead: [visit], is_new: true })
      :narrow(job, window) => for edit draft in drafts { draft.narrow(job, window, now) }
      :end(job, outcome) => for edit draft in drafts { draft.end(job, outcome, now) }
    }
  }

  relink(drafts, conditions)
}

pub fn Plan.visits(self) -> List<Visit> {
  @chains.flat_map(chain => chain.stops.map(stop => stop.visit))
}

// The inspections that still await a result.
pub fn Chain.booked(self) -> List<Visit> {
  @stops.filter(stop => stop.visit.ending is none).map(stop => stop.visit)
}

pub fn Plan.booked(self) -> List<Visit> { @chains.flat_map(chain => chain.booked()) }

pub fn Plan.uncovered_jobs(self) -> List<Text> {
  @chains
    .filter(chain => chain.technician is none)
    .flat_map(chain => chain.booked())
    .map(visit => visit.job)
}

pub fn Plan.is_short(self) -> Bool { not @uncovered_jobs().is_empty() }

pub fn Plan.stops_of(self, technician: Str) -> List<Stop> {
  @chains.filter(chain => chain.technician?.id == technician).flat_map(chain => chain.stops)
}

pub fn Plan.technicians_used(self) -> Int { @chains.count(chain => chain.technician is not none) }

// A chain that's being revised.
type Draft { technician: Technician?, begun: List<Stop>, ahead: List<Visit>, is_new: Bool = false }

// A visit begins when its technician has to leave for it. If it has none, that's when it opens.
fn Chain.split_at(self, now: Int) -> Draft {
  last_begun = @stops.find_last_where(stop => {
    begins = if @technician is none { stop.visit.window.earliest } else { stop.leave_by() }
    begins <= now or stop.visit.ending is not none  // The clock may have been set back.
  })

  count = if last_begun is some(at) { at + 1 } else { 0 }
  Draft {
    technician: @technician,
    begun: @stops[..count],
    ahead: @stops[count..].map(stop => stop.visit),
  }
}

// A visit that has begun is kept, since its technician's next drive starts from there.
fn Draft.end(edit self, job: Str, outcome: Outcome, now: Int) {
  @ahead.retain(visit => not visit.is_booked_for(job))
  for edit stop in @begun {
    if not stop.visit.is_booked_for(job) { continue }

    // Someone who is still driving finishes the drive, and a late report doesn't make a visit
    // longer.
    at = now.clamp(stop.visit.window.earliest, stop.visit.window.worst_end())
    stop.visit.ending = Ending { outcome, at }
  }
}

fn Draft.narrow(edit self, job: Str, window: Window, now: Int) {
  for edit visit in @ahead {
    if visit.is_booked_for(job) { visit.window = window }
  }

  at = @begun.find_where(stop => stop.visit.is_booked_for(job)) else return
  visit = @begun[at].visit
  if window.earliest <= max(now, visit.window.earliest) {
    @begun[at].visit.window = window
  } else {
    // There's no need to wait there now, and anyone may take the later window.
    @end(job, :postponed, now)
    @ahead.insert(0, Visit { ..visit, window })
  }
}

fn relink(drafts: [Draft], conditions: Conditions) -> Plan {
  var chains = List<Chain>(), tasks = List<Task>()
  for chain, draft in drafts {
    technician = draft.technician
    on_duty = conditions.available
      .first_where(available => technician == available)
      .map(found => copy found)
    for visit in draft.ahead {
      tasks.push(Task { visit, has_begun: false, chain, technician: on_duty, is_new: draft.is_new })
    }

    latest = draft.begun.last() else continue
    if on_duty is none {
      chains.push(Chain { technician, stops: draft.begun })  // Nobody can carry on from here.
    } else {
      tasks.push(Task { visit: latest.visit, has_begun: true, chain, technician })
    }
  }

  tasks.sort_by(task => task.rank())
  linked = link(tasks, conditions)
  if linked.size <= conditions.available.size {
    chains += hand_out(tasks, linked, conditions.available, drafts, conditions)
  } else {
    (covered, uncovered) = triage.split(tasks, conditions)
    chains += hand_out(covered, link(covered, conditions), conditions.available, drafts, conditions)
    chains += hand_out(uncovered, link(uncovered, conditions), [], drafts, conditions)
  }

  chains.sort_by(chain => (chain.stops[0].visit.window.earliest, chain.stops[0].visit.job[..]))
  Plan { chains }
}

fn hand_out(
  tasks: [Task],
  linked: [List<Size>],
  technicians: [Technician],
  drafts: [Draft],
  conditions: Conditions,
) -> List<Chain> {
  var chains = List<Chain>()
  for at, technician in linking.staff(tasks, linked, technicians) {
    var stops = List<Stop>()
    for position in linked[at] {
      task = tasks[position]
      if task.has_begun {
        stops.extend(drafts[task.chain].begun)
      } else {
        stops.push(next_stop(stops, task.visit, conditions))
      }
    }

    chains.push(Chain { technician, stops })
  }

  chains
}

fn next_stop(stops: [Stop], visit: Visit, conditions: Conditions) -> Stop {
  previous = stops.last() else return Stop { visit, drive: 0 }
  drive = conditions.travel.between(previous.visit, visit) else panic("a link has a travel time")
  Stop { visit, drive }
}
