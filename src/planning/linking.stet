// Links a day's visits into the fewest chains, and gives each chain to a technician.
import ./cover { fewest_paths, has_each_once }
import ./duties { Duty, does_all, duties_of }
import ./visits { Conditions, Technician, Visit }

// A visit to link, with the chain and the technician that had it until now. One that `is_fixed`
// is where its technician is now, is driving to or is held for, so nothing can be put before it.
// One that `is_owed` has to be covered, even if leaving it out would cover more. It's being booked,
// or it's covered on a day that a booking would leave.
pub data Task {
  visit: Visit,
  is_fixed: Bool,
  chain: Size,
  technician: Technician?,
  is_owed: Bool = false,
} where is_fixed or visit.ending is none

// In this order, a task can only follow one that comes before it.
pub fn Task.rank(self) -> Int {
  if @is_fixed { -1 } else { @visit.window.earliest }
}

// Whenever the first inspector comes, the technician can see that inspection through, and drive to
// the next house by the time that its window opens. They needn't have left already.
pub spec fn is_in_time(first: Visit, next: Visit, conditions: Conditions) -> Bool {
  drive = conditions.travel.between(first, next) else return false
  conditions.now + drive < next.window.earliest
    and if first.ending is some(ending) {
      ending.at + drive <= next.window.earliest
    } else {
      every arrival in first.window.earliest..=first.window.latest {
        arrival + first.window.duration + drive <= next.window.earliest
      }
    }
}

pub spec fn one_can_cover(tasks: [Task], conditions: Conditions, chain: [Size]) -> Bool {
  every at in 1..chain.size {
    tasks.get(chain[at - 1]) is some(first)
      and tasks.get(chain[at]) is some(next)
      and not next.is_fixed
      and is_in_time(first.visit, next.visit, conditions)
  }
}

pub spec fn covers(tasks: [Task], conditions: Conditions, chains: [List<Size>]) -> Bool {
  has_each_once(chains, tasks.size)
    and every chain in chains { one_can_cover(tasks, conditions, chain) }
}

pub spec fn is_in_order(tasks: [Task]) -> Bool {
  every b in 0..tasks.size {
    every a in 0..b { tasks[a].rank() <= tasks[b].rank() }
  }
}

// Returns chains of positions in `tasks`, in the order of their first tasks.
pub fn link(tasks: [Task], conditions: Conditions) -> List<List<Size>> {
  proved require is_in_order(tasks)

  // Each visit is in one chain, and each chain works however late its inspectors come.
  claim covers(tasks, conditions, result)

  // That can't be done with fewer chains.
  claim every other: List<List<Size>> {
    if covers(tasks, conditions, other) { result.size <= other.size }
  }

  claim every rounds: List<List<Duty>> {
    if does_all(rounds, duties_of(tasks), conditions) { result.size <= rounds.size }
  }

  successors = find_successors(tasks, conditions)
  planned = List.filled_by(tasks.size, at => Size(at)).group_by(at => tasks[at].chain).values()

  // Several plans may be equally small, and letting some tasks pick a successor first chooses among
  // them. Those that aren't over go first, so that whoever has finished is released.
  first_picks = List.filled_by(tasks.size, at => {
    if tasks[at].visit.is_over(conditions.now) { List<Size>() } else { successors[at] }
  })

  chains = fewest_paths(successors, fewest_paths(first_picks, planned) + planned)
  prove every other: List<List<Size>> {
    if covers(tasks, conditions, other) { chains.size <= other.size }
  }

  prove every rounds: List<List<Duty>> {
    if does_all(rounds, duties_of(tasks), conditions) { chains.size <= rounds.size }
  } by {
    duties.rounds_are_a_cover(tasks, conditions, rounds)
  }

  chains
}

pub fn find_successors(tasks: [Task], conditions: Conditions) -> List<List<Size>> {
  claim result.size == tasks.size
  claim every first in 0..tasks.size {
    every next: Size {
      result[first].has(next)
        == (next < tasks.size and can_follow(tasks[first], tasks[next], conditions))
    }
  }

  positions = List.filled_by(tasks.size, at => Size(at))
  tasks.map(first => positions.filter(next => can_follow(first, tasks[next], conditions)))
}

fn can_follow(first: Task, next: Task, conditions: Conditions) -> Bool {
  claim result == (not next.is_fixed and is_in_time(first.visit, next.visit, conditions))
  claim if result { first.rank() < next.rank() }

  if next.is_fixed or first.visit.free_at() > next.visit.window.earliest { return false }
  drive = conditions.travel.between(first.visit, next.visit) else return false
  leave_by = next.visit.window.earliest - drive
  first.visit.free_at() <= leave_by and conditions.now < leave_by
}

// Returns each chain's technician, or none once they run out. A chain goes to whoever had its first
// visit, so that nobody is called out earlier than they expect, or else to whoever had another.
pub fn staff(tasks: [Task], chains: [List<Size>], available: [Technician]) -> List<Technician?> {
  claim result.size == chains.size
  claim every technician: Technician {
    result.count_of(some(technician)) <= available.count_of(technician)
  }

  claim if chains.size <= available.size {
    every technician in result { technician is not none }
  }

  var idle = copy available
  var chosen: List<Technician?> = List.filled(chains.size, none)
  for preference in Preference.all {
    for at, chain in chains {
      invariant is_shared_out(available, chosen, idle) and chosen.size == chains.size
      invariant preference is not :anyone
        or idle.is_empty()
        or every earlier in 0..at { chosen[earlier] is not none }

      if chosen[at] is not none { continue }
      found = idle.find_where(technician => match preference {
        :had_first_visit => tasks[chain[0]].technician == technician
        :had_any_visit => chain.any(task => tasks[task].technician == technician)
        :anyone => true
      })

      if found is some(position) { chosen[at] = idle.remove(position) }
    }
  }

  chosen
}

type Preference = had_first_visit | had_any_visit | anyone

spec fn is_shared_out(available: [Technician], chosen: [Technician?], idle: [Technician]) -> Bool {
  chosen.count(holder => holder is not none) + idle.size == available.size
    and every technician: Technician {
      chosen.count_of(some(technician)) + idle.count_of(technician)
        == available.count_of(technician)
    }
}
