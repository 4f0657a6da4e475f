// The words in which claims compare a plan with every other way to share out a day's work. They
// speak of visits, and not of positions in a list, so they mean the same before and after linking.
part duties_proof

import ./cover { has_each_once }
import ./linking { Task, covers, is_in_time, one_can_cover }
import ./packing { is_selection, nodes_of }
import ./visits { Conditions, Visit, Window }

// A visit that's still to come, or the one that a technician on duty is at, is driving to or is
// held for.
pub spec data Duty { visit: Visit, is_fixed: Bool }

pub spec fn duty_of(task: Task) -> Duty { Duty { visit: task.visit, is_fixed: task.is_fixed } }

pub spec fn duties_of(tasks: [Task]) -> [Duty] { tasks.map(task => duty_of(task)) }

// One person can do these in turn, whenever the inspectors arrive.
pub spec fn is_round(round: [Duty], conditions: Conditions) -> Bool {
  every at in 1..round.size {
    not round[at].is_fixed and is_in_time(round[at - 1].visit, round[at].visit, conditions)
  }
}

pub spec fn all_in(rounds: [List<Duty>]) -> [Duty] { rounds.flat_map(round => round) }

// Each round works, and between them they have some of this work, and none of it twice.
pub spec fn does_some(rounds: [List<Duty>], work: [Duty], conditions: Conditions) -> Bool {
  (every round in rounds { is_round(round, conditions) }) and is_part_of(all_in(rounds), work)
}

pub spec fn does_all(rounds: [List<Duty>], work: [Duty], conditions: Conditions) -> Bool {
  does_some(rounds, work, conditions) and all_in(rounds).size == work.size
}

pub spec fn is_part_of(part: [Duty], whole: [Duty]) -> Bool {
  every duty in part { part.count_of(duty) <= whole.count_of(duty) }
}

pub spec fn count_fixed(work: [Duty]) -> Int { work.count(duty => duty.is_fixed) }

// The available technicians could take these rounds, and would leave no visit that's fixed.
pub spec fn is_rival(rounds: [List<Duty>], work: [Duty], conditions: Conditions) -> Bool {
  does_some(rounds, work, conditions)
    and rounds.size <= conditions.available.size
    and count_fixed(all_in(rounds)) == count_fixed(work)
}
