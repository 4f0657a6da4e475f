// Chooses which visits to cover on a day with too few technicians.
part triage_proof

import ./duties { Duty, all_in, as_rounds, count_fixed, does_all, duties_at, duties_of, is_rival }
import ./linking { Task, find_successors, is_in_order, one_can_cover }
import ./packing { heaviest_paths, is_selection, nodes_of }
import ./visits { Conditions }

// Returns the tasks to cover, and then the rest.
pub fn split(tasks: [Task], conditions: Conditions) -> (List<Task>, List<Task>) {
  claim is_permutation(result.0 + result.1, tasks)
  claim if is_in_order(tasks) { is_in_order(result.0) and is_in_order(result.1) }

  // The technicians can cover the first list.
  claim any rounds: List<List<Duty>> {
    does_all(rounds, duties_of(result.0), conditions) and rounds.size <= conditions.available.size
  }

  // It has all that's fixed, if there's a technician for each of those.
  claim if tasks.count(task => task.is_fixed) <= conditions.available.size {
    every task in result.1 { not task.is_fixed }
  }

  // Unless some are owed, they couldn't cover more without leaving a visit that's fixed.
  claim every rounds: List<List<Duty>> {
    if is_rival(rounds, duties_of(tasks), conditions) and not tasks.any(task => task.is_owed) {
      all_in(rounds).size <= result.0.size
    }
  }

  chains = best_chains(tasks, conditions)
  chosen = chains.flat_map(chain => chain)
  var covered = List<Task>(), uncovered = List<Task>()
  spec var kept = List<Size>()
  for at, task in tasks {
    invariant is_permutation(covered + uncovered, tasks[..at])
    invariant is_selection(kept, at) and duties_of(covered) == duties_at(tasks, kept)
    invariant every node in chosen { node >= at or kept.has(node) }

    if chosen.has(at) {
      covered.push(task)
      spec kept = kept + [at]
    } else {
      uncovered.push(task)
    }
  }

  proof duties.same_positions_same_duties(tasks, chosen, kept)
  proof chosen_can_be_covered(tasks, conditions, chains, covered)
  proof fixed_are_chosen(tasks, conditions, chains, covered, uncovered)
  prove every rounds: List<List<Duty>> {
    if is_rival(rounds, duties_of(tasks), conditions) and not tasks.any(task => task.is_owed) {
      all_in(rounds).size <= covered.size
    }
  } by {
    no_rival_covers_more(tasks, conditions, chains, rounds)
  }

  (covered, uncovered)
}

// There's a technician for each chain, each chain works, and no visit is in two.
spec fn can_staff(tasks: [Task], conditions: Conditions, chains: [List<Size>]) -> Bool {
  chains.size <= conditions.available.size
    and is_selection(nodes_of(chains), tasks.size)
    and every chain in chains { one_can_cover(tasks, conditions, chain) }
}

// It's owed, or it was with a technician who is still available.
spec fn is_promised(task: Task) -> Bool { task.is_owed or task.technician is not none }

// How many of the chosen visits are fixed, how many aren't, and how many of those are promised.
spec data Score { fixed: Int, ahead: Int, promised: Int }

spec fn score(tasks: [Task], chosen: [Size]) -> Score {
  Score {
    fixed: chosen.count(at => tasks.get(at) is some(task) and task.is_fixed),
    ahead: chosen.count(at => tasks.get(at) is some(task) and not task.is_fixed),
    promised: chosen.count(
      at => tasks.get(at) is some(task) and not task.is_fixed and is_promised(task)
    ),
  }
}

// A booking mustn't cost another visit its cover, so if any task is owed, the promises outrank the
// count.
spec fn is_better(a: Score, b: Score, keeps_promises: Bool) -> Bool {
  if a.fixed != b.fixed {
    a.fixed > b.fixed
  } else if keeps_promises {
    a.promised > b.promised or (a.promised == b.promised and a.ahead > b.ahead)
  } else {
    a.ahead > b.ahead or (a.ahead == b.ahead and a.promised > b.promised)
  }
}

// Returns the chains that the technicians should take, as positions in `tasks`.
fn best_chains(tasks: [Task], conditions: Conditions) -> List<List<Size>> {
  claim can_staff(tasks, conditions, result)

  // No other chains that work are better.
  claim every other: List<List<Size>> {
    if can_staff(tasks, conditions, other) {
      not is_better(
        score(tasks, nodes_of(other)),
        score(tasks, nodes_of(result)),
        tasks.any(task => task.is_owed),
      )
    }
  }

  base = tasks.count(task => not task.is_fixed) + 1
  keeps_promises = tasks.any(task => task.is_owed)
  weights = tasks.map(task => weight(task, base, keeps_promises))
  successors = find_successors(tasks, conditions)
  chains = heaviest_paths(successors, weights, conditions.available.size)
  prove every other: List<List<Size>> {
    if can_staff(tasks, conditions, other) {
      not is_better(score(tasks, nodes_of(other)), score(tasks, nodes_of(chains)), keeps_promises)
    }
  } by {
    better_is_heavier(tasks, base, keeps_promises, weights, nodes_of(other), nodes_of(chains))
  }

  chains
}

// Each aim is one digit of the total weight. `base` is too large for a digit to carry, so no gain
// in a lesser aim makes up for a loss in a greater one.
fn weight(task: Task, base: Int, keeps_promises: Bool) -> Int {
  if task.is_fixed { return base * base }
  promised = if task.is_owed or task.technician is not none { 1 } else { 0 }
  if keeps_promises { promised * base + 1 } else { base + promised }
}
