// Why the heaviest choice is the best one. Its weight is its score, read as a three-digit number.
part of triage

spec fn are_weights(tasks: [Task], base: Int, keeps_promises: Bool, weights: [Int]) -> Bool {
  weights.size == tasks.size and every at in 0..tasks.size {
    weights[at] == as_number(score_of_one(tasks[at]), base, keeps_promises)
  }
}

spec fn score_of_one(task: Task) -> Score {
  if task.is_fixed { return Score { fixed: 1, ahead: 0, promised: 0 } }
  Score { fixed: 0, ahead: 1, promised: if is_promised(task) { 1 } else { 0 } }
}

spec fn as_number(digits: Score, base: Int, keeps_promises: Bool) -> Int {
  digits.fixed * base * base
    + if keeps_promises {
      digits.promised * base + digits.ahead
    } else {
      digits.ahead * base + digits.promised
    }
}

proof fn weight_is_score(
  tasks: [Task],
  base: Int,
  keeps_promises: Bool,
  weights: [Int],
  chosen: [Size],
) {
  require are_weights(tasks, base, keeps_promises, weights)
  claim packing.total(weights, chosen) == as_number(score(tasks, chosen), base, keeps_promises)

  if chosen.size > 0 {
    weight_is_score(tasks, base, keeps_promises, weights, chosen[..chosen.size - 1])
  }
}

proof fn no_digit_carries(tasks: [Task], chosen: [Size]) {
  require is_selection(chosen, tasks.size)
  claim 0
    <= score(tasks, chosen).promised
    <= score(tasks, chosen).ahead
    <= tasks.count(task => not task.is_fixed)

  ones = tasks.map(task => if task.is_fixed { 0 } else { 1 })
  packing.selection_is_within_sum(ones, chosen)
}

proof fn better_is_heavier(
  tasks: [Task],
  base: Int,
  keeps_promises: Bool,
  weights: [Int],
  a: [Size],
  b: [Size],
) {
  require base > tasks.count(task => not task.is_fixed),
    are_weights(tasks, base, keeps_promises, weights)
  require is_selection(a, tasks.size), is_selection(b, tasks.size)
  claim if is_better(score(tasks, a), score(tasks, b), keeps_promises) {
    packing.total(weights, a) > packing.total(weights, b)
  }

  weight_is_score(tasks, base, keeps_promises, weights, a)
  no_digit_carries(tasks, a)

  // The other weight is such a number too,
  weight_is_score(tasks, base, keeps_promises, weights, b)
  no_digit_carries(tasks, b)  // so they compare digit by digit.
  better_is_greater(score(tasks, a), score(tasks, b), base, keeps_promises)
}

proof fn better_is_greater(a: Score, b: Score, base: Int, keeps_promises: Bool) {
  require 0 <= a.promised <= a.ahead < base, 0 <= b.promised <= b.ahead < base
  claim if is_better(a, b, keeps_promises) {
    as_number(a, base, keeps_promises) > as_number(b, base, keeps_promises)
  }
}

proof fn score_counts_duties(tasks: [Task], chosen: [Size]) {
  require every at in chosen { at < tasks.size }
  claim score(tasks, chosen).fixed == count_fixed(duties_at(tasks, chosen))
  claim score(tasks, chosen).fixed + score(tasks, chosen).ahead == chosen.size

  if chosen.size > 0 { score_counts_duties(tasks, chosen[..chosen.size - 1]) }
}

// A chain for each task below `count` that's fixed.
spec fn staying_put(tasks: [Task], count: Int) -> [List<Size>] {
  require 0 <= count <= tasks.size <= 1 << 48
  decreases count

  if count == 0 { return [] }
  earlier = staying_put(tasks, count - 1)
  if tasks[count - 1].is_fixed { earlier + [[count - 1]] } else { earlier }
}

proof fn all_can_stay(tasks: [Task], conditions: Conditions, count: Int) {
  require 0 <= count <= tasks.size <= 1 << 48
  claim staying_put(tasks, count).size == tasks[..count].count(task => task.is_fixed)
  claim every chain in staying_put(tasks, count) { chain.size == 1 }
  claim is_selection(nodes_of(staying_put(tasks, count)), count)
  claim score(tasks, nodes_of(staying_put(tasks, count))).fixed == staying_put(tasks, count).size
  decreases count

  if count > 0 { all_can_stay(tasks, conditions, count - 1) }
}

// What `best_chains` claims.
spec fn is_best(tasks: [Task], conditions: Conditions, chains: [List<Size>]) -> Bool {
  can_staff(tasks, conditions, chains) and every other: List<List<Size>> {
    if can_staff(tasks, conditions, other) {
      not is_better(
        score(tasks, nodes_of(other)),
        score(tasks, nodes_of(chains)),
        tasks.any(task => task.is_owed),
      )
    }
  }
}

proof fn chosen_can_be_covered(
  tasks: [Task],
  conditions: Conditions,
  chains: [List<Size>],
  covered: [Task],
) {
  require can_staff(tasks, conditions, chains)
  require is_permutation(duties_at(tasks, nodes_of(chains)), duties_of(covered))
  claim covered.size == nodes_of(chains).size
  claim does_all(as_rounds(tasks, chains), duties_of(covered), conditions)

  duties.chains_are_rounds(tasks, conditions, chains)
}

// Staying put would otherwise be better.
proof fn fixed_are_chosen(
  tasks: [Task],
  conditions: Conditions,
  chains: [List<Size>],
  covered: [Task],
  uncovered: [Task],
) {
  require tasks.size <= 1 << 48, is_best(tasks, conditions, chains)
  require is_permutation(covered + uncovered, tasks)
  require is_permutation(duties_at(tasks, nodes_of(chains)), duties_of(covered))
  claim if tasks.count(task => task.is_fixed) <= conditions.available.size {
    every task in uncovered { not task.is_fixed }
  }

  chosen = nodes_of(chains)
  score_counts_duties(tasks, chosen)
  prove count_fixed(duties_of(covered)) + uncovered.count(task => task.is_fixed)
    == tasks.count(task => task.is_fixed)
  if tasks.count(task => task.is_fixed) <= conditions.available.size {
    all_can_stay(tasks, conditions, tasks.size)
  }
}

proof fn no_rival_covers_more(
  tasks: [Task],
  conditions: Conditions,
  chains: [List<Size>],
  rounds: [List<Duty>],
) {
  require tasks.size <= 1 << 48, is_best(tasks, conditions, chains)
  require is_rival(rounds, duties_of(tasks), conditions), not tasks.any(task => task.is_owed)
  claim all_in(rounds).size <= nodes_of(chains).size

  other = duties.as_chains(tasks, rounds)
  duties.rounds_are_chains(tasks, conditions, rounds)
  score_counts_duties(tasks, nodes_of(other))
  score_counts_duties(tasks, nodes_of(chains))
  ones = tasks.map(task => if task.is_fixed { 1 } else { 0 })
  packing.selection_is_within_sum(ones, nodes_of(chains))
  prove score(tasks, nodes_of(chains)).fixed == packing.total(ones, nodes_of(chains))
  prove tasks.count(task => task.is_fixed) == count_fixed(duties_of(tasks))
  prove can_staff(tasks, conditions, other)
  prove not is_better(score(tasks, nodes_of(other)), score(tasks, nodes_of(chains)), false)
}
