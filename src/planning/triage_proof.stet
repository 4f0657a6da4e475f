// Why the heaviest choice is the best one. Its weight is its score, read as a three-digit number.
part of triage

spec fn are_weights(tasks: [Task], base: Int, is_booking: Bool, weights: [Int]) -> Bool {
  weights.size == tasks.size and every at in 0..tasks.size {
    weights[at] == as_number(score_of_one(tasks[at]), base, is_booking)
  }
}

spec fn score_of_one(task: Task) -> Score {
  if task.has_begun { return Score { begun: 1, ahead: 0, promised: 0 } }
  Score { begun: 0, ahead: 1, promised: if is_promised(task) { 1 } else { 0 } }
}

spec fn as_number(digits: Score, base: Int, is_booking: Bool) -> Int {
  digits.begun * base * base
    + if is_booking {
      digits.promised * base + digits.ahead
    } else {
      digits.ahead * base + digits.promised
    }
}

proof fn weight_is_score(
  tasks: [Task],
  base: Int,
  is_booking: Bool,
  weights: [Int],
  chosen: [Size],
) {
  require are_weights(tasks, base, is_booking, weights)
  claim packing.total(weights, chosen) == as_number(score(tasks, chosen), base, is_booking)

  if chosen.size > 0 {
    weight_is_score(tasks, base, is_booking, weights, chosen[..chosen.size - 1])
  }
}

proof fn no_digit_carries(tasks: [Task], chosen: [Size]) {
  require is_selection(chosen, tasks.size)
  claim 0
    <= score(tasks, chosen).promised
    <= score(tasks, chosen).ahead
    <= tasks.count(task => not task.has_begun)

  ones = tasks.map(task => if task.has_begun { 0 } else { 1 })
  packing.selection_is_within_sum(ones, chosen)
}

proof fn better_is_heavier(
  tasks: [Task],
  base: Int,
  is_booking: Bool,
  weights: [Int],
  a: [Size],
  b: [Size],
) {
  require base > tasks.count(task => not task.has_begun),
    are_weights(tasks, base, is_booking, weights)
  require is_selection(a, tasks.size), is_selection(b, tasks.size)
  claim if is_better(score(tasks, a), score(tasks, b), is_booking) {
    packing.total(weights, a) > packing.total(weights, b)
  }

  weight_is_score(tasks, base, is_booking, weights, a)
  no_digit_carries(tasks, a)
  weight_is_score(tasks, base, is_booking, weights, b)  // The other weight is such a number too,
  no_digit_carries(tasks, b)                            // so they compare digit by digit.
  better_is_greater(score(tasks, a), score(tasks, b), base, is_booking)
}

proof fn better_is_greater(a: Score, b: Score, base: Int, is_booking: Bool) {
  require 0 <= a.promised <= a.ahead < base, 0 <= b.promised <= b.ahead < base
  claim if is_better(a, b, is_booking) {
    as_number(a, base, is_booking) > as_number(b, base, is_booking)
  }
}
