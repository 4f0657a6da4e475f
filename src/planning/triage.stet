// Chooses which visits to cover on a day with too few technicians.
import ./linking { Task, find_successors }
import ./packing { heaviest_paths }
import ./visits { Conditions }

// Returns the tasks to cover, and then the rest.
pub fn split(tasks: [Task], conditions: Conditions) -> (List<Task>, List<Task>) {
  chosen = choose(tasks, conditions).flat_map(chain => chain)
  var covered = List<Task>(), uncovered = List<Task>()
  for at, task in tasks {
    if chosen.has(at) { covered.push(task) } else { uncovered.push(task) }
  }

  (covered, uncovered)
}

// Returns the chains that the technicians should take, as positions in `tasks`.
fn choose(tasks: [Task], conditions: Conditions) -> List<List<Size>> {
  base = tasks.count(task => not task.has_begun) + 1
  is_booking = tasks.any(task => task.is_new)
  weights = tasks.map(task => weight(task, base, is_booking))
  heaviest_paths(find_successors(tasks, conditions), weights, conditions.available.size)
}

// Each aim is one digit of the total weight. `base` is too large for a digit to carry, so no gain
// in a lesser aim makes up for a loss in a greater one.
fn weight(task: Task, base: Int, is_booking: Bool) -> Int {
  if task.has_begun { return base * base }
  promised = if is_promised(task) { 1 } else { 0 }
  if is_booking { promised * base + 1 } else { base + promised }
}

// It's being booked, or it was with a technician who is still available.
fn is_promised(task: Task) -> Bool { task.is_new or task.technician is not none }
