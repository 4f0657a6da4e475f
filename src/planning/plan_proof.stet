// What's known of drafts and tasks on the way to the claims of `Plan.revised`.
part of plan

spec fn ends_with_begun(stops: [Stop], technician: Technician?, now: Int) -> Bool {
  stops.size == 0 or has_begun(stops[stops.size - 1], technician, now)
}

// The task is the last stop that its draft has begun, or else its window hasn't opened.
spec fn is_from(drafts: [Draft], task: Task, conditions: Conditions) -> Bool {
  if not task.has_begun { return conditions.now < task.visit.window.earliest }
  drafts.get(task.chain) is some(draft)
    and draft.begun.last() is some(stop)
    and stop.visit == task.visit
    and has_begun(stop, draft.technician, conditions.now)
    and task.technician == draft.technician
    and is_on_duty(task.technician, conditions)
}

// A chain that nobody can carry on, and that has nothing still to come.
spec fn is_closed(chain: Chain, conditions: Conditions) -> Bool {
  not is_on_duty(chain.technician, conditions)
    and ends_with_begun(chain.stops, chain.technician, conditions.now)
}
