// The terms in which `Plan.revised` makes its claims. They read nothing but the plan that's saved.
part of plan

// Nobody leaves for an uncovered visit, so that only begins when its window opens.
spec fn has_begun(stop: Stop, technician: Technician?, now: Int) -> Bool {
  stop.visit.ending is not none
    or stop.visit.window.earliest <= now
    or (technician is not none and stop.visit.window.earliest - stop.drive <= now)
}

// Each drive that's still to be made has its real length, and ends by the time the window opens.
spec fn is_punctual(stops: [Stop], technician: Technician?, conditions: Conditions) -> Bool {
  if stops.size < 2 { return true }
  (previous, last) = (stops[stops.size - 2], stops[stops.size - 1])
  has_begun(last, technician, conditions.now)
    or (is_in_time(previous.visit, last.visit, conditions)
      and conditions.travel.between(previous.visit, last.visit) == some(last.drive)
      and is_punctual(stops[..stops.size - 1], technician, conditions))
}

spec fn is_on_duty(technician: Technician?, conditions: Conditions) -> Bool {
  technician is some(one) and conditions.available.has(one)
}
