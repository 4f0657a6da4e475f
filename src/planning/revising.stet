// How a day's plan is revised. What has begun or is held stays with its technician, and the rest of
// the day is linked again.
part of plan

pub type Change =
  | add(Visit)
  | narrow(job: Text, to: Window)
  | end(job: Text, outcome: Outcome)
  | new_address(job: Text)

pub fn Plan.revised(self, changes: [Change], conditions: Conditions) -> Plan {
  // `Plan.drafts` has the claim on which visits these can be.
  spec held = held_in(@drafts(changes, conditions))

  // Everyone is in time for each visit still to come, whenever the inspectors arrive.
  claim every chain in result.chains { is_punctual(chain.stops, chain.technician, conditions) }

  // Nobody is counted on to be in two places.
  claim has_one_chain_each(result.chains, conditions)

  // If the day can be covered, it is, by the fewest technicians.
  claim uses_fewest(result.chains, work_in(result.chains, held, conditions), held, conditions)

  // Otherwise it covers as many visits as it can. A booking has a rule of its own.
  claim if not changes.any(change => change is :add(_)) {
    covers_most(result.chains, work_in(result.chains, held, conditions), held, conditions)
  }

  relink(@drafts(changes, conditions), conditions)
}

// Returns the plan with these visits, each in place of any that its job has booked, or none if they
// can't all be covered along with those that are covered now.
pub fn Plan.with_bookings(self, new: [Visit], conditions: Conditions) -> Plan? {
  moves = new.map(visit => Change.end(visit.job, :canceled))
  plan = @revised(moves + new.map(visit => Change.add(visit)), conditions)

  // If any plan covers them all, the planner has chosen one.
  may_be_uncovered = @uncovered_jobs().filter(job => new.all(visit => visit.job != job))
  if plan.uncovered_jobs().all(job => may_be_uncovered.has(job)) { plan } else { none }
}

// Whether the other visits that are covered now could all stay so, if these jobs' bookings left.
// Their chains may go by way of a visit that's uncovered now.
pub fn Plan.can_do_without(self, jobs: [Text], conditions: Conditions) -> Bool {
  var drafts = @drafts(jobs.map(job => Change.end(job, :canceled)), conditions)
  for edit draft in drafts { draft.is_owed = draft.technician is not none }
  were_uncovered = @uncovered_jobs()
  relink(drafts, conditions).uncovered_jobs().all(job => were_uncovered.has(job))
}

// Returns what booking these visits for waiting jobs would start from: the chains that nobody can
// carry on, and the tasks to link. Only the new tasks are owed, and their chains are numbered on
// from this plan's.
pub fn Plan.tasks_with(self, new: [Visit], conditions: Conditions) -> (List<Chain>, List<Task>) {
  claim linking.is_in_order(result.1)

  find_tasks(@drafts(new.map(visit => Change.add(visit)), conditions), conditions)
}
