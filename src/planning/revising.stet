// How a day's plan is revised. What has begun or is held stays with its technician, and the rest of
// the day is linked again.
part of plan

pub type Change =
  | add(Visit)
  | narrow(job: Text, to: Window)
  | end(job: Text, outcome: Outcome)
  | new_address(job: Text)

fn Change.ends_hold(self, held: Str, now: Int) -> Bool {
  match self {
    :end(job, _) => job == held
    :narrow(job, window) => job == held and not window.opens_soon(now)
    :add(_) | :new_address(_) => false
  }
}

// A technician's first visit is held in the last hour before it opens, since they may be on their
// way. Returns the jobs of those that are held now, and still are after these changes.
fn Plan.held_jobs(self, changes: [Change], conditions: Conditions) -> List<Text> {
  // Nothing else is excused from being planned again.
  claim every job in result {
    any chain in @chains {
      is_on_duty(chain.technician, conditions)
        and chain.stops[0].visit.job == job
        and 0 < chain.stops[0].visit.window.earliest - conditions.now <= 60
    }
  }

  now = conditions.now
  @chains
    .filter(chain => {
      first = chain.stops[0].visit
      first.window.opens_soon(now)
        and chain.split_at(now).begun.is_empty()
        and chain.technician is some(technician)
        and conditions.available.has(technician)
        and not changes.any(change => change.ends_hold(first.job, now))
    })
    .map(chain => chain.stops[0].visit.job)
}

pub fn Plan.revised(self, changes: [Change], conditions: Conditions) -> Plan {
  spec held = @held_jobs(changes, conditions)

  // Everyone is in time for each visit still to come, whenever the inspectors arrive.
  claim every chain in result.chains { is_punctual(chain.stops, chain.technician, conditions) }

  // Nobody is counted on to be in two places.
  claim has_one_chain_each(result.chains, conditions)

  // If the day can be covered, it is, by the fewest technicians.
  claim uses_fewest(result.chains, work_in(result.chains, held, conditions), held, conditions)

  // Otherwise it covers as many visits as it can. A booking has a rule of its own.
  claim if not changes.any(change => change is :add(_)) {
    covers_most(result.chains, work_in(result.chains, held, conditions), held, conditions)
  }

  now = conditions.now
  var drafts = @chains.map(chain => chain.split_at(now))
  for change in changes {
    invariant every draft in drafts { ends_with_begun(draft.begun, draft.technician, now) }
    invariant changes.any(other => other is :add(_)) or every draft in drafts { not draft.is_new }

    match change {
      :add(visit) =>
        drafts.push(Draft { technician: none, begun: [], ahead: [visit], is_new: true })
      :narrow(job, window) => for edit draft in drafts { draft.narrow(job, window, now) }
      :end(job, outcome) => for edit draft in drafts { draft.end(job, outcome, now) }
      :new_address(job) => for edit draft in drafts { draft.mark_old_address(job, now) }
    }
  }

  relink(drafts, @held_jobs(changes, conditions), conditions)
}

// Returns the plan with these visits, each in place of any that its job has booked, or none if they
// can't all be covered along with those that are covered now.
pub fn Plan.with_bookings(self, new: [Visit], conditions: Conditions) -> Plan? {
  moves = new.map(visit => Change.end(visit.job, :canceled))
  plan = @revised(moves + new.map(visit => Change.add(visit)), conditions)

  // If any plan covers them all, the planner has chosen one.
  may_be_uncovered = @uncovered_jobs().filter(job => new.all(visit => visit.job != job))
  if plan.uncovered_jobs().all(job => may_be_uncovered.has(job)) { plan } else { none }
}

// Whether the other visits that are covered now could all stay so, if these jobs' bookings left.
// Their chains may go by way of a visit that's uncovered now.
pub fn Plan.can_do_without(self, jobs: [Text], conditions: Conditions) -> Bool {
  var drafts = @chains.map(chain => chain.split_at(conditions.now))
  for edit draft in drafts {
    for job in jobs { draft.end(job, :canceled, conditions.now) }

    // As if it were being booked, so that keeping it comes before covering more.
    draft.is_new = draft.technician is not none
  }

  held = @held_jobs(jobs.map(job => Change.end(job, :canceled)), conditions)
  were_uncovered = @uncovered_jobs()
  relink(drafts, held, conditions).uncovered_jobs().all(job => were_uncovered.has(job))
}

// Returns what booking these visits for waiting jobs would start from: the chains that nobody can
// carry on, and the tasks to link. The new tasks' chains are numbered on from this plan's.
pub fn Plan.tasks_with(self, new: [Visit], conditions: Conditions) -> (List<Chain>, List<Task>) {
  claim linking.is_in_order(result.1)

  added = new.map(visit => Draft { technician: none, begun: [], ahead: [visit], is_new: true })
  drafts = @chains.map(chain => chain.split_at(conditions.now)) + added
  find_tasks(drafts, @held_jobs([], conditions), conditions)
}
