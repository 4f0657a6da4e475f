// What's known of drafts and tasks on the way to the claims of `Plan.revised`.
part of plan

spec fn ends_with_begun(stops: [Stop], technician: Technician?, now: Int) -> Bool {
  stops.size == 0 or has_begun(stops[stops.size - 1], technician, now)
}

spec fn Draft.is_sound(self, conditions: Conditions) -> Bool {
  if @is_held {
    @fixed.size == 1 and is_on_duty(@technician, conditions)
  } else {
    ends_with_begun(@fixed, @technician, conditions.now)
  }
}

spec fn Draft.held_job(self) -> Text? {
  if @is_held and @fixed.size > 0 { some(@fixed[0].visit.job) } else { none }
}

spec fn Draft.gains_no_hold(self, before: Draft) -> Bool {
  @held_job() is none or @held_job() == before.held_job()
}

spec fn held_in(drafts: [Draft]) -> [Text] { drafts.filter_map(draft => draft.held_job()) }

// A fixed task is its draft's last fixed stop. Any other hasn't opened, and isn't held.
spec fn is_from(drafts: [Draft], task: Task, conditions: Conditions) -> Bool {
  is_held = held_in(drafts).has(task.visit.job)
  if not task.is_fixed {
    return conditions.now < task.visit.window.earliest and not is_held
  }

  draft = drafts.get(task.chain) else return false
  stop = draft.fixed.last() else return false
  stop.visit == task.visit
    and (has_begun(stop, draft.technician, conditions.now) or (is_held and draft.fixed.size == 1))
    and task.technician == draft.technician
    and is_on_duty(task.technician, conditions)
}

// A chain that nobody can carry on, and that has nothing still to come.
spec fn is_closed(chain: Chain, conditions: Conditions) -> Bool {
  not is_on_duty(chain.technician, conditions)
    and ends_with_begun(chain.stops, chain.technician, conditions.now)
}

// Whether the chains have just this work, in any order.
spec fn has_work(chains: [Chain], work: [Duty], held: [Text], conditions: Conditions) -> Bool {
  is_permutation(work_in(chains, held, conditions), work)
}

proof fn work_adds_up(chains: [Chain], held: [Text], conditions: Conditions, duty: Duty) {
  claim work_in(chains, held, conditions).count_of(duty) == chains.sum(
    chain => duties_in(chain.stops, chain.technician, held, conditions).count_of(duty)
  )

  if chains.size > 0 {
    work_adds_up(chains[..chains.size - 1], held, conditions, duty)
  }
}

proof fn closed_chains_add_nothing(
  closed: [Chain],
  open: [Chain],
  held: [Text],
  conditions: Conditions,
) {
  require every chain in closed { is_closed(chain, conditions) }
  claim work_in(closed + open, held, conditions) == work_in(open, held, conditions)
  claim count_covered(closed + open, held, conditions) == count_covered(open, held, conditions)
  claim count_staff(closed + open, conditions) == count_staff(open, conditions)
  claim if has_one_chain_each(open, conditions) { has_one_chain_each(closed + open, conditions) }

  prove count_staff(closed, conditions) == 0
}

proof fn order_makes_no_difference(a: [Chain], b: [Chain], held: [Text], conditions: Conditions) {
  require is_permutation(a, b)
  claim is_permutation(work_in(a, held, conditions), work_in(b, held, conditions))
  claim count_covered(a, held, conditions) == count_covered(b, held, conditions)
  claim count_staff(a, conditions) == count_staff(b, conditions)
  claim if has_one_chain_each(b, conditions) { has_one_chain_each(a, conditions) }

  (work_a, work_b) = (work_in(a, held, conditions), work_in(b, held, conditions))
  prove every duty in work_a + work_b { work_a.count_of(duty) == work_b.count_of(duty) } by {
    work_adds_up(a, held, conditions, duty)
  }
}

proof fn still_best(
  chains: [Chain],
  closed: [Chain],
  open: [Chain],
  work: [Duty],
  held: [Text],
  conditions: Conditions,
) {
  require is_permutation(chains, closed + open),
    every chain in closed { is_closed(chain, conditions) }
  require has_work(open, work, held, conditions)
  claim if has_one_chain_each(open, conditions) { has_one_chain_each(chains, conditions) }
  claim if uses_fewest(open, work, held, conditions) {
    uses_fewest(chains, work_in(chains, held, conditions), held, conditions)
  }

  claim if covers_most(open, work, held, conditions) {
    covers_most(chains, work_in(chains, held, conditions), held, conditions)
  }

  closed_chains_add_nothing(closed, open, held, conditions)
  order_makes_no_difference(chains, closed + open, held, conditions)
  saved = work_in(chains, held, conditions)
  permutation_transitive(saved, work_in(open, held, conditions), work)
  permutation_size(saved, work)
  prove every rounds: List<List<Duty>> {
    (if does_all(rounds, saved, conditions) { does_all(rounds, work, conditions) })
      and (if is_rival(rounds, saved, conditions) { is_rival(rounds, work, conditions) })
  }
}

proof fn parts_join(
  staffed: [Chain],
  unstaffed: [Chain],
  covered: [Task],
  uncovered: [Task],
  tasks: [Task],
  held: [Text],
  conditions: Conditions,
) {
  require has_work(staffed, duties_of(covered), held, conditions),
    has_work(unstaffed, duties_of(uncovered), held, conditions)
  require is_permutation(covered + uncovered, tasks),
    every chain in unstaffed { chain.technician is none }
  claim has_work(staffed + unstaffed, duties_of(tasks), held, conditions)
  claim count_covered(staffed + unstaffed, held, conditions)
    == count_covered(staffed, held, conditions)
  claim if has_one_chain_each(staffed, conditions) {
    has_one_chain_each(staffed + unstaffed, conditions)
  }

  prove duties_of(covered + uncovered) == duties_of(covered) + duties_of(uncovered)
}
