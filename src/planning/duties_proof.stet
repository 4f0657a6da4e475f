// How rounds of duties and chains of positions in a list of tasks stand for each other.
part of duties

// No proof uses a position that's out of range, so any duty will do for one.
pub spec fn duty_at(tasks: [Task], at: Size) -> Duty {
  if at < tasks.size { return duty_of(tasks[at]) }
  window = Window { earliest: 0, latest: 0, duration: 1 }
  Duty { visit: Visit { job: "", area: "", window }, is_fixed: false }
}

pub spec fn duties_at(tasks: [Task], positions: [Size]) -> List<Duty> {
  positions.map(at => duty_at(tasks, at))
}

// Finds a different position in `pool` for each duty.
spec fn pick(pool: [Duty?], wanted: [Duty]) -> [Size] {
  decreases wanted.size

  last = wanted.last() else return []
  at = pool.find_where(duty => duty == some(last)) else return []
  if at > 1 << 48 { return [] }
  pick(pool.with_item_at(at, none), wanted[..wanted.size - 1]) + [at]
}

proof fn picks_each(pool: [Duty?], wanted: [Duty]) {
  require pool.size <= 1 << 48
  require every duty in wanted { wanted.count_of(duty) <= pool.count_of(some(duty)) }
  claim pick(pool, wanted).size == wanted.size
  claim is_selection(pick(pool, wanted), pool.size)
  claim every at in 0..wanted.size { pool[pick(pool, wanted)[at]] == some(wanted[at]) }
  decreases wanted.size

  if wanted.last() is some(last) {
    earlier = wanted[..wanted.size - 1]
    if pool.find_where(duty => duty == some(last)) is some(at) {
      rest = pool.with_item_at(at, none)
      picks_each(rest, earlier)
    }
  }
}

// Cuts a list of positions into chains as long as these rounds.
spec fn regroup(positions: [Size], rounds: [List<Duty>]) -> [List<Size>] {
  decreases rounds.size

  last = rounds.last() else return []
  cut = max(positions.size - last.size, 0)
  regroup(positions[..cut], rounds[..rounds.size - 1]) + [copy positions[cut..]]
}

proof fn regroups_each(tasks: [Task], positions: [Size], rounds: [List<Duty>]) {
  require duties_at(tasks, positions) == all_in(rounds)
  claim nodes_of(regroup(positions, rounds)) == positions
  claim regroup(positions, rounds).size == rounds.size
  claim every at in 0..rounds.size {
    duties_at(tasks, regroup(positions, rounds)[at]) == rounds[at]
  }

  decreases rounds.size

  if rounds.last() is some(last) {
    earlier = rounds[..rounds.size - 1]
    cut = positions.size - last.size
    regroups_each(tasks, positions[..cut], earlier)
  }
}

proof fn chain_is_within(chains: [List<Size>], at: Int) {
  require 0 <= at < chains.size
  claim chains[at].size <= nodes_of(chains).size
  claim every node in chains[at] { nodes_of(chains).has(node) }

  earlier = chains[..chains.size - 1]
  if at < earlier.size { chain_is_within(earlier, at) }
}

pub spec fn as_chains(tasks: [Task], rounds: [List<Duty>]) -> [List<Size>] {
  regroup(pick(tasks.map(task => some(duty_of(task))), all_in(rounds)), rounds)
}

pub proof fn rounds_are_chains(tasks: [Task], conditions: Conditions, rounds: [List<Duty>]) {
  require tasks.size <= 1 << 48, does_some(rounds, duties_of(tasks), conditions)
  claim as_chains(tasks, rounds).size == rounds.size
  claim is_selection(nodes_of(as_chains(tasks, rounds)), tasks.size)
  claim duties_at(tasks, nodes_of(as_chains(tasks, rounds))) == all_in(rounds)
  claim every chain in as_chains(tasks, rounds) {
    chain.size <= tasks.size and one_can_cover(tasks, conditions, chain)
  }

  pool = tasks.map(task => some(duty_of(task)))
  prove every duty in all_in(rounds) {
    pool.count_of(some(duty)) == duties_of(tasks).count_of(duty)
  }

  picks_each(pool, all_in(rounds))
  positions = pick(pool, all_in(rounds))
  regroups_each(tasks, positions, rounds)
  pigeonhole_in_range(positions, at => at, 0, tasks.size)
  chains = as_chains(tasks, rounds)
  prove every at in 0..chains.size {
    chains[at].size <= tasks.size and one_can_cover(tasks, conditions, chains[at])
  } by {
    prove duties_at(tasks, chains[at]) == rounds[at]
    chain_is_within(chains, at)
  }
}

proof fn selection_counts(nodes: [Size], count: Int, node: Size) {
  require is_selection(nodes, count)
  claim nodes.count_of(node) == if nodes.has(node) { 1 } else { 0 }

  if nodes.size > 0 { selection_counts(nodes[..nodes.size - 1], count, node) }
}

pub proof fn rounds_are_a_cover(tasks: [Task], conditions: Conditions, rounds: [List<Duty>]) {
  require tasks.size <= 1 << 48, does_all(rounds, duties_of(tasks), conditions)
  claim as_chains(tasks, rounds).size == rounds.size
  claim every chain in as_chains(tasks, rounds) { chain.size <= tasks.size }
  claim covers(tasks, conditions, as_chains(tasks, rounds))

  rounds_are_chains(tasks, conditions, rounds)
  chains = as_chains(tasks, rounds)
  nodes = nodes_of(chains)
  pigeonhole_in_range(nodes, at => at, 0, tasks.size)
  prove every node: Size {
    chains.sum(chain => chain.count_of(node)) == if node < tasks.size { 1 } else { 0 }
  } by {
    selection_counts(nodes, tasks.size, node)
    cover.counts_add_up(chains, node)
  }
}

pub spec fn as_rounds(tasks: [Task], chains: [List<Size>]) -> [List<Duty>] {
  chains.map(chain => duties_at(tasks, chain))
}

pub proof fn chains_are_rounds(tasks: [Task], conditions: Conditions, chains: [List<Size>]) {
  require every chain in chains { one_can_cover(tasks, conditions, chain) }
  claim all_in(as_rounds(tasks, chains)) == duties_at(tasks, nodes_of(chains))
  claim every round in as_rounds(tasks, chains) { is_round(round, conditions) }

  if chains.last() is some(last) {
    earlier = chains[..chains.size - 1]
    chains_are_rounds(tasks, conditions, earlier)
  }
}

// Each of the numbers 0..count.
spec fn positions_to(count: Int) -> [Size] {
  require count <= 1 << 48
  claim result.size == max(count, 0)
  claim every at in 0..count { result[at] == at }
  decreases count

  if count <= 0 { [] } else { positions_to(count - 1) + [count - 1] }
}

// Two selections of the same positions have the same duties.
pub proof fn same_positions_same_duties(tasks: [Task], a: [Size], b: [Size]) {
  require is_selection(a, tasks.size), is_selection(b, tasks.size)
  require every at in a { b.has(at) }, every at in b { a.has(at) }
  claim is_permutation(duties_at(tasks, a), duties_at(tasks, b))

  prove every node in a + b { a.count_of(node) == b.count_of(node) }

  permutation_map(a, b, at => duty_at(tasks, at))
}

pub proof fn cover_has_each_duty(tasks: [Task], chains: [List<Size>]) {
  require tasks.size <= 1 << 48, has_each_once(chains, tasks.size)
  claim is_permutation(duties_at(tasks, nodes_of(chains)), duties_of(tasks))

  (nodes, all) = (nodes_of(chains), positions_to(tasks.size))
  prove every node in nodes + all { nodes.count_of(node) == all.count_of(node) } by {
    cover.counts_add_up(chains, node)
    prove if node < tasks.size { all[node] == node }
  }

  permutation_map(nodes, all, at => duty_at(tasks, at))
  prove duties_at(tasks, all) == duties_of(tasks)
}
