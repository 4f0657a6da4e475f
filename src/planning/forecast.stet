// Says how many technicians a day would use with any set of the visits that it's offered. It only
// counts chains, which is much faster than revising the plan for each set.
import ./cover { fewest_paths, leads_forward }
import ./linking
import ./plan { Plan }
import ./visits { Conditions, Visit }

pub type Forecast {
  available: Size,
  on_duty_now: Int,  // those of them who have a chain
  all_visits: Graph,
  with_stand_ins: Graph,
  stand_ins: Size,
}

pub fn Forecast.new(plan: Plan, offered: [Visit], conditions: Conditions) -> Forecast {
  (closed, tasks) = plan.tasks_with(offered, conditions)
  successors = linking.find_successors(tasks, conditions)
  nodes = List.filled_by(tasks.size, at => Size(at))
  offers = nodes.filter(at => tasks[at].is_owed).sorted_by(at => tasks[at].chain)
  uncovered = nodes.filter(at => tasks[at].technician is none and not tasks[at].is_owed)
  Forecast {
    available: conditions.available.size,
    on_duty_now: plan.technicians_used() - closed.count(chain => chain.technician is not none),
    all_visits: Graph(successors, offers),
    with_stand_ins: Graph(add_stand_ins(successors, uncovered), shifted(offers, uncovered.size)),
    stand_ins: uncovered.size,
  }
}

// `taken` says which of the offered visits to book. Returns how many more technicians the day would
// use, or none if they couldn't cover those and every visit that's covered now. A visit can join
// two chains, so a larger set may fit where a smaller one doesn't, and the result may be negative.
pub fn Forecast.extra_staff(self, taken: [Bool]) -> Int? {
  if not taken.has(true) { return 0 }
  needed = @all_visits.count_chains(taken)
  if needed > @available
      and (@stand_ins == 0 or @with_stand_ins.count_chains(taken) > @available + @stand_ins) {
    return none
  }

  min(needed, @available) - @on_duty_now
}

// An uncovered visit needn't be covered, but it can't be left out, since it may be the only way
// between two others. So each gets an imaginary technician, whose node comes first and takes over
// its successors. The stand-in either stays with that visit, or else a real chain ends there, and
// the stand-in's is the rest of it. Either way, there's one more chain than is really needed.
fn add_stand_ins(successors: [List<Size>], uncovered: [Size]) -> List<List<Size>> {
  proved require leads_forward(successors)
  claim leads_forward(result)

  count = uncovered.size
  List.filled_by(count + successors.size, node => {
    if node < count {
      shifted([uncovered[node]] + successors[uncovered[node]], count)
    } else if uncovered.has(node - count) {
      List<Size>()
    } else {
      shifted(successors[node - count], count)
    }
  })
}

fn shifted(nodes: [Size], by: Size) -> List<Size> {
  claim result.size == nodes.size and every at in 0..nodes.size { result[at] == nodes[at] + by }

  nodes.map(node => Size(node + by))
}

// `offers` has each offered visit's node. `planned` has the fewest paths with no offer taken, from
// which each count has only a few links to find.
type Graph { successors: List<List<Size>>, offers: List<Size>, planned: List<List<Size>> = [] }
  claim leads_forward(@successors)

fn Graph.new(successors: [List<Size>], offers: [Size]) -> Graph {
  proved require leads_forward(successors)

  var graph = Graph { successors, offers }
  graph.planned = graph.paths(List.filled(offers.size, false))
  graph
}

fn Graph.count_chains(self, taken: [Bool]) -> Int {
  @paths(taken).size - taken.count(is_taken => not is_taken)
}

// An offer that isn't taken has no links, and so is a path by itself.
fn Graph.paths(self, taken: [Bool]) -> List<List<Size>> {
  var is_linked = List.filled(@successors.size, true)
  for at, node in @offers { is_linked[node] = taken[at] }
  successors = List.filled_by(@successors.size, node => {
    if is_linked[node] { @successors[node].filter(next => is_linked[next]) } else { List<Size>() }
  })

  fewest_paths(successors, @planned)
}
