// What `State.rules` asks of each day's staffing, so that a route can't forget to pass on good
// news. Planning every day again would take as long as the change itself, so these look for one
// step that would improve the plan: a technician to spare, or one more visit to cover.
part of state

// The days whose plans, travel times or available technicians this change has edited. Any other may
// rightly keep a plan that an older build made.
fn dates_for_staffing_rules(before: State, after: State, now: Moment) -> List<Date> {
  var dates = Set<Date>()
  for_each_change(before.plans, after.plans, (date, _, _) => dates.add(date))
  for_each_change(before.days_off, after.days_off, ((_, date), _, _) => dates.add(date))
  if not after.has_same_roster_and_travel(before) {
    dates.extend(after.plans.all().from(calendar.date_of(now)).keys())
  }

  dates.keys()
}

// The jobs that were held before this change and still are. A first house that it has only just
// given to someone could have gone to another.
fn lasting_holds(before: State, after: State, date: Date, now: Int) -> List<Text> {
  were_held = before.holds(date, now)
  after.holds(date, now).filter(hold => were_held.has(hold)).map(hold => hold.job)
}

// A visit that's still to come, or the one that its technician is at or is held for. `previous` is
// the position of the one before it in its chain.
type Call { visit: Visit, is_ahead: Bool, previous: Size?, is_last: Bool }

// The rest of a day. `links` remembers which calls can follow which, since a travel time is slow to
// look up.
type Staffing { now: Int, covered: Size, calls: List<Call>, links: List<List<Bool?>> }

// Lists the calls of the technicians who are available, and then each uncovered one by itself.
fn Staffing.new(state: State, date: Date, now: Int, held: [Text]) -> Staffing {
  var calls = List<Call>(), uncovered = List<Call>()
  for chain in state.plan(date).chains {
    current = chain.stops.find_last_where(stop => {
      begins = if chain.technician is none { stop.visit.window.earliest } else { stop.leave_by() }
      begins <= now or stop.visit.ending is not none or held.has(stop.visit.job)
    })

    is_on_duty = chain.technician is some(technician) and state.is_available(technician.id, date)
    first = current else 0
    for at in first..chain.stops.size {
      (visit, is_ahead) = (chain.stops[at].visit, current != at)
      if is_on_duty {
        previous: Size? = if at == first { none } else { calls.size - 1 }
        calls.push(Call { visit, is_ahead, previous, is_last: at == chain.stops.size - 1 })
      } else if is_ahead {
        uncovered.push(Call { visit, is_ahead, previous: none, is_last: true })
      }
    }
  }

  count = calls.size + uncovered.size
  links: List<List<Bool?>> = List.filled(count, List.filled(count, none))
  Staffing { now, covered: calls.size, calls: calls + uncovered, links }
}

fn Staffing.can_spare_someone(edit self, state: State) -> Bool {
  @can_save_a_chain(state, List.filled_by(@covered, at => Size(at)))
}

// Whether an uncovered visit could be covered along with all of those that are.
fn Staffing.can_cover_another(edit self, state: State, date: Date) -> Bool {
  available = state.roster().count(technician => state.is_available(technician.id, date))
  has_idle_technician = @calls[..@covered].count(call => call.is_last) < available
  for extra in @covered..@calls.size {
    among = List.filled_by(@covered, at => Size(at)) + [Size(extra)]
    if has_idle_technician or @can_save_a_chain(state, among) { return true }
  }

  false
}

// Gives the end of some chain a call to go on to. Whoever had that call then needs another, and so
// on. These calls fit in fewer chains just if that can end at the start of one (Berge's lemma).
fn Staffing.can_save_a_chain(edit self, state: State, among: [Size]) -> Bool {
  var ends = among.filter(at => @calls[at].is_last)
  var untried = among.filter(at => @calls[at].is_ahead)
  while ends.pop() is some(end) {
    for at in reverse 0..untried.size {
      if not @can_follow(state, end, untried[at]) { continue }
      ends.push(@calls[untried.swap_remove(at)].previous else return true)
    }
  }

  false
}

fn Staffing.can_follow(edit self, state: State, from: Size, to: Size) -> Bool {
  if @links[from][to] is some(known) { return known }
  (first, next) = (@calls[from].visit, @calls[to].visit)
  time_to_drive = next.window.earliest - max(first.free_at(), @now + 1)
  can_follow = time_to_drive >= 0
    and (first.is_at_same_house(next)
      or (state.travel.get((first.area, next.area)) is some(drive) and drive <= time_to_drive))
  @links[from][to] = can_follow
  can_follow
}
