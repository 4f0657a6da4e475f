// What `State.rules` asks of the plans. These don't call the planner, so that they can catch its
// mistakes, and those of a route that forgets to revise a day.
part of state

// Calls `see` with the key, the old row and the new one, for each row that this change has edited.
// A table only gives its edits to `all_changes`, which goes through them all if none is refused.
fn for_each_change<K: SavedKey, V: Copy + Owned + Equal, In: Place<V>, By: Indexes<K, V>>(
  before: store.Table<K, V, In, By>,
  after: store.Table<K, V, In, By>,
  see: fn(K, V?, V?),
) {
  _ = after.all_changes(before, (key, was, row) => {
    see(key, was, row)
    true
  })
}

// The days that the staffing rules look at, and any others whose plans an edit to a job could have
// spoiled.
fn dates_for_plan_rules(before: State, after: State, staffing_dates: [Date]) -> List<Date> {
  var dates = Set.of(staffing_dates)
  for_each_change(before.jobs, after.jobs, (_, was, _) => {
    if was?.inspection_date is some(date) { dates.add(date) }
  })

  dates.keys()
}

fn State.has_same_roster_and_travel(self, before: State) -> Bool {
  @technicians.all_changes(before.technicians, (_, _, _) => false)
    and @travel.all_changes(before.travel, (_, _, _) => false)
}

fn bookings_match_plans(before: State, after: State, dates: [Date]) -> Bool {
  is_planned = after.jobs.all_changes(before.jobs, (id, _, job) => {
    date = job?.booked_date() else return true
    after.plan(date).booked().any(visit => visit.job == id)
  })

  is_planned and dates.all(date => {
    booked = after.plan(date).booked()
    planned = Set.of(booked.map(visit => visit.job))
    planned.size == booked.size
      and booked.all(visit => after.is_booked_on(visit.job, date))
      and before.plan(date)
        .booked()
        .all(visit => planned.has(visit.job) or not after.is_booked_on(visit.job, date))
  })
}

fn State.is_booked_on(self, id: Str, date: Date) -> Bool {
  @jobs.read(id, job => job.booked_date() == date) == true
}

// The day's booked visits that are neither as they were before this change, nor narrowed from that.
fn new_bookings(before: State, after: State, date: Date) -> List<Visit> {
  windows = Map.of(before.plan(date).booked(), visit => (visit.job, visit.window))
  after.plan(date).booked().filter(visit => {
    was = windows.get(visit.job) else return true
    window = visit.window
    window.earliest < was.earliest or window.latest > was.latest or window.duration != was.duration
  })
}

// The other rules go by the plan's own copy of each area and window.
fn is_planned_as_booked(before: State, after: State, date: Date, now: Int) -> Bool {
  has_right_areas = after.plan(date)
    .booked()
    .all(visit => after.jobs.read(visit.job, job => job.details.area == visit.area) == true)
  has_right_areas and new_bookings(before, after, date).all(visit => {
    job = after.jobs.get(visit.job) else return false
    now < visit.window.earliest
      and job.offers.any(offer => offer.date == date and offer.window == visit.window)
  })
}

fn bookings_cost_no_cover(before: State, after: State, date: Date) -> Bool {
  added = new_bookings(before, after, date).map(visit => visit.job)
  were_uncovered = before.plan(date).uncovered_jobs()
  added.is_empty()
    or after.plan(date).uncovered_jobs().all(job => were_uncovered.has(job) and not added.has(job))
}

// The day that a booking leaves is revised to cover the most, so it may swap one visit for several.
fn moves_cost_no_cover(before: State, after: State) -> Bool {
  var days_left = Set<Date>()
  for_each_change(before.jobs, after.jobs, (_, was, job) => {
    if was?.booked_date() is some(left) and job?.booked_date() is some(date) and date != left {
      days_left.add(left)
    }
  })

  days_left.all(left => {
    were_uncovered = before.plan(left).uncovered_jobs().filter(id => after.is_booked_on(id, left))
    uncovered = after.plan(left).uncovered_jobs()
    uncovered.size < were_uncovered.size or uncovered.all(id => were_uncovered.has(id))
  })
}

// A technician may end a booking, but makes none, and changes nothing else of the clerk's.
fn keeps_clerks_data(before: State, after: State, dates: [Date]) -> Bool {
  only_ends_bookings = after.jobs.all_changes(before.jobs, (_, was, job) => {
    job?.details == was?.details and job?.offers == was?.offers and job?.status != :booked
  })

  books_nothing = dates.all(date => new_bookings(before, after, date).is_empty())
  only_ends_bookings and books_nothing and after.has_same_roster_and_travel(before)
}

// A report may pass other visits between technicians, but it leaves their windows and jobs alone.
fn only_reports_on_own(before: State, after: State, dates: [Date], technician: Str) -> Bool {
  has_own_jobs = after.jobs.all_changes(before.jobs, (id, was, _) => {
    date = was?.booked_date() else return false
    is_covered_by(before.plan(date), technician, id)
  })

  has_own_jobs and dates.all(date => {
    plan = before.plan(date)
    booked = plan.booked()
    after.plan(date)
      .booked()
      .all(visit => booked.has(visit) or is_covered_by(plan, technician, visit.job))
  })
}

fn is_covered_by(plan: Plan, technician: Str, job: Str) -> Bool {
  plan.chains.any(chain => {
    chain.technician?.id == technician and chain.booked().any(visit => visit.job == job)
  })
}

// Each technician's id, with the job and the area of each house that they've left for by now.
fn State.departures(self, date: Date, now: Int) -> List<(Text, Text, Text)> {
  var found = List<(Text, Text, Text)>()
  for chain in @plan(date).chains {
    technician = chain.technician else continue
    for stop in chain.stops {
      if stop.leave_by() <= now { found.push((technician.id, stop.visit.job, stop.visit.area)) }
    }
  }

  found.sorted()
}

// A technician's id, and the job of their first visit, which hasn't begun but soon will.
type Hold { technician: Text, job: Text }

fn State.holds(self, date: Date, now: Int) -> List<Hold> {
  @plan(date).chains.filter_map(chain => {
    first = chain.stops[0].visit
    is_held = now < first.window.earliest <= now + hold_minutes
      and chain.stops.all(stop => stop.visit.ending is none)  // The clock may have been set back.
    if is_held {
      Hold { technician: (try chain.technician).id, job: first.job }
    } else {
      none
    }
  })
}

// A hold ends if its technician leaves, or its visit leaves, opens later or is rebooked.
fn keeps_holds(before: State, after: State, date: Date, now: Int) -> Bool {
  (kept, booked) = (after.holds(date, now), after.plan(date).booked())
  lost = before.holds(date, now).filter_map(hold => {
    if kept.has(hold) or not after.is_available(hold.technician, date) { return none }
    visit = try booked.first_where(other => other.job == hold.job)
    if visit.window.earliest <= now + hold_minutes { copy visit } else { none }
  })

  lost.is_empty() or (lost is [visit] and could_be_rebooking(before, after, date, visit))
}

// Booking the same offer again leaves no trace, so a rebooking is known by changing nothing else.
fn could_be_rebooking(before: State, after: State, date: Date, visit: Visit) -> Bool {
  (were_booked, booked) = (before.plan(date).booked(), after.plan(date).booked())
  after.jobs.read(visit.job, job => job.has_offer(date, visit.window)) == true
    and booked.size == were_booked.size
    and booked.all(other => other.job == visit.job or were_booked.has(other))
    and after.has_same_roster_and_travel(before)
    and after.days_off.all_changes(before.days_off, (_, _, _) => false)
}

// Tests each drive that's still to be made against the travel times as they are now.
fn State.is_everyone_in_time(self, date: Date, now: Int) -> Bool {
  for chain in @plan(date).chains {
    for at in 1..chain.stops.size {
      (first, next) = (chain.stops[at - 1].visit, chain.stops[at].visit)
      if chain.stops[at].leave_by() <= now
          or next.ending is not none
          or first.is_at_same_house(next) {
        continue
      }

      drive = @travel.get((first.area, next.area)) else return false

      // Someone whose visit is canceled on the way there still has to arrive.
      end = first.ending?.at else (first.window.latest + first.window.duration)
      done = max(end, first.window.earliest)
      if not (done <= chain.stops[at].leave_by() <= next.window.earliest - drive) { return false }
    }
  }

  true
}

fn State.is_everyone_available(self, date: Date, now: Int) -> Bool {
  var seen = Set<Text>()
  for chain in @plan(date).chains {
    technician = chain.technician else continue
    has_work = chain.stops.any(stop => not stop.visit.is_over(now))
    if seen.has(technician.id) or (has_work and not @is_available(technician.id, date)) {
      return false
    }

    seen.add(technician.id)
  }

  true
}
