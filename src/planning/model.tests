// Judges a plan by trying every other. It uses none of the planner's arithmetic.
import ./plan { Chain, Plan }
import ./visits { Conditions, Ending, Technician, Travel, Visit }

fn drive(from: Visit, to: Visit, travel: Travel) -> Int? {
  if (from.job, from.area) == (to.job, to.area) and not from.is_at_old_address { return 0 }
  try (try travel.minutes.get(from.area)).get(to.area)
}

fn worst_end(visit: Visit) -> Int {
  visit.ending?.at else (visit.window.latest + visit.window.duration)
}

fn can_reach(from: Visit, to: Visit, conditions: Conditions) -> Bool {
  minutes = drive(from, to, conditions.travel) else return false
  max(worst_end(from), conditions.now + 1) + minutes <= to.window.earliest
}

// The fewest people who can cover `ahead`, counting those who are now at `positions`.
fn fewest_people(positions: [Visit], ahead: [Visit], conditions: Conditions) -> Int {
  next = ahead.first() else return positions.size
  var best = fewest_people(positions + [next], ahead[1..], conditions)
  for at, position in positions {
    if not can_reach(position, next, conditions) { continue }
    moved = positions[..at] + [next] + positions[at + 1..]
    best = min(best, fewest_people(moved, ahead[1..], conditions))
  }

  best
}

// Who has left for which job's house by now.
pub fn departures(day: Plan, now: Int) -> List<(Text, Text)> {
  var found = List<(Text, Text)>()
  for chain in day.chains {
    technician = chain.technician else continue
    for stop in chain.stops {
      if stop.visit.window.earliest - stop.drive <= now {
        found.push((technician.id, stop.visit.job))
      }
    }
  }

  found.sorted()
}

// Nobody leaves for an uncovered visit, so it only begins when its window opens.
fn count_begun(chain: Chain, now: Int) -> Int {
  chain.stops.count(stop => {
    stop.visit.window.earliest - (if chain.technician is none { 0 } else { stop.drive }) <= now
  })
}

// Who is on duty, by the job of their first visit, if its window opens within the hour.
fn holds(day: Plan, conditions: Conditions) -> Map<Text, Technician> {
  var found = Map<Text, Technician>()
  for technician in conditions.available {
    first = day.stops_of(technician.id).first()?.visit else continue
    if 0 < first.window.earliest - conditions.now <= 60 { found[first.job] = technician }
  }

  found
}

// Each hold lasts, unless its visit is `rebooked`, has left the day or now opens later than that.
// Returns the jobs of those that last.
pub fn expect_holds_kept(
  before: Plan,
  after: Plan,
  rebooked: [Text],
  conditions: Conditions,
) -> List<Text> {
  var lasting = holds(before, conditions)
  lasting.retain((job, _) => {
    not rebooked.has(job)
      and after.booked().any(one => one.job == job and one.window.earliest <= conditions.now + 60)
  })

  for job, technician in lasting { expect holds(after, conditions).get(job) == technician }
  lasting.keys()
}

fn expect_to_work(day: Plan, conditions: Conditions) {
  for chain in day.chains {
    begun = count_begun(chain, conditions.now)
    expect chain.stops[begun..].all(stop => stop.visit.ending is none)
    for at in max(begun, 1)..chain.stops.size {
      (from, to) = (chain.stops[at - 1].visit, chain.stops[at].visit)
      expect can_reach(from, to, conditions)
      expect drive(from, to, conditions.travel) == chain.stops[at].drive
    }

    if is_on_duty(chain, conditions) {
      expect day.chains.count(other => other.technician == chain.technician) == 1
    } else if begun < chain.stops.size {
      expect chain.technician is none and begun == 0
    }
  }
}

fn is_on_duty(chain: Chain, conditions: Conditions) -> Bool {
  chain.technician is some(technician) and conditions.available.has(technician)
}

// Where those on duty are now or are held for, and the other visits to come, soonest first.
type Outlook { positions: List<Visit> = [], ahead: List<Visit> = [], uncovered_chains: Int = 0 }

fn Outlook.new(day: Plan, held: [Text], conditions: Conditions) -> Outlook {
  var outlook = Outlook {}
  for chain in day.chains {
    var fixed = count_begun(chain, conditions.now)
    if fixed == 0 and held.has(chain.stops[0].visit.job) { fixed = 1 }
    outlook.ahead += chain.stops[fixed..].map(stop => stop.visit)
    if is_on_duty(chain, conditions) {
      if fixed > 0 { outlook.positions.push(chain.stops[fixed - 1].visit) }
    } else if fixed < chain.stops.size {
      outlook.uncovered_chains += 1
    }
  }

  outlook.ahead.sort_by(visit => visit.window.earliest)
  outlook
}

// Every set of the jobs still to come that those on duty could cover between them.
fn Outlook.options(self, conditions: Conditions) -> List<Set<Text>> {
  var found = List.filled(1, List<Visit>())
  for visit in @ahead {
    found += found
      .map(earlier => earlier + [visit])
      .filter(chosen => fewest_people(@positions, chosen, conditions) <= conditions.available.size)
  }

  found.map(chosen => Set.of(chosen.map(visit => visit.job)))
}

// The jobs still to come that someone on duty has in `day`.
fn Outlook.covered_in(self, day: Plan, conditions: Conditions) -> Set<Text> {
  jobs = @ahead.map(visit => visit.job)
  Set.of(jobs.filter(job => is_with_someone_on_duty(day, job, conditions)))
}

fn count_used(day: Plan, conditions: Conditions) -> Int {
  conditions.available.count(technician => not day.stops_of(technician.id).is_empty())
}

// This still holds as time passes, whether or not the day is revised.
pub fn expect_smallest(day: Plan, conditions: Conditions) {
  expect_smallest_holding(day, holds(day, conditions).keys(), conditions)
}

fn expect_smallest_holding(day: Plan, held: [Text], conditions: Conditions) {
  outlook = Outlook(day, held, conditions)
  needed = fewest_people(outlook.positions, outlook.ahead, conditions)
  expect count_used(day, conditions) == min(needed, conditions.available.size)
  expect (outlook.uncovered_chains == 0) == (needed <= conditions.available.size)
}

// A first house that was only given just now is no excuse, so `held` has just the older holds.
pub fn expect_smallest_that_works(day: Plan, held: [Text], conditions: Conditions) {
  expect_to_work(day, conditions)
  expect_smallest_holding(day, held, conditions)

  outlook = Outlook(day, held, conditions)
  uncovered = outlook.ahead.filter(visit => not is_with_someone_on_duty(day, visit.job, conditions))
  expect outlook.uncovered_chains == fewest_people([], uncovered, conditions)
}

pub fn expect_to_cover_the_most(before: Plan, after: Plan, held: [Text], conditions: Conditions) {
  outlook = Outlook(after, held, conditions)
  if outlook.uncovered_chains == 0 { return }

  (had, has) = (outlook.covered_in(before, conditions), outlook.covered_in(after, conditions))
  for option in outlook.options(conditions) {
    expect (option.size, option.intersection(had).size) <= (has.size, has.intersection(had).size)
  }
}

// Judges any revision but a booking.
pub fn expect_best_revision(before: Plan, after: Plan, conditions: Conditions) {
  expect departures(after, conditions.now) == departures(before, conditions.now)
  held = expect_holds_kept(before, after, [], conditions)
  expect_smallest_that_works(after, held, conditions)
  expect_to_cover_the_most(before, after, held, conditions)
}

// The rest of the day, if these jobs' bookings moved away.
fn Outlook.without(day: Plan, jobs: [Text], conditions: Conditions) -> Outlook {
  held = holds(day, conditions).keys().filter(job => not jobs.has(job))
  var outlook = Outlook(day, held, conditions)
  outlook.ahead.retain(visit => not jobs.has(visit.job))
  for edit position in outlook.positions {
    if jobs.has(position.job) and position.ending is none {
      // A booking that moves frees whoever was waiting for it.
      at = conditions.now.clamp(position.window.earliest, worst_end(position))
      position.ending = Ending { outcome: :canceled, at }
    }
  }

  outlook
}

// The rest of the day, if it had these bookings too.
fn Outlook.with_bookings(day: Plan, new: [Visit], conditions: Conditions) -> Outlook {
  var outlook = Outlook.without(day, new.map(visit => visit.job), conditions)
  outlook.ahead = (outlook.ahead + new).sorted_by(visit => visit.window.earliest)
  outlook
}

// How many more technicians the day would use if this job moved to another, or none if the other
// visits that are covered couldn't all stay so.
pub fn extra_staff_without(day: Plan, job: Str, conditions: Conditions) -> Int? {
  if not can_do_without(day, [job], conditions) { return none }
  outlook = Outlook.without(day, [job], conditions)
  needed = fewest_people(outlook.positions, outlook.ahead, conditions)
  min(needed, conditions.available.size) - count_used(day, conditions)
}

// The jobs that have to be covered if these are booked.
fn Outlook.owed(self, day: Plan, new: [Visit], conditions: Conditions) -> Set<Text> {
  var owed = @covered_in(day, conditions)
  owed.extend(new.map(visit => visit.job))
  owed
}

// The most visits that could be covered along with those that are owed, or none if those can't be.
fn Outlook.most_covered(self, owed: Set<Text>, conditions: Conditions) -> Int? {
  @options(conditions).filter(option => option.has_all(owed)).map(option => option.size).max()
}

// Whether the other visits that are covered could all stay so, if these jobs moved to another day.
pub fn can_do_without(day: Plan, jobs: [Text], conditions: Conditions) -> Bool {
  outlook = Outlook.without(day, jobs, conditions)
  outlook.most_covered(outlook.covered_in(day, conditions), conditions) is not none
}

// How many more technicians the day would use with these bookings, or none if they don't fit.
pub fn extra_staff(day: Plan, new: [Visit], conditions: Conditions) -> Int? {
  outlook = Outlook.with_bookings(day, new, conditions)
  needed = fewest_people(outlook.positions, outlook.ahead, conditions)
  if needed > conditions.available.size {
    _ = try outlook.most_covered(outlook.owed(day, new, conditions), conditions)
  }

  min(needed, conditions.available.size) - count_used(day, conditions)
}

// Judges the answer to some bookings, which is the plan `after` them, or none for a refusal.
pub fn expect_fair_booking(before: Plan, new: [Visit], after: Plan?, conditions: Conditions) {
  outlook = Outlook.with_bookings(before, new, conditions)
  owed = outlook.owed(before, new, conditions)
  most = outlook.most_covered(owed, conditions)
  expect (after is none) == (most is none)

  booked = after else return
  covered = outlook.covered_in(booked, conditions)
  expect covered.has_all(owed) and covered.size == most
  expect departures(booked, conditions.now) == departures(before, conditions.now)
  held = expect_holds_kept(before, booked, new.map(visit => visit.job), conditions)
  expect_smallest_that_works(booked, held, conditions)
}

pub fn is_with_someone_on_duty(day: Plan, job: Str, conditions: Conditions) -> Bool {
  day.chains.any(chain => {
    is_on_duty(chain, conditions) and chain.booked().any(visit => visit.job == job)
  })
}
