// These tests break each rule in `State.rules` on purpose. The routes never do, so nothing else
// would notice if a rule were weakened or removed.
import random
import settings
import zone
import ./booking
import ./job { Details, Offer }
import ./planning/generators
import ./planning/plan { Chain, Stop }
import ./planning/samples
import ./planning/visits { Ending, Window }
import ./sample_states { march, waiting_job, with_travel }
import ./schedule

with settings.Given = settings.give(zone.Zone.new_utc())

const day = march(2)

// Ann covers Ash and then Birch, with no time to spare, and Bo covers Cedar.
fn busy_day() -> State {
  var state = State {}
  for name in ["ann", "bo"] { state.technicians.put(name, name) }
  state.travel.put(("town", "town"), 20)
  for (id, earliest, latest) in [("ash", 800, 900), ("birch", 950, 1100), ("cedar", 830, 1200)] {
    state.book(id, earliest, latest)
  }

  state
}

// Enters an offer and books it, adding the job if it's new.
fn State.book(edit self, id: Str, earliest: Int, latest: Int) {
  offer = Offer { id: "offer", date: day, window: samples.window(earliest, latest) }
  var job = @jobs.get(id) else waiting_job()
  job.offers.push(offer)
  @jobs.put(id, job)
  booking.book_one(edit self, id, offer, Moment.epoch())
}

// Goes straight to the planner, which takes any window on trust.
fn State.set_window(edit self, id: Str, window: Window) {
  schedule.revise(edit self, day, [:narrow(id, window)], Moment.epoch())
}

fn State.swap_chains(edit self) {
  _ = @plans.update(day, plan => {
    plan.chains.edit_two(0, 1, (a, b) => swap(edit a.technician, edit b.technician))
  })
}

fn Chain.set_drive(edit self, at: Size, minutes: Minutes) { @stops[at].drive = minutes }

// Reads 930 as 9:30 on the day.
fn moment_at(digits: Int) -> Moment {
  (time.parse("{day}T00:00:00Z") else panic("that's a time")) + 1m * samples.clock(digits)
}

// Returns the rule that this edit breaks, if any.
fn broken_rule(user_id: Str, make_edit: fn(edit State)) -> Text? {
  broken_at(Moment.epoch(), busy_day(), user_id, make_edit)
}

fn broken_at(now: Moment, before: State, user_id: Str, make_edit: fn(edit State)) -> Text? {
  role = if user_id == "clerk" { clerk_role } else { 0 }
  var after = copy before, tx = saved_state.fake_tx(user_id, now, role)
  make_edit(edit after)
  saved_state.run_rules(before, after, edit tx)
  tx.broken_rule.map(rule => "{rule}")
}

fn broken_by_plan(make_edit: fn(edit Plan)) -> Text? {
  broken_rule("clerk", state => { _ = state.plans.update(day, plan => make_edit(edit plan)) })
}

test "only the clerk changes the clerk's data" {
  rule = "only the clerk changes the clerk's data"
  expect broken_rule("clerk", state => state.technicians.put("cy", "Cy")) is none
  expect broken_rule("ann", state => state.technicians.put("cy", "Cy")) == rule
  expect broken_rule("ann", state => state.travel.put(("town", "town"), 5)) == rule
  expect broken_rule("ann", state => state.jobs.remove("ash")) == rule

  // Bo can't go back to the window that was offered, once it has been narrowed.
  var narrowed = busy_day()
  narrowed.set_window("cedar", samples.window(900, 1000))
  offered = samples.window(830, 1200)
  expect broken_at(Moment.epoch(), narrowed, "bo", state => state.set_window("cedar", offered))
    == rule
}

test "no technician changes another's days off" {
  rule = "no technician changes another's days off"
  expect broken_rule("ann", state => state.days_off.put(("ann", day.with_day(9)), DayOff {}))
    is none
  expect broken_rule("ann", state => state.days_off.put(("bo", day.with_day(9)), DayOff {})) == rule
}

test "a technician reports only on their own visits" {
  who = each("clerk", "ann", "bo")
  broken: Text? = if who == "ann" { "a technician reports only on their own visits" } else { none }

  // Cedar is Bo's, though this passes it to Ann.
  expect broken_rule(who, state => state.set_window("cedar", samples.window(1200, 1200))) == broken

  now = moment_at(900)
  expect broken_at(now, busy_day(), who, state => {
    schedule.record_result(edit state, "cedar", :passed, none, now)
  }) == broken
}

test "a technician can't change a job that isn't booked" {
  var before = busy_day()
  schedule.record_result(edit before, "cedar", :passed, none, moment_at(900))
  expect broken_at(moment_at(900), before, "bo", state => {
    _ = state.jobs.update("cedar", job => job.unbook())
  }) == "a technician reports only on their own visits"
}

test "each booking is in its day's plan once" {
  rule = "each booking is in its day's plan once"
  expect broken_by_plan(plan => plan.chains.truncate(1)) == rule
  expect broken_by_plan(plan => plan.chains.push(plan.chains[0])) == rule
  expect broken_rule("clerk", state => { _ = state.jobs.update("ash", job => job.unbook()) })
    == rule
}

const as_booked = "each visit is as it was booked, or narrower"

test "a booked window only narrows" {
  expect broken_rule("clerk", state => state.set_window("cedar", samples.window(831, 1159))) is none

  changed = each(samples.window(829, 1200), samples.window(830, 1201), Window {
    ..samples.window(830, 1200),
    duration: 29,
  })

  expect broken_rule("clerk", state => state.set_window("cedar", changed)) == as_booked
}

test "a new booking has an offer's window, which hasn't opened" {
  expect broken_rule("clerk", state => state.book("elm", 1400, 1500)) is none
  expect broken_rule("clerk", state => state.book("cedar", 830, 1300)) is none
  expect broken_at(moment_at(700), busy_day(), "clerk", state => state.book("cedar", 700, 1300))
    == as_booked
  expect broken_rule("clerk", state => {
    state.book("elm", 1400, 1500)
    state.set_window("elm", samples.window(1400, 1459))
  }) == as_booked

  expect broken_rule("clerk", state => {
    state.book("elm", 1400, 1500)
    _ = state.jobs.update("elm", job => { job.offers[0].date = day.with_day(9) })
  }) == as_booked
}

test "a visit is in its job's area" {
  expect broken_by_plan(plan => { plan.chains[1].stops[0].visit.area = "hill" }) == as_booked

  var moved = waiting_job("hill")
  moved.book(day)
  expect broken_rule("clerk", state => state.jobs.put("cedar", moved)) == as_booked
}

test "each technician is in time" {
  rule = "each technician is in time"
  expect broken_rule("clerk", state => state.travel.put(("town", "town"), 19)) is none
  expect broken_rule("clerk", state => state.travel.put(("town", "town"), 21)) == rule

  // The agenda would tell Ann to leave a minute too late.
  expect broken_by_plan(plan => plan.chains[0].set_drive(1, 19)) == rule
}

test "a visit that's canceled on the way there still takes until its window opens" {
  var state = busy_day()
  ending = Ending { outcome: :canceled, at: samples.clock(700) }
  canceled = Stop { visit: Visit { ..samples.visit("ash", 800, 900), ending }, drive: 0 }
  earliest = each(819, 820)
  stops: List<Stop> = [canceled, Stop { visit: samples.visit("birch", earliest, 900), drive: 20 }]
  state.plans.put(day, Plan { chains: [Chain { technician: state.roster()[0], stops }] })
  expect state.is_everyone_in_time(day, samples.clock(700)) == (earliest == 820)
}

test "each chain's technician is available" {
  rule = "each chain's technician is available"
  expect broken_rule("ann", state => state.days_off.put(("ann", day), DayOff {})) == rule
  expect broken_rule("clerk", state => state.technicians.remove("bo")) == rule
  expect broken_by_plan(plan => { plan.chains[1].technician = plan.chains[0].technician }) == rule
}

test "a visit that has begun stays with its technician" {
  rule = "a visit that has begun stays with its technician"
  expect broken_at(moment_at(659), busy_day(), "clerk", state => state.swap_chains()) is none
  expect broken_at(moment_at(759), busy_day(), "clerk", state => state.swap_chains()) == stays_held
  expect broken_at(moment_at(800), busy_day(), "clerk", state => state.swap_chains()) == rule
}

const stays_held = "a held visit stays first with its technician"

test "a held visit stays first with its technician" {
  (time, is_held) = each((659, false), (700, true), (759, true))
  cause = each("cancellation", "narrowing", "day off", "travel time", "technician")
  var before = busy_day()
  before.book("cedar", 900, 1200)
  rule = broken_at(moment_at(time), before, "clerk", state => {
    state.swap_chains()
    match cause {
      "cancellation" => schedule.cancel(edit state, "birch", Moment.epoch())
      "narrowing" => state.set_window("cedar", samples.window(900, 1100))
      "day off" => state.days_off.put(("cy", day), DayOff {})
      "travel time" => state.shorten_drive()
      else => state.technicians.put("cy", "cy")
    }
  })

  expect rule == if is_held { stays_held } else { none }
}

test "narrowing a held visit only frees it if it then opens over an hour from now" {
  (earliest, is_held) = each((810, true), (811, false))
  rule = broken_at(moment_at(710), busy_day(), "clerk", state => {
    state.set_window("ash", samples.window(earliest, 900))
    state.swap_chains()
  })

  expect rule == if is_held { stays_held } else { none }
}

// The booking is planned as if it were long before the day, when nothing is held.
test "nothing is put ahead of a held visit" {
  var before = busy_day()
  schedule.cancel(edit before, "cedar", Moment.epoch())
  expect broken_at(moment_at(659), before, "clerk", state => state.book("elm", 710, 710)) is none
  expect broken_at(moment_at(700), before, "clerk", state => state.book("elm", 710, 710))
    == stays_held
}

test "nobody is given a visit that they should already have left for" {
  rule = "a visit that has begun stays with its technician"
  var before = busy_day()
  schedule.cancel(edit before, "birch", Moment.epoch())
  expect broken_at(moment_at(929), before, "clerk", state => state.book("birch", 950, 1100)) is none
  expect broken_at(moment_at(930), before, "clerk", state => state.book("birch", 950, 1100)) == rule
}

// Returns the rule that's broken if this edit's route doesn't revise the day. None is if it does.
fn broken_unless_revised(before: State, make_edit: fn(edit State)) -> Text? {
  expect broken_at(Moment.epoch(), before, "clerk", state => {
    make_edit(edit state)
    schedule.revise(edit state, day, [], Moment.epoch())
  }) is none

  broken_at(Moment.epoch(), before, "clerk", make_edit)
}

// Ann has Ash and Birch, and Bo has Cedar, which Ann could reach if the drive were a minute
// shorter.
fn almost_one_chain() -> State {
  var state = busy_day()
  state.set_window("cedar", samples.window(1149, 1200))
  state
}

fn State.take_day_off(edit self, technician: Str) {
  @days_off.put((technician, day), DayOff {})
  schedule.revise(edit self, day, [], Moment.epoch())
}

// Books a new job without asking whether anyone is free, and then covers as many as possible.
fn State.force_booking(edit self, id: Str, earliest: Int, latest: Int) {
  visit = samples.visit(id, earliest, latest)
  var job = waiting_job(visit.area)
  job.offers.push(Offer { id: "offer", date: day, window: visit.window })
  job.book(day)
  @jobs.put(id, job)
  before = @plan(day)
  conditions = schedule.conditions_on(self, day, before.visits() + [visit], Moment.epoch())
  @plans.put(day, before.revised([:add(visit)], conditions))
  schedule.revise(edit self, day, [], Moment.epoch())
}

fn State.shorten_drive(edit self) { @travel.put(("town", "town"), 19) }

test "no technician could be spared" {
  rule = "no technician could be spared"
  expect broken_unless_revised(busy_day(), state => state.shorten_drive()) is none
  expect broken_unless_revised(almost_one_chain(), state => state.shorten_drive()) == rule

  // Cedar would go between Ann's two visits.
  var before = busy_day()
  before.book("birch", 1300, 1400)
  before.set_window("cedar", samples.window(949, 1000))
  expect broken_unless_revised(before, state => state.shorten_drive()) == rule
}

test "a shorter drive breaks a rule just when a revision would spare someone" (seed: u64) {
  var rng = random.new(seed)
  var before = with_travel(generators.random_travel(edit rng))
  for number in 0..8 {
    visit = generators.random_visit(edit rng, "{number}", 0)
    before.technicians.put(visit.job, visit.job)
    before.jobs.put(visit.job, waiting_job(visit.area))
    offer = Offer { id: "offer", date: day, window: visit.window }
    booking.book_one(edit before, visit.job, offer, Moment.epoch())
  }

  for trip in before.travel.all().keys() {
    var after = copy before
    after.travel.put(trip, 0)
    schedule.revise(edit after, day, [], Moment.epoch())
    spares = after.plan(day).technicians_used() < before.plan(day).technicians_used()
    expect (broken_unless_revised(before, state => state.travel.put(trip, 0)) is not none) == spares
  }
}

test "no uncovered visit could be added" {
  rule = "no uncovered visit could be added"
  var short = busy_day()
  short.take_day_off("bo")
  expect broken_unless_revised(short, state => state.technicians.put("cy", "cy")) == rule
  expect broken_unless_revised(short, state => state.days_off.remove(("bo", day))) == rule
  expect broken_unless_revised(short, state => state.shorten_drive()) is none

  short.set_window("cedar", samples.window(1149, 1200))
  expect broken_unless_revised(short, state => state.shorten_drive()) == rule
}

test "a booking is covered, and uncovers no other" {
  rule = "a booking is covered, and uncovers no other"
  expect broken_rule("clerk", state => state.force_booking("elm", 1300, 1400)) is none
  expect broken_rule("clerk", state => state.force_booking("elm", 830, 1200)) == rule

  // Bo would give up Cedar for these two.
  expect broken_rule("clerk", state => {
    state.force_booking("elm", 830, 900)
    state.force_booking("fir", 1000, 1100)
  }) == rule
}

// Moves a booking to the day before, without asking what becomes of the day that it leaves.
fn State.force_move(edit self, id: Str) {
  offer = Offer { id: "offer", date: day.with_day(1), window: samples.window(800, 900) }
  schedule.cancel(edit self, id, Moment.epoch())
  _ = @jobs.update(id, job => {
    job.set_details(Details { ..job.details, installation_ends: Date { ..day, month: 2 } })
    job.offers.push(offer)
  })

  booking.book_one(edit self, id, offer, Moment.epoch())
}

// Ann can only reach Elm by way of Birch.
fn by_way_of_birch() -> State {
  var state = busy_day()
  state.travel.put(("town", "hill"), 20)
  state.travel.put(("hill", "lake"), 20)
  schedule.cancel(edit state, "birch", Moment.epoch())
  state.jobs.put("birch", waiting_job("hill"))
  state.jobs.put("elm", waiting_job("lake"))
  state.book("birch", 950, 1100)
  state.book("elm", 1200, 1300)
  state
}

test "a move costs the day that it leaves no cover" {
  before = by_way_of_birch()
  expect broken_at(Moment.epoch(), before, "clerk", state => state.force_move("elm")) is none
  expect broken_at(Moment.epoch(), before, "clerk", state => state.force_move("birch"))
    == "a move costs the day that it leaves no cover"
}

test "uncovered visits that move away don't make up for one that loses its cover" {
  var before = by_way_of_birch()
  for (id, technician) in [("fir", "cy"), ("oak", "di"), ("yew", "ed")] {
    before.technicians.put(technician, technician)
    before.book(id, 700, 1500)
    before.take_day_off(technician)
  }

  expect before.plan(day).uncovered_jobs() == ["fir", "oak", "yew"]
  (last, broken) = each(("elm", false), ("birch", true))
  rule = broken_at(Moment.epoch(), before, "clerk", state => {
    for id in ["fir", "oak", "yew", last] { state.force_move(id) }
  })

  expect rule == if broken { "a move costs the day that it leaves no cover" } else { none }
}

test "a job can be edited on a day that an older build left shorter than it need be" {
  var before = busy_day()
  _ = before.plans.update(day, plan => { plan.chains[1].technician = none })
  expect broken_at(Moment.epoch(), before, "clerk", state => {
    _ = state.jobs.update("ash", job => job.offers.clear())
  }) is none
}
