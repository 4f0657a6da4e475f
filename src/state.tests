// These tests break each rule in `State.rules` on purpose. The routes never do, so nothing else
// would notice if a rule were weakened or removed.
import settings
import zone
import ./job { Details, Offer }
import ./planning/samples
import ./schedule

with settings.Given = settings.give(zone.Zone.new_utc())

const day = Date { year: 2027, month: 3, day: 2 }

// Ann covers Ash and then Birch, with no time to spare, and Bo covers Cedar.
fn busy_day() -> State {
  var state = State {}
  for name in ["ann", "bo"] { state.technicians.put(name, name) }
  state.travel.put(("town", "town"), 20)
  for (id, earliest, latest) in [("ash", 800, 900), ("birch", 950, 1100), ("cedar", 830, 1200)] {
    state.jobs.put(id, Job(Details {
      address: id,
      area: "town",
      installation_ends: day.with_day(1),
      permit_expires: day,
    }))

    offer = Offer { id: "offer", date: day, window: samples.window(earliest, latest) }
    schedule.book(edit state, id, offer, Moment.epoch())
  }

  state
}

// Returns the rule that this edit breaks, if any.
fn broken_rule(user_id: Str, make_edit: fn(edit State)) -> Text? {
  before = busy_day()
  role = if user_id == "clerk" { clerk_role } else { 0 }
  var after = copy before, tx = saved_state.fake_tx(user_id, Moment.epoch(), role)
  make_edit(edit after)
  saved_state.run_rules(before, after, edit tx)
  tx.broken_rule.map(rule => "{rule}")
}

fn broken_by_plan(make_edit: fn(edit Plan)) -> Text? {
  broken_rule("clerk", state => { _ = state.plans.update(day, plan => make_edit(edit plan)) })
}

test "only the clerk changes the clerk's data" {
  rule = "only the clerk changes the clerk's data"
  expect broken_rule("clerk", state => state.technicians.put("cy", "Cy")) is none
  expect broken_rule("ann", state => state.technicians.put("cy", "Cy")) == rule
  expect broken_rule("ann", state => state.travel.put(("town", "town"), 5)) == rule
  expect broken_rule("ann", state => state.jobs.remove("ash")) == rule
}

test "no technician changes another's days off" {
  rule = "no technician changes another's days off"
  expect broken_rule("ann", state => state.days_off.put(("ann", day.with_day(9)), DayOff {}))
    is none
  expect broken_rule("ann", state => state.days_off.put(("bo", day.with_day(9)), DayOff {})) == rule
}

test "each booking is in its day's plan once" {
  rule = "each booking is in its day's plan once"
  expect broken_by_plan(plan => plan.chains.truncate(1)) == rule
  expect broken_by_plan(plan => plan.chains.push(plan.chains[0])) == rule
  expect broken_rule("clerk", state => { _ = state.jobs.update("ash", job => job.unbook()) })
    == rule
}

test "each technician is in time" {
  rule = "each technician is in time"
  expect broken_rule("clerk", state => state.travel.put(("town", "town"), 19)) is none
  expect broken_rule("clerk", state => state.travel.put(("town", "town"), 21)) == rule
}

test "each chain's technician is available" {
  rule = "each chain's technician is available"
  expect broken_rule("ann", state => state.days_off.put(("ann", day), DayOff {})) == rule
  expect broken_rule("clerk", state => state.technicians.remove("bo")) == rule
  expect broken_by_plan(plan => { plan.chains[1].technician = plan.chains[0].technician }) == rule
}
