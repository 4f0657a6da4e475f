import random
import settings
import zone
import ./planning/generators
import ./planning/model
import ./planning/samples
import ./planning/visits { Conditions, Travel }
import ./sample_states { add_waiting, march, nearly_full, waiting_job, with_travel }
import ./state { DayOff }

with settings.Given = settings.give(zone.Zone.new_utc())

const day = march(2)

test "at most 5,000 jobs are booked at once, and those can still move" {
  waiting = waiting_job()
  offer = Offer { id: "offer", date: day, window: samples.window(800, 1200) }
  var state = State {}, booked = copy waiting
  booked.book(day)
  state.technicians.put("ann", "ann")
  for number in 1..5_000 { state.jobs.put("{number}", booked) }
  for id in ["last", "extra"] { state.jobs.put(id, waiting) }

  for _ in 0..2 { book_one(edit state, "last", offer, Moment.epoch()) }
  expect book_one(edit state, "extra", offer, Moment.epoch()) fails Refused {
    reason: :too_many_bookings,
    ..,
  }
}

test "a full day takes no other job, but one of its own can move within it" {
  var state = nearly_full(2, 1)
  for name in ["ann", "bo"] { state.technicians.put(name, name) }
  offer = add_waiting(edit state, "last", [3])[0].offer
  _ = add_waiting(edit state, "extra", [3])

  for _ in 0..2 { book_one(edit state, "last", offer, Moment.epoch()) }
  expect book_one(edit state, "extra", offer, Moment.epoch()) fails Refused {
    reason: :too_many_bookings,
    ..,
  }
}

test "a booking is refused just when it can't be covered with all that's covered now" (seed: u64) {
  var rng = random.new(seed)
  travel = generators.random_travel(edit rng)
  var state = with_travel(travel)
  for name in ["ann", "bo", "cy"] { state.technicians.put(name, name) }
  midnight = time.parse("{day}T00:00:00Z") else panic("that's a time")
  for step in 0..32 {
    minute = 330 + step * generators.tick
    now = midnight + 1m * minute

    // Someone takes the day off, or withdraws that.
    if rng.below(4) == 0 {
      key = (state.roster()[rng.below(3)].id, day)
      if state.days_off.has(key) {
        state.days_off.remove(key)
      } else {
        state.days_off.put(key, DayOff {})
      }

      schedule.revise(edit state, day, [], now)
      continue
    }

    // With so few jobs, many of the bookings are moves.
    var visit = generators.random_visit(edit rng, "job {rng.below(8)}", minute)
    job = state.jobs.get(visit.job) else waiting_job(visit.area)
    state.jobs.put(visit.job, job)
    visit.area = job.details.area

    offer = Offer { id: "offer", date: day, window: visit.window }
    new = Booking(visit.job, job, day, visit.window, now)
    answer: Plan? = try_out(state, [new], now)[0].plan catch refused {
      expect refused.reason == :no_technician_free
      none
    }

    conditions = Conditions { now: minute, travel, available: schedule.available_on(state, day) }
    model.expect_fair_booking(state.plan(day), [visit], answer, conditions)
    if answer is not none { book_one(edit state, visit.job, offer, now) }
  }
}

// Books brief visits for three technicians, of whom one or two then take the day off. Half of the
// travel times are missing, so that a chain often depends on one visit.
fn sparse_short_day(edit rng: random.Rng) -> (State, Conditions) {
  var travel = Travel {}
  for from in generators.areas {
    for to in generators.areas {
      if rng.below(2) == 0 { continue }
      travel.minutes.get_or_insert(from, Map())[to] = generators.tick
    }
  }

  var state = with_travel(travel)
  for name in ["ann", "bo", "cy"] { state.technicians.put(name, name) }
  for number in 0..7 {
    earliest = 60 * (8 + rng.below(5))
    window = Window { earliest, latest: earliest, duration: 30 }
    state.jobs.put("{number}", waiting_job(generators.areas[rng.below(3)]))
    book_one(
      edit state,
      "{number}",
      Offer { id: "offer", date: day, window },
      Moment.epoch(),
    ) catch _ {
      continue
    }
  }

  for name in ["bo", "cy"][rng.below(2)..] { state.days_off.put((name, day), DayOff {}) }
  schedule.revise(edit state, day, [], Moment.epoch())
  (
    state,
    Conditions { now: samples.day_before, travel, available: schedule.available_on(state, day) },
  )
}

test "a booking may leave a day just if some plan keeps the rest covered, as a town may" (
  seed: u64,
) {
  var rng = random.new(seed)
  for _ in 0..20 {
    (state, conditions) = sparse_short_day(edit rng)
    for Visit { job: id, .. } in state.plan(day).booked() {
      left = day_without(state, day, [id], Moment.epoch())
      extra_staff = model.extra_staff_without(state.plan(day), id, conditions)
      expect (left is not none) == (extra_staff is not none)
      if extra_staff is some(extra) { expect left?.needs_extra_staff() == (extra > 0) }
    }
  }
}
