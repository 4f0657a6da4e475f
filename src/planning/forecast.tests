import random
import ./model
import ./samples { day_before, visit }

test "an uncovered visit can be the way between two new ones" {
  conditions = samples.conditions(day_before, ["ann"])
  (ash, cedar) = (visit("Ash", 700, 700, "hill"), visit("Cedar", 1300, 1300, "hill"))
  uncovered = [visit("Birch", 1000, 1000), visit("Elm", 700, 1600)]
  day = Plan {}.revised(
    uncovered.map(one => plan.Change.add(one)),
    samples.conditions(day_before, []),
  )
  expect Forecast(day, [ash, cedar], conditions).extra_staff([true, true]) == 1
  expect Forecast(Plan {}, [ash, cedar], conditions).extra_staff([true, true]) is none
}

test "a visit that joins two chains saves a technician" {
  conditions = samples.conditions(day_before)
  (ash, cedar) = (visit("Ash", 700, 700, "hill"), visit("Cedar", 1300, 1300, "hill"))
  day = Plan {}.revised([:add(ash), :add(cedar)], conditions)
  expect Forecast(day, [visit("Birch", 1000, 1000)], conditions).extra_staff([true]) == -1
}

// Brief visits make long chains, which often depend on one of them.
fn draw_visit(edit rng: random.Rng, job: Str, now: Int) -> Visit {
  var drawn = model.random_visit(edit rng, job, now)
  if rng.below(3) > 0 { drawn.window.latest = drawn.window.earliest }
  drawn
}

// A day that may be under way, and may have lost technicians. The first job's visit has ended.
pub fn random_day(edit rng: random.Rng) -> (Plan, Conditions) {
  var conditions = Conditions { ..samples.conditions(0), travel: model.random_travel(edit rng) }
  booked = List.filled_by(rng.below(7), at => draw_visit(edit rng, "booked {at}", 0))
  day = Plan {}.revised(booked.map(one => plan.Change.add(one)), conditions)
  conditions.now = 7 * 60 + model.tick * rng.below(16)
  conditions.available.truncate(rng.below(4))
  (day.revised([:end("booked 0", :canceled)], conditions), conditions)
}

test "each set's forecast agrees with the planner, and with a search of every plan" (seed: u64) {
  var rng = random.new(seed)
  (day, conditions) = random_day(edit rng)
  offered = ["booked 0", "a", "b", "c"].map(job => draw_visit(edit rng, job, conditions.now))
  forecast = Forecast(day, offered, conditions)
  for bits in 1..16 {
    taken = List.filled_by(4, at => ((bits >> at) & 1) == 1)
    new = [0, 1, 2, 3].filter(at => taken[at]).map(at => offered[at])
    expected = model.extra_staff(day, new, conditions)
    expect forecast.extra_staff(taken) == expected
    expect day.with_bookings(new, conditions)
        .map(after => after.technicians_used() - day.technicians_used())
      == expected
  }
}
