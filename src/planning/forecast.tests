import random
import ./generators
import ./model
import ./samples { day_before, visit }

test "an uncovered visit can be the way between two new ones" {
  conditions = samples.conditions(day_before, ["ann"])
  (ash, cedar) = (visit("Ash", 700, 700, "hill"), visit("Cedar", 1300, 1300, "hill"))
  uncovered = [visit("Birch", 1000, 1000), visit("Elm", 700, 1600)]
  day = Plan {}.revised(
    uncovered.map(one => plan.Change.add(one)),
    samples.conditions(day_before, []),
  )
  expect Forecast(day, [ash, cedar], conditions).extra_staff([true, true]) == 1
  expect Forecast(Plan {}, [ash, cedar], conditions).extra_staff([true, true]) is none
}

test "a visit that joins two chains saves a technician" {
  conditions = samples.conditions(day_before)
  (ash, cedar) = (visit("Ash", 700, 700, "hill"), visit("Cedar", 1300, 1300, "hill"))
  day = Plan {}.revised([:add(ash), :add(cedar)], conditions)
  expect Forecast(day, [visit("Birch", 1000, 1000)], conditions).extra_staff([true]) == -1
}

test "each set's forecast agrees with the planner, and with a search of every plan" (seed: u64) {
  var rng = random.new(seed)
  (day, conditions) = generators.random_day(edit rng)
  offered = ["booked 0", "a", "b", "c"].map(
    job => generators.often_brief_visit(edit rng, job, conditions.now)
  )
  forecast = Forecast(day, offered, conditions)
  for bits in 1..16 {
    taken = List.filled_by(4, at => ((bits >> at) & 1) == 1)
    new = [0, 1, 2, 3].filter(at => taken[at]).map(at => offered[at])
    expected = model.extra_staff(day, new, conditions)
    expect forecast.extra_staff(taken) == expected
    expect day.with_bookings(new, conditions)
        .map(after => after.technicians_used() - day.technicians_used())
      == expected
  }
}
