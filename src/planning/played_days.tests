// Plays out generated days on the planner, and has model.tests judge each plan.
import random
import ./generators { random_day, random_part, random_travel, random_visit, tick }
import ./model
import ./plan { Change, Plan }
import ./visits { Conditions, Outcome, Technician, Visit }

const names: List<Text> = ["ann", "bo", "cy", "di", "ed"]

// `booked` is the model's own list of the inspections that await a result.
type World {
  rng: random.Rng,
  roster: List<Technician>,
  conditions: Conditions,
  booked: List<Visit> = [],
}

// Lets one thing happen, and returns what the planner is told.
fn World.step(edit self, new_job: Str) -> List<Change> {
  now = @conditions.now
  match @rng.below(9) {
    0 => @conditions.travel = random_travel(edit @rng)
    1 => @conditions.available = @roster[@rng.below(@roster.size)..]
    2..=5 if @booked.size < 7 => {
      visit = random_visit(edit @rng, new_job, now)
      @booked.push(visit)
      return [:add(visit)]
    }
    6 | 7 if @booked.size > 0 => {
      at = @rng.below(@booked.size)
      window = random_part(edit @rng, @booked[at].window)
      if window.latest + window.duration <= now { return [] }  // The service refuses this.
      @booked[at].window = window
      return [:narrow(@booked[at].job, window)]
    }
    8 if @booked.size > 0 => {
      at = @rng.below(@booked.size)
      visit = @booked.remove(at)
      return [
        :end(visit.job, if visit.window.earliest <= now { Outcome.failed } else { :canceled }),
      ]
    }
    else => {}
  }

  []
}

test "every plan through a day works, and no smaller one does" (seed: u64) { play_day(seed, names) }

test "with few technicians, every plan covers as many visits as any could" (seed: u64) {
  play_day(seed, names[..2])
}

test "a day can do without some visits just if a plan keeps the rest covered" (seed: u64) {
  var rng = random.new(seed)
  for _ in 0..10 {
    (day, conditions) = random_day(edit rng)
    jobs = day.booked().map(visit => visit.job)
    for one in jobs {
      leaving = jobs.filter(job => job == one or rng.below(4) == 0)
      expect day.can_do_without(leaving, conditions)
        == model.can_do_without(day, leaving, conditions)
    }
  }
}

fn play_day(seed: u64, hired: [Text]) {
  var rng = random.new(seed)
  roster = hired.map(name => Technician { id: name, name })
  conditions = Conditions { now: 330, travel: random_travel(edit rng), available: roster }
  var world = World { rng, roster, conditions }, day = Plan {}
  for step in 0..32 {
    world.conditions.now += tick
    now = world.conditions.now
    changes = world.step("job {step.zero_pad(2)}")
    revised = day.revised(changes, world.conditions)

    expect revised.booked().sorted_by(visit => visit.job[..]) == world.booked
    expect model.departures(revised, now) == model.departures(day, now)
    held = model.expect_holds_kept(day, revised, [], world.conditions)
    model.expect_smallest_that_works(revised, held, world.conditions)

    // A booking has a rule of its own, which ../booking.tests tries.
    if changes is not [:add(_)] {
      model.expect_to_cover_the_most(day, revised, held, world.conditions)
    }

    // Good news never costs staff, unless it takes a visit from someone who has gone off duty.
    if changes is [:narrow(job, _)]
        and day.uncovered_jobs().is_empty()
        and model.is_with_someone_on_duty(day, job, world.conditions) {
      expect revised.uncovered_jobs().is_empty()
      expect revised.technicians_used() <= day.technicians_used()
    }

    day = revised
  }
}
