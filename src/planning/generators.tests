// Draws travel times, visits and days for the tests.
import random
import ./plan { Change, Plan }
import ./samples
import ./visits { Conditions, Travel, Visit, Window }

pub const areas: List<Text> = ["north", "south", "east"]

// Every time is a multiple of this, so that many links only just work.
pub const tick = 15

// Some times are missing, and they needn't be symmetric or obey the triangle inequality.
pub fn random_travel(edit rng: random.Rng) -> Travel {
  var travel = Travel {}
  for from in areas {
    for to in areas {
      if rng.below(6) > 0 {
        travel.minutes.get_or_insert(from, Map())[to] = tick * rng.below(5)
      }
    }
  }

  travel
}

pub fn random_visit(edit rng: random.Rng, job: Str, now: Int) -> Visit {
  earliest = max(now, 465) + tick * (1 + rng.below(24))
  window = Window {
    earliest,
    latest: earliest + tick * rng.below(10),
    duration: tick * (1 + rng.below(2)),
  }

  Visit { job, area: areas[rng.below(3)], window }
}

// Brief visits make long chains, which often depend on one of them.
pub fn often_brief_visit(edit rng: random.Rng, job: Str, now: Int) -> Visit {
  var drawn = random_visit(edit rng, job, now)
  if rng.below(3) > 0 { drawn.window.latest = drawn.window.earliest }
  drawn
}

// A day that may be under way, and may have lost technicians. The first job's visit has ended.
pub fn random_day(edit rng: random.Rng) -> (Plan, Conditions) {
  var conditions = Conditions { ..samples.conditions(0), travel: random_travel(edit rng) }
  booked = List.filled_by(rng.below(7), at => often_brief_visit(edit rng, "booked {at}", 0))
  day = Plan {}.revised(booked.map(one => Change.add(one)), conditions)
  conditions.now = 7 * 60 + tick * rng.below(16)
  conditions.available.truncate(rng.below(4))
  (day.revised([:end("booked 0", :canceled)], conditions), conditions)
}

pub fn random_part(edit rng: random.Rng, window: Window) -> Window {
  ticks = (window.latest - window.earliest) / tick + 1
  (a, b) = (window.earliest + tick * rng.below(ticks), window.earliest + tick * rng.below(ticks))
  Window { ..window, earliest: min(a, b), latest: max(a, b) }
}
