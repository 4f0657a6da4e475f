// Small values for the planner's tests.
import ./visits { Conditions, Minutes, Technician, Travel, Visit, Window }

// Reads 930 as 9:30.
pub fn clock(digits: Int) -> Minutes { digits / 100 * 60 + digits % 100 }

pub fn window(earliest: Int, latest: Int) -> Window {
  Window { earliest: clock(earliest), latest: clock(latest), duration: 30 }
}

pub fn visit(job: Str, earliest: Int, latest: Int, area: Str = "town") -> Visit {
  Visit { job, area, window: window(earliest, latest) }
}

pub const day_before = -600

// Houses in town are 20 minutes apart. It's 60 minutes up to the hill, and 40 back.
pub fn conditions(now: Int, names: [Str] = ["ann", "bo", "cy"]) -> Conditions {
  var travel = Travel {}
  for (from, to, minutes) in [("town", "town", 20), ("town", "hill", 60), ("hill", "town", 40)] {
    travel.minutes.get_or_insert(from, Map())[to] = minutes
  }

  Conditions { now, travel, available: names.map(name => Technician { id: name, name }) }
}
