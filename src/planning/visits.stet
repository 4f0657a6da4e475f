// What a day's plan is made from. Times are whole minutes since midnight, on the local clock.
import json { Json }

pub const minutes_per_day = 24 * 60

pub type Minutes = Int where 0 <= it <= minutes_per_day

// The inspector may arrive at any minute from `earliest` to `latest`, and stays for `duration`.
pub data Window { earliest: Minutes, latest: Minutes, duration: Minutes }
  where earliest <= latest, duration > 0, latest + duration <= minutes_per_day

pub fn Window.worst_end(self) -> Minutes { @latest + @duration }

pub fn Window.has_opened(self, now: Int) -> Bool { @earliest <= now }

// A technician's first visit is held for them once its window opens this soon.
pub const hold_minutes = 60

pub fn Window.opens_soon(self, now: Int) -> Bool { now < @earliest <= now + hold_minutes }

// Returns none unless these times are in order, and within this window.
pub fn Window.narrowed(self, earliest: Minutes, latest: Minutes) -> Window? {
  if not (@earliest <= earliest <= latest <= @latest) { return none }
  Window { earliest, latest, duration: @duration }
}

// A visit is `postponed` if its window moved later after it had begun. Another then takes its
// place.
pub type Outcome = passed | failed | canceled | postponed

pub data Ending { outcome: Outcome, at: Minutes }

// One wait for an inspector at a job's house. It `is_at_old_address` if the job's address was
// changed after it had begun.
pub data Visit {
  job: Text,
  area: Text,
  window: Window,
  ending: Ending? = none,
  is_at_old_address: Bool = false,
}

// When the technician is sure to be free to leave.
pub fn Visit.free_at(self) -> Minutes { @ending?.at else @window.worst_end() }

pub fn Visit.is_over(self, now: Int) -> Bool { @ending is not none or @window.worst_end() <= now }

// Whether this is the job's booked inspection, and not the record of an earlier one.
pub fn Visit.is_booked_for(self, job: Str) -> Bool { @job == job and @ending is none }

// A job's area or address can be corrected between two of its visits, and the later one is then
// somewhere else.
pub fn Visit.is_at_same_house(self, later: Visit) -> Bool {
  @job == later.job and @area == later.area and not @is_at_old_address
}

// Driving times, by the area that they're from and then the one that they're to.
pub data Travel { minutes: Map<Text, Map<Text, Minutes>> = Map() }

// Returns none if the clerk hasn't entered that time.
pub fn Travel.between(self, from: Visit, to: Visit) -> Minutes? {
  claim if from.job == to.job and from.area == to.area and not from.is_at_old_address {
    result == 0
  } else if @minutes.get(from.area) is some(times) {
    result == times.get(to.area)
  } else {
    result is none
  }

  if from.is_at_same_house(to) { return 0 }
  (try @minutes.get(from.area)).get(to.area)
}

pub data Technician is Json { id: Text, name: Text }

// All that a day's plan depends on, apart from its visits. `now` counts from that day's midnight,
// so it's negative for a day that's still to come.
pub data Conditions { now: Int, travel: Travel, available: List<Technician> }
