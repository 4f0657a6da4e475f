// Chooses which offers to book for several waiting jobs together.
import ./forecast { Forecast }
import ./tally { Aims, JobNumber, Jobs, Tally, best_picks, just, overlap }

// A day that has offers. `jobs` says whose each offer is, in the order that the forecast has them.
// `room` is how many more bookings the day's quota allows.
pub data Day { date: Int, jobs: List<JobNumber>, room: Int, forecast: Forecast }

// For each day, whether each of its offers is taken.
pub type Choice = List<List<Bool>>

// Returns none unless these offers are for different jobs, and fit the day.
pub fn Day.tally_of(self, taken: [Bool]) -> Tally? {
  var jobs: Jobs = 0
  for at, job in @jobs {
    if not taken[at] { continue }
    if overlap(jobs, just(job)) { return none }
    jobs |= just(job)
  }

  count = jobs.count_ones()
  if count > @room { return none }
  Tally { jobs, staff: try @forecast.extra_staff(taken), dates: @date * count }
}

// Returns the best choice that leaves all but the `open` jobs as they are in `start`, which has to
// fit. The time that this takes is exponential in the number of open jobs.
pub fn best_choice(days: [Day], aims: Aims, start: Choice, open: Jobs) -> Choice {
  options = List.filled_by(days.size, at => days[at].options(start[at], open))
  picks = best_picks(options.map(of_day => of_day.keys()), aims) else panic("the start fits")
  List.filled_by(days.size, at => options[at][picks[at]])
}

// One set of offers for each tally that the day could have. A set that doesn't fit says nothing
// about a larger one, so they're all tried.
fn Day.options(self, start: [Bool], open: Jobs) -> Map<Tally, List<Bool>> {
  var options = Map<Tally, List<Bool>>()
  for set in offer_sets(@jobs, start, open) {
    if @tally_of(set.taken) is some(found) { options[found] = set.taken }
  }

  options
}

type OfferSet { taken: List<Bool>, jobs: Jobs }

// Each way to take at most one offer for each job, and to differ from `start` only in open jobs.
fn offer_sets(jobs: [JobNumber], start: [Bool], open: Jobs) -> List<OfferSet> {
  var sets: List<OfferSet> = [OfferSet { taken: [], jobs: 0 }]
  for at, job in jobs {
    is_open = overlap(open, just(job))
    var longer = List<OfferSet>()
    for set in sets {
      if is_open or not start[at] { longer.push(OfferSet { ..set, taken: set.taken + [false] }) }
      if (is_open or start[at]) and not overlap(set.jobs, just(job)) {
        longer.push(OfferSet { taken: set.taken + [true], jobs: set.jobs | just(job) })
      }
    }

    sets = longer
  }

  sets
}
