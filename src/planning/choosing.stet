// Chooses which offers to book for several waiting jobs together.
import random
import ./forecast { Forecast }
import ./tally { Aims, JobNumber, Jobs, Tally, best_picks, just, overlap }

// A day that has offers. `jobs` says whose each offer is, in the order that the forecast has them.
// It has `booked` visits already, and its quota has `room` for so many more.
pub data Day { date: Int, jobs: List<JobNumber>, booked: Int, room: Int, forecast: Forecast }

// For each day, whether each of its offers is taken.
pub type Choice = List<List<Bool>>

// Returns none unless these offers are for different jobs, and fit the day.
pub fn Day.tally_of(self, taken: [Bool]) -> Tally? {
  var jobs: Jobs = 0
  for at, job in @jobs {
    if not taken[at] { continue }
    if overlap(jobs, just(job)) { return none }
    jobs |= just(job)
  }

  count = jobs.count_ones()
  if count > @room { return none }
  Tally { jobs, staff: try @forecast.extra_staff(taken), dates: @date * count }
}

// A full search is promised for 12 jobs, with 12 offers and 20 bookings on each day.
const full_search_jobs = 12
const full_search_work_per_day = (1 << 12) * 20 * 20

// Beyond that, these bound each partial search, and then all of them together.
const partial_search_jobs = 8
const partial_search_sets_per_day = 128
const max_partial_searches = 200
const max_partial_work = 50_000_000

pub data Chosen { choice: Choice, is_best: Bool }

// Returns a choice that's at least as good as `start`, which has to fit. If there are too many to
// try, it chooses again for a few jobs at a time.
pub fn choose(days: [Day], aims: Aims, start: Choice) -> Chosen {
  offered = jobs_offered(days)
  if offered.count_ones() <= full_search_jobs
      and days.all(day => day.work(offered) <= full_search_work_per_day) {
    return Chosen { choice: best_choice(days, aims, start, offered), is_best: true }
  }

  // The seed is fixed, so that the same question gets the same answer.
  var rng = random.new(0), choice = copy start, work = 0
  for _ in 0..max_partial_searches {
    if work >= max_partial_work { break }
    open = draw_jobs(edit rng, days, offered)
    choice = best_choice(days, aims, choice, open)
    work += days.sum(day => day.work(open))
  }

  Chosen { choice, is_best: false }
}

fn jobs_offered(days: [Day]) -> Jobs {
  var jobs: Jobs = 0
  for day in days {
    for job in day.jobs { jobs |= just(job) }
  }

  jobs
}

// How many sets a search of these jobs tries on this day. Each job takes one of its offers, or
// none.
fn Day.count_sets(self, open: Jobs) -> Int {
  var count = 1
  for job in 0..32 {
    if overlap(open, just(job)) { count *= 1 + @jobs.count(other => other == job) }
  }

  count
}

// Past a small day, the time to try a set grows as the square of the day's visits.
fn Day.work(self, open: Jobs) -> Int { @count_sets(open) * max(@booked, 20) * max(@booked, 20) }

// Draws as many of the offered jobs as a partial search can take.
fn draw_jobs(edit rng: random.Rng, days: [Day], offered: Jobs) -> Jobs {
  var order = List.filled_by(32, job => JobNumber(job)), open: Jobs = 0
  rng.shuffle(edit order)
  for job in order {
    more = (open | just(job)) & offered
    if more.count_ones() > partial_search_jobs { break }
    if days.all(day => day.count_sets(more) <= partial_search_sets_per_day) { open = more }
  }

  open
}

// Returns the best choice that leaves all but the `open` jobs as they are in `start`, which has to
// fit. The time that this takes is exponential in the number of open jobs.
fn best_choice(days: [Day], aims: Aims, start: Choice, open: Jobs) -> Choice {
  options = List.filled_by(days.size, at => days[at].options(start[at], open))
  picks = best_picks(options.map(of_day => of_day.keys()), aims) else panic("the start fits")
  List.filled_by(days.size, at => options[at][picks[at]])
}

// One set of offers for each tally that the day could have. A set that doesn't fit says nothing
// about a larger one, so they're all tried.
fn Day.options(self, start: [Bool], open: Jobs) -> Map<Tally, List<Bool>> {
  var options = Map<Tally, List<Bool>>()
  for set in offer_sets(@jobs, start, open) {
    if @tally_of(set.taken) is some(found) { options[found] = set.taken }
  }

  options
}

type OfferSet { taken: List<Bool>, jobs: Jobs }

// Each way to take at most one offer for each job, and to differ from `start` only in open jobs.
fn offer_sets(jobs: [JobNumber], start: [Bool], open: Jobs) -> List<OfferSet> {
  var sets: List<OfferSet> = [OfferSet { taken: [], jobs: 0 }]
  for at, job in jobs {
    is_open = overlap(open, just(job))
    var longer = List<OfferSet>()
    for set in sets {
      if is_open or not start[at] { longer.push(OfferSet { ..set, taken: set.taken + [false] }) }
      if (is_open or start[at]) and not overlap(set.jobs, just(job)) {
        longer.push(OfferSet { taken: set.taken + [true], jobs: set.jobs | just(job) })
      }
    }

    sets = longer
  }

  sets
}
