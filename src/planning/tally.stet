// What a set of new bookings comes to, and the best way to combine one such set from each day.
// Days only affect each other through the jobs that they take, so this goes through the days in
// turn, and keeps the cheapest way to book each set of jobs.

pub type JobNumber = Int where 0 <= it < 32

// A set of jobs, with one bit for each.
pub type Jobs = u32

pub fn just(job: JobNumber) -> Jobs { u32(1) << job }

pub fn overlap(a: Jobs, b: Jobs) -> Bool { (a & b) != 0 }

// The jobs that are booked, the technician-days that this adds, and the sum of their dates.
pub data Tally { jobs: Jobs = 0, staff: Int = 0, dates: Int = 0 }

fn Tally.plus(self, other: Tally) -> Tally {
  Tally { jobs: @jobs | other.jobs, staff: @staff + other.staff, dates: @dates + other.dates }
}

// `room` is how many more bookings the quota on all days allows.
pub data Aims { urgent: Jobs, room: Int }

// The least is best.
fn Aims.rank(self, total: Tally) -> (Int, Int, Int, Int) {
  (-(total.jobs & @urgent).count_ones(), -total.jobs.count_ones(), total.staff, total.dates)
}

// One tally for each of the days so far.
type Partial { picks: List<Tally> = [], total: Tally = Tally {} }

// Returns one of each day's tallies, or none if every choice books a job twice or has too many.
pub fn best_picks(days: [List<Tally>], aims: Aims) -> List<Tally>? {
  var cheapest = Map<Jobs, Partial>()
  cheapest[0] = Partial {}
  for options in days { cheapest = add_day(cheapest, options) }

  allowed = cheapest.values().filter(partial => partial.total.jobs.count_ones() <= aims.room)
  (try allowed.min_by(partial => aims.rank(partial.total))).picks
}

fn add_day(so_far: Map<Jobs, Partial>, options: [Tally]) -> Map<Jobs, Partial> {
  var cheapest = Map<Jobs, Partial>()
  for _, partial in so_far { extend(edit cheapest, partial, options) }
  cheapest
}

fn extend(edit cheapest: Map<Jobs, Partial>, partial: Partial, options: [Tally]) {
  for option in options {
    if overlap(partial.total.jobs, option.jobs) { continue }
    total = partial.total.plus(option)
    if cheapest.get(total.jobs) is some(known)
        and (known.total.staff, known.total.dates) <= (total.staff, total.dates) {
      continue
    }

    cheapest[total.jobs] = Partial { picks: partial.picks + [option], total }
  }
}
