// Compares the search with a trial of every choice, whose days are judged by model.tests.
import random
import ./generators
import ./model
import ./plan { Plan }
import ./samples
import ./visits { Conditions, Visit }

// A day as the model sees it. A visit's job is named by its number.
type PlainDay { plan: Plan, conditions: Conditions, offered: List<Visit> }

type Week { job_count: Int, days: List<Day> = [], plain: List<PlainDay> = [], aims: Aims }

fn random_week(seed: u64, job_count: Int, most_offers_a_day: Int) -> Week {
  var rng = random.new(seed)
  aims = Aims { urgent: u32(rng.below(1 << job_count)), room: rng.below(3 * job_count) }
  var week = Week { job_count, aims }
  for date in [1, 2, 4] {
    (day, conditions) = generators.random_day(edit rng)
    jobs = List.filled_by(1 + rng.below(most_offers_a_day), _ => JobNumber(rng.below(job_count)))
    offered = jobs.map(job => generators.often_brief_visit(edit rng, "{job}", conditions.now))
    room = rng.below(2 * job_count)
    forecast = Forecast(day, offered, conditions)
    week.days.push(Day { date, jobs, booked: day.booked().size, room, forecast })
    week.plain.push(PlainDay { plan: day, conditions, offered })
  }

  week
}

fn Week.nothing(self) -> Choice { @days.map(day => List.filled(day.jobs.size, false)) }

// The greatest is best. Returns none if the choice doesn't fit.
fn Week.merit(self, choice: Choice) -> (Int, Int, Int, Int)? {
  var booked = List<Text>(), staff = 0, dates = 0
  for at, day in @plain {
    var new = List<Visit>()
    for offer, visit in day.offered {
      if choice[at][offer] { new.push(visit) }
    }

    if new.size > @days[at].room { return none }
    staff += try model.extra_staff(day.plan, new, day.conditions)
    dates += @days[at].date * new.size
    booked += new.map(visit => visit.job)
  }

  if Set.of(booked).size < booked.size or booked.size > @aims.room { return none }
  numbers = List.filled_by(@job_count, job => job)
  urgent = numbers.count(job => booked.has("{job}") and (@aims.urgent >> job) % 2 == 1)
  (urgent, booked.size, -staff, -dates)
}

// Every choice that differs from this one only in the offers of the first few jobs.
fn Week.variations(self, start: Choice, first_few: Int) -> List<Choice> {
  var found: List<Choice> = [start]
  for at, day in @days {
    for offer, job in day.jobs {
      if job >= first_few { continue }
      found += found.map(choice => {
        var other = copy choice
        other[at][offer] = not choice[at][offer]
        other
      })
    }
  }

  found
}

test "no choice that fits is better, whichever jobs are open" (seed: u64) {
  week = random_week(seed, 4, 4)
  fitting = week.variations(week.nothing(), 4).filter(choice => week.merit(choice) is not none)
  var rng = random.new(seed)
  start = fitting[rng.below(fitting.size)]
  for open in 0..=4 {
    rivals = week.variations(start, open).filter(choice => fitting.has(choice))
    chosen = best_choice(week.days, week.aims, start, u32((1 << open) - 1))
    expect rivals.has(chosen)
    expect week.merit(chosen) == rivals.filter_map(choice => week.merit(choice)).max()
  }
}

// These days have no bookings, and three technicians. Even jobs are offered the morning, and odd
// ones the afternoon, so that a technician can take one of each.
fn empty_day(date: Int, jobs: [Int]) -> Day {
  offered = jobs.map(job => {
    if job % 2 == 0 {
      samples.visit("{job}", 800, 1200)
    } else {
      samples.visit("{job}", 1300, 1600)
    }
  })

  forecast = Forecast(Plan {}, offered, samples.conditions(samples.day_before))
  Day { date, jobs: jobs.map(job => JobNumber(job)), booked: 0, room: 200, forecast }
}

test "a search of 12 jobs is full, with 12 offers and 20 bookings on a day" {
  day = Day { ..empty_day(1, List.filled_by(12, job => job)), booked: 20 }
  chosen = choose([day], Aims { urgent: just(11), room: 12 }, [List.filled(12, false)])
  expect chosen.is_best and chosen.choice[0][11]
  expect chosen.choice[0].count(is_taken => is_taken) == 6
}

test "with too many jobs for a full search, the urgent ones still get the room, and pair up" {
  jobs = List.filled_by(14, job => job)
  days = [empty_day(1, jobs), empty_day(2, jobs[..4]), empty_day(3, jobs[..4])]
  start: Choice = [jobs.map(job => job < 6), List.filled(4, false), List.filled(4, false)]
  chosen = choose(days, Aims { urgent: 0b111111 << 8, room: 14 }, start)
  expect not chosen.is_best
  expect chosen.choice == [jobs.map(job => job >= 8), List.filled(4, true), List.filled(4, false)]
}
