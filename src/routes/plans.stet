// The routes that show each day's plan.
import format
import json { Json }
import time { Date }
import server/http { Request }
import server/verbs { Verbs }
import /src/access { Clerk }
import /src/calendar
import /src/clock_time { ClockTime }
import /src/planning/plan { Plan, Stop }
import /src/planning/visits { Outcome, Technician }
import /src/schedule
import /src/state { State, database }

pub fn add_routes(edit router: http.Router<Text>) {
  router.read("GET /plans", list)
  router.read("GET /plans/:date", show)
}

pub data StopView {
  job: Text,
  address: Text?,        // unless the job has been deleted
  leave_by: ClockTime?,  // from the house before
  earliest: ClockTime,
  latest: ClockTime,
  free_at: ClockTime,
  outcome: Outcome?,
}

pub fn view_stops(state: State, stops: [Stop]) -> List<StopView> {
  List.filled_by(stops.size, at => {
    visit = stops[at].visit
    StopView {
      job: visit.job,
      address: state.jobs.read(visit.job, job => copy job.details.address),
      leave_by: if at == 0 { none } else { ClockTime(stops[at].leave_by()) },
      earliest: ClockTime(visit.window.earliest),
      latest: ClockTime(visit.window.latest),
      free_at: ClockTime(visit.free_at()),
      outcome: visit.ending?.outcome,
    }
  })
}

data Summary {
  date: Date,
  technicians_used: Int,
  technicians_available: Int,
  uncovered_jobs: List<Text>,
}

fn summarize(state: State, date: Date, plan: Plan) -> Summary {
  Summary {
    date,
    technicians_used: plan.technicians_used(),
    technicians_available: schedule.available_on(state, date).size,
    uncovered_jobs: plan.uncovered_jobs(),
  }
}

const page_size = 100

data Wanted is http.Query { from: Text = "" }
data SummaryPage is Json { plans: List<Summary>, next: Text? }

fn list(_: Clerk, request: Request, wanted: Wanted) -> SummaryPage {
  today = calendar.date_of(Clock.now())
  database.read(request, state => {
    upcoming = state.plans.all().from(today)
    page = upcoming.page(wanted.from, page_size, (date, plan) => summarize(state, date, plan))
    SummaryPage { plans: page.items, next: page.next }
  })
}

data ChainView { technician: Technician?, stops: List<StopView> }
data Trip { from: Text, to: Text }

data PlanView is Json {
  summary: format.Flat<Summary>,
  chains: List<ChainView>,
  missing_travel_times: List<Trip>,
}

fn show(_: Clerk, request: Request, date: Date) -> PlanView {
  now = calendar.minutes_into(date, Clock.now())
  database.read(request, state => {
    plan = state.plan(date)
    PlanView {
      summary: format.Flat(summarize(state, date, plan)),
      chains: plan.chains.map(chain => ChainView {
        technician: chain.technician,
        stops: view_stops(state, chain.stops),
      }),
      missing_travel_times: missing_travel_times(state, plan, now),
    }
  })
}

// Returns the trips that might link two visits, if the clerk entered their times.
fn missing_travel_times(state: State, plan: Plan, now: Int) -> List<Trip> {
  var trips = Set<(Text, Text)>()
  all_visits = plan.visits()
  for next in plan.booked() {
    if next.window.has_opened(now) { continue }
    for first in all_visits {
      if not first.is_at_same_house(next) and first.free_at() <= next.window.earliest {
        trips.add((first.area, next.area))
      }
    }
  }

  trips.keys().filter(trip => not state.travel.has(trip)).map(((from, to)) => Trip { from, to })
}
