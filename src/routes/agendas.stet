// The route that shows a technician where to be, and when they're free.
import error
import json { Json }
import time { Date }
import server/http { Request, SignedIn }
import server/verbs { Verbs }
import /src/access
import /src/calendar
import /src/clock_time { ClockTime }
import /src/planning/plan { Stop }
import /src/state { State, database }
import ./plans { StopView }

pub fn add_routes(edit router: http.Router<Text>) {
  router.read("GET /technicians/:id/agenda", show)
}

data Gap { from: ClockTime, until: ClockTime }

data AgendaDay {
  date: Date,
  is_day_off: Bool,
  stops: List<StopView>,
  free_between_stops: List<Gap>,
  released_at: ClockTime?,
}

type DayCount = Int where 1 <= it <= 366
data Wanted is http.Query { from: Date? = none, days: DayCount = 7 }
data Agenda is Json { days: List<AgendaDay> }

fn show(caller: SignedIn<Text>, request: Request, id: Str, wanted: Wanted) -> Agenda {
  first = wanted.from else calendar.date_of(Clock.now())
  last = error.check_field("days", first.plus_days(wanted.days - 1), "goes past the year 9999")
  database.read(request, state => {
    access.check_acts_for(state, caller, id)
    Agenda { days: first.through(last).map(date => agenda_day(state, id, date)) }
  })
}

fn agenda_day(state: State, technician: Str, date: Date) -> AgendaDay {
  stops = state.plan(date).stops_of(technician)
  AgendaDay {
    date,
    is_day_off: state.days_off.has((technician, date)),
    stops: plans.view_stops(state, stops),
    free_between_stops: gaps(stops),
    released_at: stops.last().map(stop => ClockTime(stop.visit.free_at())),
  }
}

fn gaps(stops: [Stop]) -> List<Gap> {
  var found = List<Gap>()
  for at in 1..stops.size {
    (from, until) = (stops[at - 1].visit.free_at(), stops[at].leave_by())
    if from < until {
      found.push(Gap { from: ClockTime(from), until: ClockTime(until) })
    }
  }

  found
}
