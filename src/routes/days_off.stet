// The routes for a technician's days off.
import error
import json { Json }
import time { Date }
import server/http { Request, Response, SignedIn }
import server/verbs { Verbs }
import /src/access
import /src/calendar
import /src/refusal { Refusal }
import /src/schedule
import /src/state { DayOff, State, database }

pub fn add_routes(edit router: http.Router<Text>) {
  router.read("GET /technicians/:id/days-off", list)
  router.write("PUT /technicians/:id/days-off/:date", add)
  router.write("DELETE /technicians/:id/days-off/:date", remove)
}

const max_days_off = 1_000

fn upcoming(state: State, id: Str, today: Date) -> List<Date> {
  state.days_off.all().under(id).from((id, today)).keys().map(key => key.1)
}

data DaysOff is Json { days_off: List<Date> }

fn list(caller: SignedIn<Text>, request: Request, id: Str) -> DaysOff {
  today = calendar.date_of(Clock.now())
  database.read(request, state => {
    access.check_acts_for(state, caller, id)
    DaysOff { days_off: upcoming(state, id, today) }
  })
}

data Taken is Json { date: Date, is_short: Bool }

// This is accepted even if it leaves the day short, since a refusal wouldn't cure someone who's
// ill.
fn add(caller: SignedIn<Text>, request: Request, id: Str, date: Date) -> Response {
  database.write(request, caller, (state, tx) => {
    access.check_acts_for(state, caller, id)
    today = calendar.date_of(tx.now)
    if date < today { fail Refusal.day_has_passed.error() }
    state.days_off.put((id, date), DayOff {})
    if upcoming(state, id, today).size > max_days_off { fail Refusal.too_many_days_off.error() }

    schedule.check_can_leave(state, id, date, tx.now)
    schedule.revise(edit state, date, [], tx.now)
    http.json_of(200, Taken { date, is_short: state.plan(date).is_short() })
  })
}

fn remove(caller: SignedIn<Text>, request: Request, id: Str, date: Date) -> Response {
  database.write(request, caller, (state, tx) => {
    access.check_acts_for(state, caller, id)
    if not state.days_off.has((id, date)) { fail error.not_found() }
    state.days_off.remove((id, date))
    schedule.revise(edit state, date, [], tx.now)
    http.empty(204)
  })
}
