// The routes for news from an inspector, which may reach the clerk or the technician first.
import json { Json }
import server/http { Request, Response, SignedIn }
import server/verbs { Verbs }
import /src/access
import /src/clock_time { ClockTime }
import /src/job { Note, Verdict }
import /src/schedule
import /src/state { database }

pub fn add_routes(edit router: http.Router<Text>) {
  router.write("PUT /jobs/:id/window", narrow)
  router.write("POST /jobs/:id/results", record_result)
}

data Narrowed is Json { earliest: ClockTime, latest: ClockTime }

fn narrow(caller: SignedIn<Text>, request: Request, id: Str, to: Narrowed) -> Response {
  database.write(request, caller, (state, tx) => {
    access.check_reports_on(state, caller, id)
    schedule.narrow(edit state, id, to.earliest.minutes, to.latest.minutes, tx.now)
    http.empty(204)
  })
}

data NewResult is Json { verdict: Verdict, note: Note? = none }

fn record_result(caller: SignedIn<Text>, request: Request, id: Str, new: NewResult) -> Response {
  database.write(request, caller, (state, tx) => {
    access.check_reports_on(state, caller, id)
    schedule.record_result(edit state, id, new.verdict, new.note, tx.now)
    http.empty(204)
  })
}
