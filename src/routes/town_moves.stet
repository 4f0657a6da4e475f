// The route that moves a town's inspections to another day.
import error
import json { Json }
import time { Date }
import server/http { Request, Response }
import server/verbs { Verbs }
import /src/access { Clerk }
import /src/booking { Refused, StaffChange }
import /src/clock_time { ClockTime }
import /src/schedule
import /src/state { database }
import /src/town_move
import ./bookings { refuse }

pub fn add_routes(edit router: http.Router<Text>) {
  router.with(schedule.large_change, group => group.write("POST /plans/:date/move", move))
}

data NewMove is Json { areas: List<Text>, to: Date }
data MovedVisit { job: Text, address: Text, earliest: ClockTime, latest: ClockTime }
data Moved is Json { moved: List<MovedVisit>, days: List<StaffChange> }

fn move(clerk: Clerk, request: Request, date: Date, new: NewMove) -> Response {
  error.check(not new.areas.is_empty(), "A move has to name an area.")
  error.check(new.to != date, "A move has to be to another day.")
  areas = Set.of(new.areas)
  database.write(request, clerk, (state, tx) => {
    now = tx.now
    made = town_move.move(
      edit state,
      date,
      areas,
      new.to,
      now,
      () => tx.new_id(),
    ) catch Refused(refusal) {
      return refuse(refusal)
    }

    moved = made.moved.map(visit => MovedVisit {
      job: visit.job,
      address: state.job(visit.job).details.address,
      earliest: ClockTime(visit.window.earliest),
      latest: ClockTime(visit.window.latest),
    })

    http.json_of(200, Moved { moved, days: made.days })
  })
}
