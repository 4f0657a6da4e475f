// The clerk's routes for driving times between areas.
import error
import json { Json }
import server/http { Request, Response }
import server/verbs { Verbs }
import /src/access { Clerk }
import /src/job { Area }
import /src/planning/visits { Minutes }
import /src/schedule
import /src/state { database }

pub fn add_routes(edit router: http.Router<Text>) {
  router.write("POST /travel-times", set)
  router.read("GET /travel-times", list)
}

data TravelTime is Json { from: Area, to: Area, minutes: Minutes, return_minutes: Minutes? = none }
data NewTimes is Json { times: List<TravelTime> }

fn set(clerk: Clerk, request: Request, new: NewTimes) -> Response {
  database.write(request, clerk, (state, tx) => {
    for entry in new.times {
      back = entry.return_minutes else entry.minutes
      error.check(
        entry.from != entry.to or back == entry.minutes,
        "An area has one time within it.",
      )
      state.travel.put((entry.from, entry.to), entry.minutes)
      state.travel.put((entry.to, entry.from), back)
    }

    http.json_of(200, schedule.revise_upcoming(edit state, tx.now))
  })
}

const page_size = 500

data Wanted is http.Query { from: Text = "" }
data TimesPage is Json { times: List<TravelTime>, next: Text? }

fn list(_: Clerk, request: Request, wanted: Wanted) -> TimesPage {
  database.read(request, state => {
    page = state.travel.all()
      .page(wanted.from, page_size, ((from, to), minutes) => TravelTime { from, to, minutes })
    TimesPage { times: page.items, next: page.next }
  })
}
