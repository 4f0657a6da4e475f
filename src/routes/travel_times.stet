// The clerk's routes for driving times between areas.
import error
import json { Json }
import server/http { Request, Response }
import server/verbs { Verbs }
import /src/access { Clerk }
import /src/job { Area }
import /src/planning/visits { Minutes }
import /src/schedule
import /src/state { database }

pub fn add_routes(edit router: http.Router<Text>) {
  router.with(schedule.large_change, group => group.write("POST /travel-times", set))
  router.read("GET /travel-times", list)
}

data TravelTime is Json { from: Area, to: Area, minutes: Minutes, return_minutes: Minutes? = none }
data NewTimes is Json { times: List<TravelTime> }

// The times that the list gives. A way back is only here if it has one of its own.
fn NewTimes.by_trip(self) -> Map<(Text, Text), Minutes> {
  var trips = Map<(Text, Text), Minutes>()
  for entry in @times {
    add_trip(edit trips, entry.from, entry.to, entry.minutes)
    if entry.return_minutes is some(back) { add_trip(edit trips, entry.to, entry.from, back) }
  }

  trips
}

fn add_trip(edit trips: Map<(Text, Text), Minutes>, from: Str, to: Str, minutes: Minutes) {
  first_given = trips.get_or_insert((from, to), minutes)
  error.check(first_given == minutes, "The list gives one trip two different times.")
}

fn set(clerk: Clerk, request: Request, new: NewTimes) -> Response {
  trips = new.by_trip()
  database.write(request, clerk, (state, tx) => {
    for (from, to), minutes in trips {
      state.travel.put((from, to), minutes)

      // A way back that isn't given is taken to be at least as long.
      if trips.has((to, from)) { continue }
      state.travel.put((to, from), max(minutes, state.travel.get((to, from)) else minutes))
    }

    http.json_of(200, schedule.revise_upcoming(edit state, tx.now))
  })
}

const page_size = 500

data Wanted is http.Query { from: Text = "" }
data TimesPage is Json { times: List<TravelTime>, next: Text? }

fn list(_: Clerk, request: Request, wanted: Wanted) -> TimesPage {
  database.read(request, state => {
    page = state.travel.all().page(wanted.from, page_size, ((from, to), minutes) => {
      // Without its own way back, an entry that's sent again could lengthen that.
      back = state.travel.get((to, from))
      TravelTime { from, to, minutes, return_minutes: if back == minutes { none } else { back } }
    })

    TimesPage { times: page.items, next: page.next }
  })
}
