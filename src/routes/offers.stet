// The clerk's routes for the windows that a town has offered for a job's inspection.
import error
import json { Json }
import time { Date }
import server/http { Created, Reply, Request, Response }
import server/verbs { Verbs }
import /src/access { Clerk }
import /src/clock_time { ClockTime }
import /src/job { Offer }
import /src/planning/visits { Minutes, Window, minutes_per_day }
import /src/refusal { Refusal }
import /src/state { database }

pub fn add_routes(edit router: http.Router<Text>) {
  router.write("POST /jobs/:id/offers", add)
  router.write("DELETE /jobs/:id/offers/:offer", withdraw)
}

pub data OfferView is Json {
  id: Text,
  date: Date,
  earliest: ClockTime,
  latest: ClockTime,
  inspection_minutes: Int,
}

pub fn OfferView.new(offer: Offer) -> OfferView {
  OfferView {
    id: offer.id,
    date: offer.date,
    earliest: ClockTime(offer.window.earliest),
    latest: ClockTime(offer.window.latest),
    inspection_minutes: offer.window.duration,
  }
}

type InspectionMinutes = Minutes where it > 0

data NewOffer is Json {
  date: Date,
  earliest: ClockTime,
  latest: ClockTime,
  inspection_minutes: InspectionMinutes = 30,
}

fn NewOffer.window(self) -> Window {
  (earliest, latest, duration) = (@earliest.minutes, @latest.minutes, @inspection_minutes)
  error.check(earliest <= latest, "The window ends before it opens.", code: "bad_window")
  error.check(
    latest + duration <= minutes_per_day,
    "The inspection could run past midnight.",
    code: "bad_window",
  )
  Window { earliest, latest, duration }
}

fn add(clerk: Clerk, request: Request, id: Str, new: NewOffer) -> Response {
  window = new.window()
  database.write(request, clerk, (state, tx) => {
    var job = state.job(id)
    if not job.has_room_for_offer() { fail Refusal.too_many_offers.error() }
    offer = Offer { id: tx.new_id(), date: new.date, window }
    job.offers.push(offer)
    state.jobs.put(id, job)
    Created(OfferView(offer)).respond()
  })
}

// A booking that was made from the offer stays.
fn withdraw(clerk: Clerk, request: Request, id: Str, offer: Str) -> Response {
  database.write(request, clerk, (state, _) => {
    var job = state.job(id)
    at = error.found(job.offers.find_where(other => other.id == offer))
    _ = job.offers.remove(at)
    state.jobs.put(id, job)
    http.empty(204)
  })
}
