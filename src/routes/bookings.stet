// The routes that book inspections, singly or in a list.
import error
import json { Json }
import server/http { Request, Response }
import server/verbs { Verbs }
import /src/access { Clerk }
import /src/booking { Refused, StaffChange }
import /src/booking_list { Entry }
import /src/job { Offer }
import /src/refusal { Refusal }
import /src/schedule
import /src/state { State, database }
import ./jobs

pub fn add_routes(edit router: http.Router<Text>) {
  router.write("PUT /jobs/:id/booking", book)
  router.write("DELETE /jobs/:id/booking", cancel)
  router.with(schedule.large_change, group => group.write("POST /bookings", book_all))
}

fn find_offer(state: State, job: Str, offer: Str) -> Offer {
  state.job(job).offers.first_where(offered => offered.id == offer) else fail error.not_found()
}

data Choice is Json { offer: Text }

fn book(clerk: Clerk, request: Request, id: Str, choice: Choice) -> Response {
  database.write(request, clerk, (state, tx) => {
    offer = find_offer(state, id, choice.offer)
    booking.book_one(edit state, id, offer, tx.now) catch Refused(refused) {
      fail refused.reason.error()
    }

    http.json_of(200, jobs.view(id, state.job(id)))
  })
}

fn cancel(clerk: Clerk, request: Request, id: Str) -> Response {
  database.write(request, clerk, (state, tx) => {
    schedule.cancel(edit state, id, tx.now)
    http.empty(204)
  })
}

data NewBooking { job: Text, offer: Text }
data NewList is Json { bookings: List<NewBooking> }
data Booked is Json { days: List<StaffChange> }

// The usual error, with one more field.
data RefusedView is Json { error: Refusal, message: Text, job: Text? }

pub fn refuse(refusal: Refused) -> Response {
  Refused { reason, job } = refusal
  http.json(409, json.encode(RefusedView { error: reason, message: "{reason.message}", job }))
}

fn book_all(clerk: Clerk, request: Request, list: NewList) -> Response {
  booking_list.check_jobs(list.bookings.map(new => new.job))
  database.write(request, clerk, (state, tx) => {
    entries =
      list.bookings.map(new => Entry { job: new.job, offer: find_offer(state, new.job, new.offer) })
    days = booking_list.book(edit state, entries, tx.now) catch Refused(refusal) {
      return refuse(refusal)
    }

    http.json_of(200, Booked { days })
  })
}
