// The routes for a job's booked inspection.
import error
import json { Json }
import server/http { Request, Response }
import server/verbs { Verbs }
import /src/access { Clerk }
import /src/schedule
import /src/state { database }
import ./jobs

pub fn add_routes(edit router: http.Router<Text>) {
  router.write("PUT /jobs/:id/booking", book)
  router.write("DELETE /jobs/:id/booking", cancel)
}

data Choice is Json { offer: Text }

fn book(clerk: Clerk, request: Request, id: Str, choice: Choice) -> Response {
  database.write(request, clerk, (state, tx) => {
    job = state.job(id)
    offer =
      job.offers.first_where(offered => offered.id == choice.offer) else fail error.not_found()
    schedule.book(edit state, id, offer, tx.now)
    http.json_of(200, jobs.view(id, state.job(id)))
  })
}

fn cancel(clerk: Clerk, request: Request, id: Str) -> Response {
  database.write(request, clerk, (state, tx) => {
    schedule.cancel(edit state, id, tx.now)
    http.empty(204)
  })
}
