// The clerk's routes for jobs.
import format
import json { Json }
import time { Date }
import server/http { Created, Reply, Request, Response }
import server/verbs { Verbs }
import /src/access { Clerk }
import /src/job { Details, InspectionResult, Job, Status }
import /src/schedule
import /src/state { database }
import ./offers { OfferView }

pub fn add_routes(edit router: http.Router<Text>) {
  router.write("POST /jobs", add)
  router.read("GET /jobs", list)
  router.read("GET /jobs/:id", show)
  router.write("PATCH /jobs/:id", change)
  router.write("DELETE /jobs/:id", remove)
}

pub data JobView is Json {
  id: Text,
  details: format.Flat<Details>,
  status: Status,
  inspection_date: Date?,
  offers: List<OfferView>,
  results: List<InspectionResult>,
}

pub fn view(id: Str, job: Job) -> JobView {
  JobView {
    id,
    details: format.Flat(job.details),
    status: job.status,
    inspection_date: job.inspection_date,
    offers: job.offers.map(offer => OfferView(offer)),
    results: job.results,
  }
}

fn add(clerk: Clerk, request: Request, details: Details) -> Response {
  database.write(request, clerk, (state, tx) => {
    (id, job) = (tx.new_id(), Job(details))
    state.jobs.insert(id, job)
    Created(view(id, job)).respond()
  })
}

type PageSize = Int where 1 <= it <= 200
data Wanted is http.Query { status: Status = :waiting, from: Text = "", limit: PageSize = 50 }
data JobPage is Json { jobs: List<JobView>, next: Text? }

// The permit that expires first comes first.
fn list(_: Clerk, request: Request, wanted: Wanted) -> JobPage {
  database.read(request, state => {
    rows = state.jobs.all_by(it => it.urgency).under(wanted.status.name)
    page = rows.page(wanted.from, wanted.limit, (id, job) => view(id, job))
    JobPage { jobs: page.items, next: page.next }
  })
}

fn show(_: Clerk, request: Request, id: Str) -> JobView {
  database.read(request, state => view(id, state.job(id)))
}

fn change(clerk: Clerk, request: Request, id: Str, patch: http.Patch<Details>) -> Response {
  database.write(request, clerk, (state, tx) => {
    schedule.set_details(edit state, id, patch.applied_to(state.job(id).details), tx.now)
    http.json_of(200, view(id, state.job(id)))
  })
}

fn remove(clerk: Clerk, request: Request, id: Str) -> Response {
  database.write(request, clerk, (state, tx) => {
    if state.job(id).status is :booked { schedule.cancel(edit state, id, tx.now) }
    state.jobs.remove(id)
    http.empty(204)
  })
}
