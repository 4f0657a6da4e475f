// The route that chooses several jobs' dates together.
import json { Json }
import time { Date }
import server/http { Request }
import server/verbs { Verbs }
import /src/access { Clerk }
import /src/booking { StaffChange }
import /src/booking_list { Entry }
import /src/clock_time { ClockTime }
import /src/proposal { LeftOut, Proposal }
import /src/state { State, database }

pub fn add_routes(edit router: http.Router<Text>) {
  // A large search takes seconds, and shouldn't be stopped because others are using the server.
  router.with(http.Options { slow: :finish }, group => group.read("POST /proposals", propose))
}

data Wanted is Json { jobs: List<Text>, through: Date }

data BookingView {
  job: Text,
  offer: Text,
  address: Text,
  date: Date,
  earliest: ClockTime,
  latest: ClockTime,
}

fn BookingView.new(state: State, entry: Entry) -> BookingView {
  BookingView {
    job: entry.job,
    offer: entry.offer.id,
    address: state.job(entry.job).details.address,
    date: entry.offer.date,
    earliest: ClockTime(entry.offer.window.earliest),
    latest: ClockTime(entry.offer.window.latest),
  }
}

data ProposalView is Json {
  bookings: List<BookingView>,
  left_out: List<LeftOut>,
  days: List<StaffChange>,
  is_best: Bool,
}

fn propose(_: Clerk, request: Request, wanted: Wanted) -> ProposalView {
  booking_list.check_jobs(wanted.jobs)
  now = Clock.now()
  database.read(request, state => {
    Proposal { bookings, left_out, days, is_best } =
      proposal.propose(state, wanted.jobs, wanted.through, now)
    ProposalView {
      bookings: bookings.map(entry => BookingView(state, entry)),
      left_out,
      days,
      is_best,
    }
  })
}
