// Covers building inspectors' arrival windows with as few solar technicians as possible. NOTES.md
// lists what must always hold, and README.md says what makes sure of each rule.

import cores
import settings
import system
import tzdata
import server/auth
import server/config
import server/http
import server/members
import server/saved_state
import ./access { clerk_role }
import ./routes/accounts
import ./routes/agendas
import ./routes/bookings
import ./routes/days_off
import ./routes/jobs
import ./routes/offers
import ./routes/plans
import ./routes/proposals
import ./routes/recommendations
import ./routes/reports
import ./routes/technicians
import ./routes/town_moves
import ./routes/travel_times
import ./state { database }

fn add_routes(edit router: http.Router<Text>) {
  accounts.add_routes(edit router)
  technicians.add_routes(edit router)
  jobs.add_routes(edit router)
  offers.add_routes(edit router)
  travel_times.add_routes(edit router)
  bookings.add_routes(edit router)
  town_moves.add_routes(edit router)
  plans.add_routes(edit router)
  days_off.add_routes(edit router)
  reports.add_routes(edit router)
  agendas.add_routes(edit router)
  recommendations.add_routes(edit router)
  proposals.add_routes(edit router)
  router.health("/healthz", () => true)
}

fn sign_in(request: http.SignInRequest) -> auth.SignIn<Text> {
  members.identify_caller(request, database.members())
}

pub fn main() {
  system.private_file_modes()  // so that this machine's other users can't read what it saves
  host = settings.host("HOST") else "127.0.0.1"
  port = settings.port("PORT") else 8080
  local_zone = settings.parsed("TIME_ZONE", tzdata.load, "a zone such as America/New_York")
    else fail settings.invalid("TIME_ZONE", "has to be set, as to America/New_York")
  http_config = http.Config { max_body: 65_536, staff_role: clerk_role, logged_params: ["id"] }

  // Check the settings first, since opening the data may upgrade it, and that can't be undone.
  http_config.validate(host)
  with settings.Given = settings.give(local_zone), saved_state.Store = database.open() {
    accounts.appoint_clerk()
    cores.each(config.core_count(port), _ => {
      http.serve(
        host,
        port,
        http_config,
        sign_in,
        http.coded_errors,
        add_routes,
        store: database.upkeep(),
      )
    })
  }
}
