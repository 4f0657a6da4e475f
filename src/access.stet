// Who may do what. Each account is the permitting clerk's or a technician's.
import error
import server/http { SignedIn }
import ./state { State }

// Technicians have role 0.
pub const clerk_role = 1

pub type Clerk = http.Staff<Text>

fn is_clerk(caller: SignedIn<Text>) -> Bool { caller.role >= clerk_role }

// Fails with 404 unless there's such a technician, and the caller is either them or the clerk.
pub fn check_acts_for(state: State, caller: SignedIn<Text>, technician: Str) {
  may_act = is_clerk(caller) or caller.id == technician
  if not may_act or not state.technicians.has(technician) { fail error.not_found() }
}

// Fails with 404 unless the caller is the clerk, or covers the job's booked inspection.
pub fn check_reports_on(state: State, caller: SignedIn<Text>, job: Str) {
  if is_clerk(caller) { return }
  date = error.found(state.job(job).booked_date())
  if not state.plan(date).stops_of(caller.id).any(stop => stop.visit.is_booked_for(job)) {
    fail error.not_found()
  }
}
