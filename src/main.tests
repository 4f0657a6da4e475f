// Tests of the whole server. Each feature's own scenes are beside its routes.
import zone
import server/access_test { Customer }
import server/request_search
import server/scenarios { anonymous, kill, start, wait }
import ./scenes { add_job, credentials, hire, log_in, monday, try_to_book, tuesday, with_server }

with scenarios

test "the clerk adds a technician, who can log in after a crash" {
  with_server(() => {
    clerk = log_in("clerk")
    _ = hire(clerk, "ann")
    expect clerk.post("/technicians", credentials("ann")).status() == 409

    kill()
    start([])
    expect log_in("ann").post("/technicians", credentials("bo")).status() == 403
  })
}

test "a new password replaces the one that the clerk chose" {
  with_server(() => {
    _ = hire(log_in("clerk"), "ann")
    passwords = `{"password":"ann password","new_password":"only mine now"}`
    expect log_in("ann").post("/password", passwords).status() == 200
    expect anonymous().post("/login", credentials("ann")).status() == 401
    expect anonymous().post("/login", `{"name":"ann","password":"only mine now"}`).status() == 200
  })
}

// The "customers" whom this server keeps apart are the technicians.
fn set_up_technician(name: Str) -> Customer {
  clerk = log_in("clerk")
  path = hire(clerk, name)
  (technician, spare) = (log_in(name), log_in(name))
  scenes.set_travel(clerk, "town", "town", 20)
  expect spare.put("{path}/days-off/2027-03-03", "").status() == 200

  // An inspection fails within minutes, and the next is booked and narrowed.
  job = add_job(clerk, "{name} Street")
  soon = zone.format("%H:%M", Clock.now() - 5h + 2m)  // in New York
  expect try_to_book(clerk, job, monday, "{soon}-12:00") == "booked"
  wait(2m)
  expect clerk.post("{job}/results", `{"verdict":"failed"}`).status() == 204
  expect try_to_book(clerk, job, tuesday, "08:00-12:00") == "booked"
  expect clerk.put("{job}/window", `{"earliest":"08:00","latest":"11:00"}`).status() == 204
  expect clerk.get("/plans/{tuesday}").status() == 200

  Customer {
    people: [technician],
    staff: [clerk],
    staff_only: [
      "/technicians",
      "/technicians/:id",
      "/jobs/* except /jobs/:id/window /jobs/:id/results",
      "/plans/*",
      "/travel-times",
    ],
    leavers: [(spare, spare.new_request("POST", "/logout", ""))],
  }
}

test "a technician can't reach another's data, or the clerk's routes" {
  set_time_limit(5m)

  // This test adds technicians of its own, so the set-up can't tell who may send a visit's result.
  // routes/reports.tests tries that route as its technician and as another.
  access_test.run(with_server, set_up_technician, [:untested("POST /jobs/:id/results")])
}

test "no sequence of requests breaks a rule" (seed: request_search.Seed) {
  request_search.run(with_server, seed, set_up_technician)
}
