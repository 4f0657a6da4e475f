import server/scenarios { wait }
import /src/scenes {
  add_job, book, log_in, monday, open_office, set_travel, try_to_book, with_server,
}

with scenarios

test "jobs are listed by how soon their permits expire" {
  with_server(() => {
    clerk = log_in("clerk")
    _ = add_job(clerk, "Ash")
    birch = add_job(clerk, "Birch")
    expect clerk.patch(birch, `{"permit_expires":"2027-03-05"}`).status() == 200
    expect clerk.get(birch).text_at("installation_ends") == "2027-02-26"

    first = clerk.get("/jobs?limit=1")
    expect first.text_at("jobs.0.address") == "Birch"
    expect clerk.get("/jobs?from={first.text_at("next")}").text_at("jobs.0.address") == "Ash"
    expect clerk.get("/jobs?status=passed").int_at("jobs.size") == 0
  })
}

test "a job needs real dates and an area" {
  with_server(() => {
    clerk = log_in("clerk")
    ash = add_job(clerk, "Ash")
    expect clerk.patch(ash, `{"permit_expires":"2027-02-30"}`).status() == 400
    expect clerk.patch(ash, `{"area":" "}`).status() == 400
    expect clerk.get("/jobs/nothing").status() == 404
  })
}

test "deleting a job cancels its booking, and takes its address out of the plan" {
  with_server(() => {
    clerk = open_office(["ann"])
    ash = book(clerk, "Ash", monday, "08:00-12:00")
    wait(5h)
    expect clerk.delete(ash).status() == 204
    expect clerk.get(ash).status() == 404

    plan = clerk.get("/plans/{monday}")
    expect plan.text_at("chains.0.stops.0.outcome") == "canceled" and not plan.contains("Ash")
  })
}

test "a technician who went to the wrong area is given time to drive to the right one" {
  with_server(() => {
    clerk = open_office(["ann"])
    set_travel(clerk, "town", "hill", 60)
    ash = book(clerk, "Ash", monday, "08:00-12:00")
    wait(5h)
    _ = clerk.delete("{ash}/booking")
    expect clerk.patch(ash, `{"address":"Ash Hill","area":"hill"}`).status() == 200

    expect try_to_book(clerk, ash, monday, "09:30-12:00") == "no_technician_free"
    expect try_to_book(clerk, ash, monday, "10:30-12:00") == "booked"
    expect clerk.get("/plans/{monday}").text_at("chains.0.stops.1.leave_by") == "09:30"
  })
}

test "a technician who went to the wrong house is given time to drive across its area" {
  with_server(() => {
    clerk = open_office(["ann"])
    ash = book(clerk, "Ash", monday, "08:00-12:00")
    wait(5h)
    expect clerk.patch(ash, `{"address":"Ash Lane"}`).status() == 200

    // It's 09:00, and houses in town are 20 minutes apart.
    expect try_to_book(clerk, ash, monday, "09:05-12:00") == "no_technician_free"
    expect try_to_book(clerk, ash, monday, "09:30-12:00") == "booked"
    expect clerk.get("/plans/{monday}").text_at("chains.0.stops.1.leave_by") == "09:10"
  })
}
