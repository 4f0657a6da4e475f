import server/scenarios
import /src/scenes { add_job, log_in, with_server }

with scenarios

test "jobs are listed by how soon their permits expire" {
  with_server(() => {
    clerk = log_in("clerk")
    _ = add_job(clerk, "Ash")
    birch = add_job(clerk, "Birch")
    expect clerk.patch(birch, `{"permit_expires":"2027-03-05"}`).status() == 200
    expect clerk.get(birch).text_at("installation_ends") == "2027-02-26"

    first = clerk.get("/jobs?limit=1")
    expect first.text_at("jobs.0.address") == "Birch"
    expect clerk.get("/jobs?from={first.text_at("next")}").text_at("jobs.0.address") == "Ash"
    expect clerk.get("/jobs?status=passed").int_at("jobs.size") == 0
  })
}

test "a job needs real dates and an area" {
  with_server(() => {
    clerk = log_in("clerk")
    ash = add_job(clerk, "Ash")
    expect clerk.patch(ash, `{"permit_expires":"2027-02-30"}`).status() == 400
    expect clerk.patch(ash, `{"area":" "}`).status() == 400
    expect clerk.get("/jobs/nothing").status() == 404
  })
}
