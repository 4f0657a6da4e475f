import server/scenarios { wait }
import /src/scenes {
  book, chains_on, log_in, monday, open_office, try_to_book, try_to_narrow, tuesday, with_server,
}

with scenarios

const passed = `{"verdict":"passed"}`
const failed = `{"verdict":"failed","note":"No label on the disconnect."}`

test "narrowed windows join two chains" {
  with_server(() => {
    clerk = open_office(["ann", "bo"])
    ash = book(clerk, "Ash", tuesday, "08:00-12:00")
    birch = book(clerk, "Birch", tuesday, "08:00-12:00")
    bo = log_in("bo")
    expect try_to_narrow(clerk, ash, "08:00", "09:00") == "narrowed"
    expect try_to_narrow(bo, birch, "09:50", "12:00") == "narrowed"
    expect chains_on(clerk, tuesday) == "ann: Ash Birch"

    // It's no longer Bo's visit.
    expect try_to_narrow(bo, birch, "10:00", "12:00") == "not_found"
    expect bo.post("{birch}/results", passed).status() == 404
  })
}

test "a window can't be widened, reversed or moved into the past" {
  with_server(() => {
    clerk = open_office(["ann"])
    ash = book(clerk, "Ash", monday, "08:00-12:00")
    expect try_to_narrow(clerk, ash, "07:59", "09:00") == "not_within_window"
    expect try_to_narrow(clerk, ash, "11:00", "12:01") == "not_within_window"
    expect try_to_narrow(clerk, ash, "11:00", "10:00") == "not_within_window"
    wait(5h)
    expect try_to_narrow(clerk, ash, "08:00", "08:30") == "window_has_passed"
    expect try_to_narrow(clerk, ash, "08:31", "08:31") == "narrowed"
  })
}

test "a failed inspection frees its technician, and the job can be booked again until it passes" {
  with_server(() => {
    clerk = open_office(["ann", "bo"])
    ann = log_in("ann")
    ash = book(clerk, "Ash", monday, "08:00-12:00")
    _ = book(clerk, "Birch", monday, "11:00-14:00")
    expect ann.post("{ash}/results", failed).text_at("error") == "window_not_open"

    wait(5h)
    expect ann.post("{ash}/results", failed).status() == 204
    expect chains_on(clerk, monday) == "ann: Ash Birch"
    expect clerk.get("/jobs").text_at("jobs.0.results.0.note") == "No label on the disconnect."
    expect clerk.post("{ash}/results", passed).text_at("error") == "not_booked"

    expect try_to_book(clerk, ash, tuesday, "08:00-12:00") == "booked"
    wait(72h)
    expect ann.post("{ash}/results", passed).status() == 204
    expect clerk.get(ash).text_at("status") == "passed"
    expect try_to_book(clerk, ash, "2027-03-09", "08:00-12:00") == "already_passed"
    expect clerk.delete("{ash}/booking").text_at("error") == "not_booked"
  })
}
