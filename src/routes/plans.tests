import server/scenarios
import /src/scenes { book, chains_on, monday, open_office, try_to_book, tuesday, with_server }

with scenarios

test "a plan links the visits that one person can cover" {
  with_server(() => {
    clerk = open_office(["ann", "bo", "cy"])
    _ = book(clerk, "Ash", tuesday, "08:00-12:00")
    _ = book(clerk, "Birch", tuesday, "13:00-15:00")
    _ = book(clerk, "Cedar", tuesday, "10:00-14:00")
    expect chains_on(clerk, tuesday) == "ann: Ash Birch, bo: Cedar"

    plan = clerk.get("/plans/{tuesday}")
    expect (plan.int_at("technicians_used"), plan.int_at("technicians_available")) == (2, 3)
    expect plan.text_at("chains.0.stops.0.free_at") == "12:30"
    expect plan.text_at("chains.0.stops.1.leave_by") == "12:40"
    expect plan.json_at("missing_travel_times") == "[]"
  })
}

test "a booking that moves leaves its old day's plan" {
  with_server(() => {
    clerk = open_office(["ann"])
    ash = book(clerk, "Ash", tuesday, "08:00-12:00")
    expect try_to_book(clerk, ash, tuesday, "09:00-13:00") == "booked"
    expect chains_on(clerk, tuesday) == "ann: Ash"
    expect try_to_book(clerk, ash, monday, "09:00-13:00") == "booked"
    expect chains_on(clerk, tuesday) == ""

    upcoming = clerk.get("/plans")
    expect upcoming.int_at("plans.size") == 1 and upcoming.text_at("plans.0.date") == monday
  })
}

test "a plan asks for the travel times that might save a technician" {
  with_server(() => {
    clerk = open_office(["ann", "bo"])
    _ = book(clerk, "Ash", tuesday, "08:00-10:00")
    _ = book(clerk, "Birch", tuesday, "13:00-15:00", "hill")
    expect chains_on(clerk, tuesday) == "ann: Ash, bo: Birch"
    missing = clerk.get("/plans/{tuesday}").json_at("missing_travel_times")
    expect missing == `[{"from":"town","to":"hill"}]`
  })
}

test "the days to come are listed 100 to a page" {
  with_server(() => {
    clerk = open_office(["ann"])
    first = Date { year: 2027, month: 3, day: 1 }
    for date in first.through(Date { ..first, month: 6, day: 9 }) {
      job = scenes.add_job(clerk, "Ash")
      _ = clerk.patch(job, `{"permit_expires":"2028-01-31"}`)
      expect try_to_book(clerk, job, "{date}", "08:00-12:00") == "booked"
    }

    page = clerk.get("/plans")
    expect page.int_at("plans.size") == 100
    last = clerk.get("/plans?from={page.text_at("next")}")
    expect scenes.listed(last, "plans", ["date"]) == ["2027-06-09"] and not last.contains(`"next"`)
  })
}
