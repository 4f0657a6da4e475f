import server/scenarios
import /src/scenes {
  add_job, book, chains_on, log_in, open_office, set_travel, try_to_book, tuesday, with_server,
}

with scenarios

test "a time is for both directions, unless the way back has its own" {
  with_server(() => {
    clerk = log_in("clerk")
    set_travel(clerk, "hill", "town", 40)
    expect clerk.get("/travel-times").json_at("times.1")
      == `{"from":"town","to":"hill","minutes":40}`

    uphill = `{"times":[{"from":"hill","to":"town","minutes":40,"return_minutes":60}]}`
    expect clerk.post("/travel-times", uphill).status() == 200
    times = clerk.get("/travel-times")
    expect (times.int_at("times.0.minutes"), times.int_at("times.1.minutes")) == (40, 60)

    expect clerk.post("/travel-times", uphill.replace("40", "-1")).status() == 400
    expect clerk.post("/travel-times", uphill.replace("hill", "town")).status() == 400
  })
}

test "a list may give each direction of a trip an entry of its own" {
  with_server(() => {
    clerk = open_office(["ann"])
    (up, down) =
      (`{"from":"town","to":"hill","minutes":60}`, `{"from":"hill","to":"town","minutes":40}`)
    expect clerk.post("/travel-times", `{"times":[` + "{up},{down}]}").status() == 200

    _ = book(clerk, "Ash", tuesday, "08:00-12:00")
    birch = add_job(clerk, "Birch", "hill")
    expect try_to_book(clerk, birch, tuesday, "13:29-15:00") == "no_technician_free"
    expect try_to_book(clerk, birch, tuesday, "13:30-15:00") == "booked"
  })
}

test "a longer drive breaks a chain, and a shorter one mends it" {
  with_server(() => {
    clerk = open_office(["ann"])
    _ = book(clerk, "Ash", tuesday, "08:00-12:00")
    _ = book(clerk, "Birch", tuesday, "13:00-15:00")
    slower = clerk.post("/travel-times", `{"times":[{"from":"town","to":"town","minutes":31}]}`)
    expect slower.text_at("short_days.0") == tuesday
    expect chains_on(clerk, tuesday) == "ann: Ash, nobody: Birch"

    set_travel(clerk, "town", "town", 30)
    expect chains_on(clerk, tuesday) == "ann: Ash Birch"
  })
}
