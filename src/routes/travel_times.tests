import server/scenarios
import /src/scenes { book, chains_on, log_in, open_office, set_travel, tuesday, with_server }

with scenarios

test "a time is for both directions, unless the way back has its own" {
  with_server(() => {
    clerk = log_in("clerk")
    set_travel(clerk, "hill", "town", 40)
    expect clerk.get("/travel-times").json_at("times.1")
      == `{"from":"town","to":"hill","minutes":40}`

    uphill = `{"times":[{"from":"hill","to":"town","minutes":40,"return_minutes":60}]}`
    expect clerk.post("/travel-times", uphill).status() == 200
    times = clerk.get("/travel-times")
    expect (times.int_at("times.0.minutes"), times.int_at("times.1.minutes")) == (40, 60)

    expect clerk.post("/travel-times", uphill.replace("40", "-1")).status() == 400
    expect clerk.post("/travel-times", uphill.replace("hill", "town")).status() == 400
  })
}

test "a longer drive breaks a chain, and a shorter one mends it" {
  with_server(() => {
    clerk = open_office(["ann"])
    _ = book(clerk, "Ash", tuesday, "08:00-12:00")
    _ = book(clerk, "Birch", tuesday, "13:00-15:00")
    slower = clerk.post("/travel-times", `{"times":[{"from":"town","to":"town","minutes":31}]}`)
    expect slower.text_at("short_days.0") == tuesday
    expect chains_on(clerk, tuesday) == "ann: Ash, nobody: Birch"

    set_travel(clerk, "town", "town", 30)
    expect chains_on(clerk, tuesday) == "ann: Ash Birch"
  })
}
