import server/scenarios
import /src/scenes { log_in, set_travel, with_server }

with scenarios

test "a time is for both directions, unless the way back has its own" {
  with_server(() => {
    clerk = log_in("clerk")
    set_travel(clerk, "hill", "town", 40)
    expect clerk.get("/travel-times").json_at("times.1")
      == `{"from":"town","to":"hill","minutes":40}`

    uphill = `{"times":[{"from":"hill","to":"town","minutes":40,"return_minutes":60}]}`
    expect clerk.post("/travel-times", uphill).status() == 204
    times = clerk.get("/travel-times")
    expect (times.int_at("times.0.minutes"), times.int_at("times.1.minutes")) == (40, 60)

    expect clerk.post("/travel-times", uphill.replace("40", "-1")).status() == 400
    expect clerk.post("/travel-times", uphill.replace("hill", "town")).status() == 400
  })
}
