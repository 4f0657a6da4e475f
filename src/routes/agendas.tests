import server/scenarios { wait }
import /src/scenes { book, hire, log_in, monday, open_office, try_to_narrow, tuesday, with_server }

with scenarios

test "an agenda releases time as windows narrow and inspections end" {
  with_server(() => {
    clerk = open_office([])
    agenda = "{hire(clerk, "ann")}/agenda"
    ann = log_in("ann")
    ash = book(clerk, "Ash", monday, "08:00-12:00")
    birch = book(clerk, "Birch", monday, "12:50-17:00")
    expect ann.get(agenda).json_at("days.0.free_between_stops") == "[]"
    expect ann.get(agenda).text_at("days.0.released_at") == "17:30"

    expect try_to_narrow(clerk, ash, "08:00", "09:00") == "narrowed"
    expect ann.get(agenda).json_at("days.0.free_between_stops")
      == `[{"from":"09:30","until":"12:30"}]`

    wait(10h)
    _ = ann.post("{birch}/results", `{"verdict":"failed"}`)
    expect ann.get(agenda).text_at("days.0.stops.1.outcome") == "failed"
    expect ann.get(agenda).text_at("days.0.released_at") == "14:00"
  })
}

test "an agenda has one technician's days, starting from the local date" {
  with_server(() => {
    clerk = open_office(["ann"])
    bo = hire(clerk, "bo")
    _ = book(clerk, "Ash", tuesday, "08:00-12:00")
    _ = clerk.put("{bo}/days-off/{tuesday}", "")
    wait(19h)  // It's already Tuesday in UTC.

    week = clerk.get("{bo}/agenda")
    expect week.int_at("days.size") == 7 and week.text_at("days.0.date") == monday
    expect week.json_at("days.1.is_day_off") == "true" and week.json_at("days.1.stops") == "[]"
    expect clerk.get("{bo}/agenda?from=9999-12-31").status() == 400
    expect log_in("ann").get("{bo}/agenda").status() == 404
  })
}

test "an agenda has 1 to 366 days, each of which may run until midnight" {
  with_server(() => {
    clerk = open_office([])
    agenda = "{hire(clerk, "ann")}/agenda"
    ann = log_in("ann")
    _ = book(clerk, "Ash", monday, "23:30-23:30")
    expect ann.get("{agenda}?from={monday}").text_at("days.0.released_at") == "24:00"
    expect [0, 366, 367].map(days => ann.get("{agenda}?days={days}").status()) == [400, 200, 400]
  })
}
