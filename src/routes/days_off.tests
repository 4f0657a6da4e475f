import time
import server/scenarios { wait }
import /src/scenes {
  add_job, book, book_for_two, chains_on, hire, log_in, monday, open_for_two, open_office,
  try_to_book, tuesday, with_server,
}

with scenarios

test "a day off passes a chain on, or shows that nobody covers it" {
  with_server(() => {
    (clerk, ann_path, bo_path) = open_for_two()
    ann = log_in("ann")
    _ = book(clerk, "Ash", tuesday, "08:00-12:00")

    expect ann.put("{ann_path}/days-off/{tuesday}", "").json_at("is_short") == "false"
    expect ann.get("{ann_path}/days-off").text_at("days_off.0") == tuesday
    expect chains_on(clerk, tuesday) == "bo: Ash"

    expect ann.put("{bo_path}/days-off/{tuesday}", "").status() == 404
    expect clerk.put("{bo_path}/days-off/{tuesday}", "").json_at("is_short") == "true"
    expect clerk.get("/plans").int_at("plans.0.uncovered_jobs.size") == 1
    expect try_to_book(clerk, add_job(clerk, "Birch"), tuesday, "15:00-16:00")
      == "no_technician_free"

    expect ann.delete("{ann_path}/days-off/{tuesday}").status() == 204
    expect chains_on(clerk, tuesday) == "ann: Ash"
  })
}

test "a technician who is free in the morning takes a visit from one who is off" {
  with_server(() => {
    (clerk, ann, bo) = book_for_two(tuesday, ["08:00-12:00", "13:00-16:00", "13:00-16:00"])
    expect clerk.put("{ann}/days-off/{tuesday}", "").json_at("is_short") == "true"
    expect chains_on(clerk, tuesday) == "bo: Ash Cedar, nobody: Birch"
    expect clerk.get("{bo}/agenda?from={tuesday}").text_at("days.0.stops.1.leave_by") == "12:40"

    expect clerk.delete("{ann}/days-off/{tuesday}").status() == 204
    expect chains_on(clerk, tuesday) == "bo: Ash Cedar, ann: Birch"
  })
}

test "a short day gives up one long visit to cover two" {
  with_server(() => {
    (clerk, _, bo) = book_for_two(tuesday, ["08:00-16:00", "08:00-10:00", "13:00-15:00"])
    expect chains_on(clerk, tuesday) == "ann: Ash, bo: Birch Cedar"
    _ = clerk.put("{bo}/days-off/{tuesday}", "")
    expect chains_on(clerk, tuesday) == "nobody: Ash, ann: Birch Cedar"
  })
}

test "a visit that has begun isn't given up to cover two" {
  with_server(() => {
    (clerk, _, bo) = book_for_two(monday, ["08:00-12:00", "09:00-09:30", "11:00-11:30"])
    expect chains_on(clerk, monday) == "ann: Ash, bo: Birch Cedar"
    wait(4h + 15m)
    _ = clerk.put("{bo}/days-off/{monday}", "")
    expect chains_on(clerk, monday) == "ann: Ash, nobody: Birch Cedar"
  })
}

test "a short day still takes a visit that fits in someone's chain" {
  with_server(() => {
    (clerk, ann, _) = open_for_two()
    for address in ["Ash", "Birch"] { _ = book(clerk, address, tuesday, "08:00-12:00") }
    _ = clerk.put("{ann}/days-off/{tuesday}", "")
    _ = book(clerk, "Cedar", tuesday, "13:00-15:00")
    expect chains_on(clerk, tuesday) == "nobody: Ash, bo: Birch Cedar"
  })
}

test "nobody leaves in the middle of a visit, but they may after it" {
  with_server(() => {
    (clerk, ann, _) = open_for_two()
    _ = book(clerk, "Ash", monday, "08:00-09:00")
    _ = book(clerk, "Birch", monday, "13:00-15:00")
    wait(5h)
    expect clerk.put("{ann}/days-off/{monday}", "").text_at("error") == "visit_under_way"
    wait(30m)
    expect clerk.put("{ann}/days-off/{monday}", "").status() == 200
    expect chains_on(clerk, monday) == "ann: Ash, bo: Birch"
  })
}

test "a day off that was never taken can't be withdrawn" {
  with_server(() => {
    ann = hire(log_in("clerk"), "ann")
    expect log_in("ann").delete("{ann}/days-off/{monday}").status() == 404
  })
}

test "a technician has at most 1,000 days off to come, and none in the past" {
  set_time_limit(120s)
  with_server(() => {
    clerk = open_office([])
    ann = hire(clerk, "ann")
    expect clerk.put("{ann}/days-off/2027-02-28", "").text_at("error") == "day_has_passed"
    for count in 1..=1_001 {
      reply = clerk.put("{ann}/days-off/{time.Date.from_day_number(21_000 + count)}", "")
      expect reply.status() == if count <= 1_000 { 200 } else { 409 }
    }
  })
}
