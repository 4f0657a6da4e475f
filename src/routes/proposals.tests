import server/scenarios { Reply, TestClient }
import /src/scenes {
  book_proposal, chains_on, days_in, hire, listed, monday, open_for_two, open_office, try_to_book,
  tuesday, wednesday, with_server,
}

with scenarios

const friday = "2027-03-05"

// Returns the path of a new job that's offered this window on each of these dates.
fn offered(clerk: TestClient, address: Str, window: Str, dates: [Str], area: Str = "town") -> Text {
  job = scenes.add_job(clerk, address, area)
  for date in dates { _ = scenes.pick(clerk, job, date, window) }
  job
}

fn expire(clerk: TestClient, job: Str, date: Str) {
  expect clerk.patch(job, json.object().put("permit_expires", date).finish()).status() == 200
}

fn best_for(clerk: TestClient, jobs: [Text], through: Str = friday) -> Reply {
  reply = scenes.propose(clerk, jobs, through)
  expect reply.status() == 200 and reply.json_at("is_best") == "true"
  reply
}

fn dates_in(reply: Reply) -> List<Text> { listed(reply, "bookings", ["address", "date"]) }

fn left_out_of(reply: Reply) -> List<Text> {
  listed(reply, "left_out", ["address", "is_urgent", "reason"])
}

fn ash_and_birch(clerk: TestClient, birch_window: Str) -> List<Text> {
  [
    offered(clerk, "Ash", "08:00-12:00", [monday, tuesday]),
    offered(clerk, "Birch", birch_window, [tuesday, wednesday]),
  ]
}

test "two jobs are put on the day that lets them share a technician, and then booked" {
  with_server(() => {
    (clerk, ann, _) = open_for_two()
    jobs = ash_and_birch(clerk, "12:50-16:00")
    reply = best_for(clerk, jobs)
    expect listed(reply, "bookings", ["address", "date", "earliest", "latest"])
      == ["Ash {tuesday} 08:00 12:00", "Birch {tuesday} 12:50 16:00"]
    expect days_in(reply) == ["{tuesday} 0 1"] and left_out_of(reply).is_empty()
    for job in jobs { expect clerk.get(job).text_at("status") == "waiting" }

    booked = book_proposal(clerk, reply)
    expect booked.status() == 200 and days_in(booked) == days_in(reply)
    agenda = clerk.get("{ann}/agenda?from={tuesday}")
    expect listed(agenda, "days.0.stops", ["address"]) == ["Ash", "Birch"]
  })
}

test "where no technician can be saved, the dates are the earliest" {
  with_server(() => {
    clerk = open_office(["ann", "bo"])
    reply = best_for(clerk, ash_and_birch(clerk, "12:49-16:00"))
    expect dates_in(reply) == ["Ash {monday}", "Birch {tuesday}"]
    expect days_in(reply) == ["{monday} 0 1", "{tuesday} 0 1"]
  })
}

test "one urgent job comes before two others" {
  with_server(() => {
    clerk = open_office(["ann"])
    _ = clerk.put("{hire(clerk, "bo")}/days-off/{monday}", "")
    jobs = [
      offered(clerk, "Ash", "08:00-16:00", [monday]),
      offered(clerk, "Birch", "08:00-10:00", [monday]),
      offered(clerk, "Cedar", "13:00-15:00", [monday]),
    ]

    expire(clerk, jobs[0], friday)
    urgent = best_for(clerk, jobs)
    expect dates_in(urgent) == ["Ash {monday}"]
    expect left_out_of(urgent) == ["Birch false no_room", "Cedar false no_room"]

    expire(clerk, jobs[0], "2027-03-06")
    relaxed = best_for(clerk, jobs)
    expect dates_in(relaxed) == ["Birch {monday}", "Cedar {monday}"]
    expect left_out_of(relaxed) == ["Ash false no_room"]
  })
}

test "a large proposal books an urgent job before any that can wait, wherever it's listed" {
  place = each(0, 9, 19)
  with_server(() => {
    clerk = open_office(["ann"])
    var jobs = List.filled_by(19, _ => offered(clerk, "Ash", "08:00-10:00", [monday]))
    for job in jobs {
      for window in ["11:00-13:00", "14:00-16:00"] { _ = scenes.pick(clerk, job, monday, window) }
    }

    jobs.insert(place, offered(clerk, "Elm", "08:00-16:00", [monday]))
    expire(clerk, jobs[place], monday)
    reply = scenes.propose(clerk, jobs, monday)
    expect dates_in(reply) == ["Elm {monday}"]
    expect left_out_of(reply) == List.filled(19, "Ash false no_room")
  })
}

test "a job that's booked, or has no usable offer, is left out" {
  with_server(() => {
    clerk = open_office(["ann", "bo"])
    ash = offered(clerk, "Ash", "08:00-12:00", [tuesday])
    expect try_to_book(clerk, ash, monday, "08:00-12:00") == "booked"
    birch = offered(clerk, "Birch", "08:00-12:00", [monday, wednesday])
    _ = clerk.patch(birch, `{"installation_ends":"2027-03-01","permit_expires":"2027-03-02"}`)
    cedar = offered(clerk, "Cedar", "08:00-12:00", ["2027-03-08"])

    reply = best_for(clerk, [ash, birch, cedar])
    expect dates_in(reply).is_empty() and days_in(reply).is_empty()
    expect left_out_of(reply)
      == ["Ash false already_booked", "Birch true no_usable_offer", "Cedar false no_usable_offer"]
  })
}

test "a job that has passed isn't urgent, and a window that has opened isn't usable" {
  with_server(() => {
    clerk = open_office(["ann"])
    ash = scenes.book(clerk, "Ash", monday, "04:01-05:00")
    birch = scenes.new_pick(clerk, "Birch", monday, "04:02-12:00").job
    scenarios.wait(2m)
    _ = clerk.post("{ash}/results", `{"verdict":"passed"}`)
    reply = best_for(clerk, [birch, ash], "2027-03-31")  // when both permits expire
    expect left_out_of(reply) == ["Birch true no_usable_offer", "Ash false already_passed"]
    expect reply.text_at("left_out.0.job") == birch
  })
}

test "a proposal that no longer fits is refused whole" {
  with_server(() => {
    (clerk, ann, bo) = open_for_two()
    jobs = ash_and_birch(clerk, "12:50-16:00")
    reply = best_for(clerk, jobs)
    for technician in [ann, bo] { _ = clerk.put("{technician}/days-off/{tuesday}", "") }
    for code in ["no_technician_free", "permit_expired"] {
      refused = book_proposal(clerk, reply)
      expect refused.status() == 409 and refused.text_at("error") == code
      if code == "permit_expired" { expect "/jobs/{refused.text_at("job")}" == jobs[1] }
      for job in jobs { expect clerk.get(job).text_at("status") == "waiting" }
      expect chains_on(clerk, tuesday) == ""
      expire(clerk, jobs[1], monday)
    }
  })
}

test "a job is proposed along with two that only it can link" {
  with_server(() => {
    clerk = open_office(["ann"])
    for area in ["A", "C"] { scenes.set_travel(clerk, area, "B", 20) }
    reply = best_for(clerk, [
      offered(clerk, "Ash", "08:00-09:00", [monday], "A"),
      offered(clerk, "Cedar", "13:00-14:00", [monday], "C"),
      offered(clerk, "Birch", "10:00-11:00", [monday], "B"),
    ])

    expect dates_in(reply) == ["Ash {monday}", "Cedar {monday}", "Birch {monday}"]
    expect days_in(reply) == ["{monday} 0 1"]
    expect book_proposal(clerk, reply).status() == 200
    expect chains_on(clerk, monday) == "ann: Ash Birch Cedar"
  })
}

test "a short day takes a job that costs no other visit its cover" {
  with_server(() => {
    (clerk, ann, _) = open_for_two()
    for address in ["Ash", "Birch"] { _ = scenes.book(clerk, address, monday, "13:00-16:00") }

    _ = clerk.put("{ann}/days-off/{monday}", "")
    reply = best_for(clerk, [
      offered(clerk, "Cedar", "08:00-12:00", [monday, tuesday]),
      offered(clerk, "Elm", "13:00-16:00", [monday, wednesday]),
    ])

    expect dates_in(reply) == ["Cedar {monday}", "Elm {wednesday}"]
    expect days_in(reply) == ["{monday} 1 1", "{wednesday} 0 1"]
    expect days_in(book_proposal(clerk, reply)) == days_in(reply)
    expect chains_on(clerk, monday) == "bo: Cedar Birch, nobody: Ash"
  })
}

test "a bad list of jobs gets 400, and an unknown job gets 404" {
  with_server(() => {
    clerk = open_office(["ann"])
    ash = offered(clerk, "Ash", "08:00-12:00", [monday])
    unknown = List.filled_by(31, number => "{number}")
    expect scenes.propose(scenes.log_in("ann"), [ash], friday).status() == 403
    expect scenes.propose(clerk, [], friday).status() == 400
    expect scenes.propose(clerk, unknown, friday).status() == 400
    expect scenes.propose(clerk, [ash, ash], friday).status() == 400
    expect scenes.propose(clerk, [ash] + unknown[..29], friday).status() == 404
  })
}

test "a proposal chooses among at most 100 usable offers" {
  with_server(() => {
    clerk = open_office(["ann", "bo"])
    (first, through) = (Date { year: 2027, month: 3, day: 1 }, "2027-05-28")
    dates = first.through(Date { ..first, month: 6 }).map(date => "{date}")
    jobs = ["Ash", "Birch"].map(address => offered(clerk, address, "08:00-12:00", ["2027-02-26"]))
    for at, count in [60, 40] {
      expire(clerk, jobs[at], through)
      for date in dates[..count] { _ = scenes.pick(clerk, jobs[at], date, "08:00-12:00") }
    }

    reply = best_for(clerk, jobs, through)
    expect dates_in(reply) == ["Ash {monday}", "Birch {monday}"]
    expect days_in(reply) == ["{monday} 0 2"]

    _ = scenes.pick(clerk, jobs[1], dates[40], "08:00-12:00")
    refused = scenes.propose(clerk, jobs, through)
    expect refused.status() == 409 and refused.text_at("error") == "too_many_choices"
    expect scenes.propose(clerk, jobs + ["unknown"], through).status() == 404
    _ = best_for(clerk, jobs, dates[58])
  })
}
