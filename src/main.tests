// Tests of the whole server. Each feature's own scenes are beside its routes.
import tasks
import zone
import server/access_test { Customer }
import server/request_search
import server/scenarios { TestClient, anonymous, kill, start, wait }
import server/two_worlds
import ./scenes {
  add_job, book, book_offer, book_pick, chains_on, credentials, hire, log_in, monday, new_pick,
  open_for_two, try_to_book, try_to_narrow, tuesday, with_server,
}

with scenarios

test "the clerk adds a technician, who can log in after a crash" {
  with_server(() => {
    clerk = log_in("clerk")
    _ = hire(clerk, "ann")
    expect clerk.post("/technicians", credentials("ann")).status() == 409

    kill()
    start([])
    expect log_in("ann").post("/technicians", credentials("bo")).status() == 403
  })
}

test "of three bookings that race for the last technician, one succeeds" {
  with_server(() => {
    clerk = scenes.open_office(["ann"])
    wanted =
      ["Ash", "Birch", "Cedar"].map(address => new_pick(clerk, address, tuesday, "08:00-12:00"))
    statuses =
      simulate(only: [], () => tasks.map_index(3, at => book_pick(clerk, wanted[at]).status()))
    expect statuses.sorted() == [200, 409, 409]
    expect clerk.get("/jobs?status=booked").int_at("jobs.size") == 1
  })
}

test "a booking that races with a day off never puts that technician to work" {
  with_server(() => {
    clerk = log_in("clerk")
    day_off = "{hire(clerk, "ann")}/days-off/{tuesday}"
    ann = log_in("ann")
    ash = new_pick(clerk, "Ash", tuesday, "08:00-12:00")
    replies = simulate(only: [], () => tasks.map_index(2, at => {
      if at == 0 { book_pick(clerk, ash) } else { ann.put(day_off, "") }
    }))

    was_booked = replies[0].status() == 200
    expect chains_on(clerk, tuesday) == if was_booked { "nobody: Ash" } else { "" }
    expect replies[1].json_at("is_short") == "{was_booked}"
  })
}

test "whatever fails, a booking that moves is on exactly one day" {
  with_server(() => {
    clerk = scenes.open_office(["ann"])
    ash = book(clerk, "Ash", "2027-03-03", "08:00-12:00")
    offer = scenes.offer(clerk, ash, tuesday, "08:00", "12:00").text_at("id")
    reply = simulate(() => book_offer(clerk, ash, offer))

    has_moved = clerk.get(ash).text_at("inspection_date") == tuesday
    if reply.end is :status(200) { expect has_moved }
    expect chains_on(clerk, tuesday) == if has_moved { "ann: Ash" } else { "" }
    expect chains_on(clerk, "2027-03-03") == if has_moved { "" } else { "ann: Ash" }
  })
}

test "of lists that race for a job or a technician, one is booked whole and the others not at all" {
  with_server(() => {
    clerk = scenes.open_office(["ann"])
    ash = new_pick(clerk, "Ash", tuesday, "08:00-12:00")
    birch = new_pick(clerk, "Birch", tuesday, "08:00-12:00")
    own = List.filled_by(3, at => new_pick(clerk, "Elm", "2027-03-1{at}", "08:00-12:00"))
    lists = [[own[0], ash], [own[1], ash], [own[2], birch]]
    statuses = simulate(
      only: [],
      () => tasks.map_index(3, at => scenes.book_list(clerk, lists[at]).status()),
    )
    expect statuses.sorted() == [200, 409, 409]
    expect clerk.get("/jobs?status=booked").int_at("jobs.size") == 2
    for at, status in statuses {
      expect chains_on(clerk, "2027-03-1{at}") == if status == 200 { "ann: Elm" } else { "" }
    }
  })
}

test "whatever fails, a list is booked whole or not at all" {
  with_server(() => {
    clerk = scenes.open_office(["ann"])
    dates = [tuesday, scenes.wednesday]
    list = dates.map(date => new_pick(clerk, "Ash", date, "08:00-12:00"))
    reply = simulate(() => scenes.book_list(clerk, list))

    booked = clerk.get("/jobs?status=booked").int_at("jobs.size")
    expect booked == 2 or (booked == 0 and reply.end is not :status(200))
    for date in dates {
      expect chains_on(clerk, date) == if booked == 2 { "ann: Ash" } else { "" }
    }
  })
}

test "of moves that race for a town or a technician, one is made whole and the others not at all" {
  with_server(() => {
    clerk = scenes.open_office(["ann"])
    (first, second) = ("2027-03-10", "2027-03-11")
    for date in [first, second] {
      for window in ["08:00-12:00", "13:00-16:00"] { _ = book(clerk, "Ash", date, window) }
    }

    sources = [first, first, second]
    replies = simulate(
      only: [],
      () => tasks.map_index(3, at => scenes.move_town(clerk, sources[at], ["town"], tuesday)),
    )

    has_moved = replies.map(reply => reply.status() == 200 and reply.int_at("moved.size") > 0)
    winner = has_moved.find(true) else panic("one of them has room")
    expect has_moved.count(it => it) == 1 and chains_on(clerk, tuesday) == "ann: Ash Ash"
    for at, date in sources {
      is_emptied = date == sources[winner]
      expect replies[at].status() == if is_emptied { 200 } else { 409 }
      expect chains_on(clerk, date) == if is_emptied { "" } else { "ann: Ash Ash" }
    }
  })
}

test "whatever fails, a town is moved whole or not at all" {
  with_server(() => {
    clerk = scenes.open_office(["ann"])
    jobs = ["08:00-12:00", "13:00-16:00"].map(window => book(clerk, "Ash", tuesday, window))
    reply = simulate(() => scenes.move_town(clerk, tuesday, ["town"], scenes.wednesday))

    has_moved = chains_on(clerk, tuesday) == ""
    if reply.end is :status(200) { expect has_moved }
    (date, other) = if has_moved {
      (scenes.wednesday, tuesday)
    } else {
      (tuesday, scenes.wednesday)
    }

    expect chains_on(clerk, date) == "ann: Ash Ash" and chains_on(clerk, other) == ""
    for job in jobs {
      shown = clerk.get(job)
      expect shown.text_at("inspection_date") == date
      expect shown.int_at("offers.size") == if has_moved { 2 } else { 1 }
    }
  })
}

// The access test adds technicians of its own. Those who are idle take the day off meanwhile, so
// that the visit goes to the one at `path`.
fn book_for(clerk: TestClient, path: Str, job: Str, date: Str, window: Str) {
  (roster, plan) = (clerk.get("/technicians"), clerk.get("/plans/{date}"))
  var days_off = List<Text>()
  for at in 0..roster.int_at("technicians.size") {
    id = roster.text_at("technicians.{at}.id")
    if not path.ends_with(id) and not plan.contains(id) {
      days_off.push("/technicians/{id}/days-off/{date}")
    }
  }

  for day_off in days_off { expect clerk.put(day_off, "").status() == 200 }
  expect try_to_book(clerk, job, date, window) == "booked"
  for day_off in days_off { expect clerk.delete(day_off).status() == 204 }
}

// The "customers" whom this server keeps apart are the technicians.
fn set_up_technician(name: Str) -> Customer {
  clerk = log_in("clerk")
  path = hire(clerk, name)
  (technician, spare) = (log_in(name), log_in(name))
  scenes.set_travel(clerk, "town", "town", 20)
  expect spare.put("{path}/days-off/2027-03-03", "").status() == 200

  // An inspection fails within minutes, and the next is booked and narrowed.
  job = add_job(clerk, "{name} Street")
  soon = zone.format("%H:%M", Clock.now() - 5h + 2m)  // in New York
  book_for(clerk, path, job, monday, "{soon}-12:00")
  wait(2m)
  expect technician.post("{job}/results", `{"verdict":"failed"}`).status() == 204
  book_for(clerk, path, job, tuesday, "08:00-12:00")
  expect try_to_narrow(technician, job, "08:00", "11:00") == "narrowed"
  expect clerk.get("/plans/{tuesday}").status() == 200

  pick = new_pick(clerk, "{name} Road", "2027-03-04", "08:00-12:00")
  expect scenes.book_proposal(clerk, scenes.propose(clerk, [pick.job], "2027-03-04")).status()
    == 200
  expect scenes.move_town(clerk, "2027-03-04", ["town"], "2027-03-05").status() == 200

  Customer {
    people: [technician],
    staff: [clerk],
    staff_only: [
      "/technicians",
      "/technicians/:id",
      "/jobs/* except /jobs/:id/window /jobs/:id/results",
      "/plans/*",
      "/travel-times",
      "/proposals",
      "/bookings",
    ],
    leavers: [(spare, spare.new_request("POST", "/logout", ""))],
  }
}

test "a technician can't reach another's data, or the clerk's routes" {
  set_time_limit(5m)
  access_test.run(with_server, set_up_technician)
}

test "a technician can't tell that another has a day off, or a visit" {
  is_day_off = each(true, false)
  two_worlds.run(with_server, worlds => {
    (clerk, ann_path, _) = open_for_two()
    ash = new_pick(clerk, "Ash", tuesday, "08:00-12:00")
    pick = new_pick(clerk, "Birch", tuesday, "08:00-12:00")
    bo = log_in("bo")
    _ = worlds.secretly(owner: clerk, outsiders: [bo, anonymous()], () => {
      if is_day_off {
        clerk.put("{ann_path}/days-off/{tuesday}", "")
      } else {
        book_pick(clerk, ash)
      }
    })

    _ = bo.post("/jobs/{ash.job}/results", `{"verdict":"passed"}`)
    _ = scenes.propose(bo, [pick.job], tuesday)
    _ = scenes.book_list(bo, [pick])
    _ = scenes.move_town(bo, tuesday, ["town"], scenes.wednesday)
    _ = bo.post("/password", `{"password":"bo password","new_password":"only mine now"}`)
  })
}

test "no sequence of requests breaks a rule" (seed: request_search.Seed) {
  set_time_limit(120s)
  request_search.run(with_server, seed, set_up_technician)
}
