import server/scenarios
import /src/scenes {
  Pick, add_job, book_for_two, book_list, book_offer, book_pick, chains_on, days_in, monday,
  new_pick, open_for_two, open_office, pick, try_to_book, tuesday, wednesday, with_server,
}

with scenarios

test "an inspection is after installation ends, and no later than the permit expires" {
  with_server(() => {
    clerk = open_office(["ann"])
    ash = add_job(clerk, "Ash")
    _ = clerk.patch(ash, `{"installation_ends":"2027-03-03","permit_expires":"2027-03-05"}`)
    expect try_to_book(clerk, ash, "2027-03-03", "08:00-12:00") == "installation_not_ended"
    expect try_to_book(clerk, ash, "2027-03-06", "08:00-12:00") == "permit_expired"
    expect try_to_book(clerk, ash, "2027-03-04", "08:00-12:00") == "booked"
    expect try_to_book(clerk, ash, "2027-03-05", "08:00-12:00") == "booked"

    // Nor can the job's dates move past its booking.
    expect clerk.patch(ash, `{"installation_ends":"2027-03-05"}`).text_at("error")
      == "conflicts_with_inspection"
    expect clerk.patch(ash, `{"permit_expires":"2027-03-04"}`).status() == 409
    expect clerk.patch(ash, `{"area":"hill"}`).status() == 409
    expect clerk.patch(ash, `{"permit_expires":"9999-12-31"}`).status() == 200
    expect try_to_book(clerk, ash, "9999-12-31", "23:30-23:30") == "booked"
  })
}

test "a window that has opened, by the local clock, can't be booked" {
  with_server(() => {
    clerk = open_office(["ann"])
    ash = add_job(clerk, "Ash")
    expect try_to_book(clerk, ash, "2027-02-28", "08:00-12:00") == "window_has_opened"
    expect try_to_book(clerk, ash, monday, "04:00-12:00") == "window_has_opened"
    expect try_to_book(clerk, ash, monday, "04:01-12:00") == "booked"
  })
}

test "a job's dates rule out an offer ahead of its opened window, singly or in a list" {
  with_server(() => {
    clerk = open_office(["ann"])
    ash = add_job(clerk, "Ash")
    morning = pick(clerk, ash, monday, "08:00-12:00")
    expect book_pick(clerk, morning).status() == 200
    scenes.wait_until(830)
    expect clerk.post("{ash}/results", `{"verdict":"failed"}`).status() == 204
    expect clerk.patch(ash, `{"installation_ends":"2027-03-02"}`).status() == 200

    expect book_pick(clerk, morning).text_at("error") == "installation_not_ended"
    expect book_list(clerk, [morning]).text_at("error") == "installation_not_ended"
    expect try_to_book(clerk, ash, wednesday, "08:00-12:00") == "booked"
  })
}

test "booking the same offer again makes a new visit, unless it repeats an idempotency key" {
  with_server(() => {
    (clerk, ann, _) = open_for_two()
    day_off = "{ann}/days-off/{monday}"
    expect clerk.put(day_off, "").status() == 200
    birch = new_pick(clerk, "Birch", monday, "08:00-12:00")
    with_key = clerk.with_header("idempotency-key", "birch-on-monday")
    expect book_pick(with_key, birch).status() == 200 and chains_on(clerk, monday) == "bo: Birch"

    expect clerk.delete(day_off).status() == 204
    expect book_pick(with_key, birch).status() == 200 and chains_on(clerk, monday) == "bo: Birch"
    expect book_pick(clerk, birch).status() == 200 and chains_on(clerk, monday) == "ann: Birch"
  })
}

test "a booking that nobody could cover is refused, until the other moves" {
  with_server(() => {
    clerk = open_office(["ann"])
    (ash, birch) = (add_job(clerk, "Ash"), add_job(clerk, "Birch"))
    expect try_to_book(clerk, ash, tuesday, "08:00-12:00") == "booked"
    expect try_to_book(clerk, birch, tuesday, "12:49-15:00") == "no_technician_free"
    expect clerk.get(birch).text_at("status") == "waiting"
    expect try_to_book(clerk, birch, tuesday, "12:50-15:00") == "booked"

    expect try_to_book(clerk, ash, monday, "08:00-12:00") == "booked"
    expect try_to_book(clerk, birch, tuesday, "08:00-15:00") == "booked"
  })
}

test "a booking that would uncover another visit is refused, even to cover more" {
  with_server(() => {
    (clerk, _, bo) = book_for_two(tuesday, ["08:00-16:00", "08:00-10:00"])
    expect chains_on(clerk, tuesday) == "ann: Ash, bo: Birch"
    _ = clerk.put("{bo}/days-off/{tuesday}", "")
    expect chains_on(clerk, tuesday) == "ann: Ash, nobody: Birch"

    cedar = add_job(clerk, "Cedar")
    expect try_to_book(clerk, cedar, tuesday, "13:00-15:00") == "no_technician_free"
    expect chains_on(clerk, tuesday) == "ann: Ash, nobody: Birch"
    expect clerk.get(cedar).text_at("status") == "waiting"
  })
}

test "a booking that fits keeps the others covered, even where a swap would cover more" {
  with_server(() => {
    (clerk, _, bo) = book_for_two(tuesday, ["08:00-14:00", "08:00-10:00", "13:00-16:00"])
    elm = scenes.book(clerk, "Elm", tuesday, "15:00-16:00")
    _ = clerk.put("{bo}/days-off/{tuesday}", "")
    expect try_to_book(clerk, elm, tuesday, "17:00-18:00") == "booked"
    expect chains_on(clerk, tuesday) == "ann: Ash Elm, nobody: Birch Cedar"

    // For the day that it leaves, a move is a cancellation.
    expect try_to_book(clerk, elm, monday, "17:00-18:00") == "booked"
    expect chains_on(clerk, tuesday) == "nobody: Ash, ann: Birch Cedar"
  })
}

test "a move is refused if a visit on the day that it leaves couldn't stay covered" {
  with_server(() => {
    clerk = open_office(["ann"])
    birch = scenes.book_by_way_of_birch(clerk)
    expect try_to_book(clerk, birch, monday, "10:00-11:00") == "no_technician_free"
    expect clerk.get("{birch}/recommendations").text_at("refused.0.offer.date") == monday
    expect chains_on(clerk, tuesday) == "ann: Ash Birch Cedar"

    // A cancellation is always accepted, so the clerk can still move it in two steps.
    expect clerk.delete("{birch}/booking").status() == 204
    expect try_to_book(clerk, birch, monday, "10:00-11:00") == "booked"
    expect chains_on(clerk, tuesday) == "ann: Ash, nobody: Cedar"
  })
}

test "the day that a booking leaves may keep its chain by way of a visit that's uncovered now" {
  is_linked = each(true, false)
  with_server(() => {
    (clerk, _, bo) = open_for_two()
    birch = scenes.book_by_way_of_birch(clerk)
    scenes.set_travel(clerk, "farm", "lake", 20)
    if is_linked { scenes.set_travel(clerk, "hill", "farm", 20) }
    _ = scenes.book(clerk, "Elm", tuesday, "10:00-11:00", "farm")
    _ = clerk.put("{bo}/days-off/{tuesday}", "")
    expect chains_on(clerk, tuesday) == "ann: Ash Birch Cedar, nobody: Elm"

    offer = pick(clerk, birch, wednesday, "10:00-11:00").offer
    advice = clerk.get("{birch}/recommendations")
    reply = book_offer(clerk, birch, offer)
    if is_linked {
      expect reply.status() == 200 and chains_on(clerk, tuesday) == "ann: Ash Elm Cedar"
      expect scenes.listed(advice, "needs_extra_staff", ["id"]) == [offer]
    } else {
      expect reply.text_at("error") == "no_technician_free"
      expect scenes.listed(advice, "refused", ["offer.id", "reason"])
        == ["{offer} no_technician_free"]
      expect chains_on(clerk, tuesday) == "ann: Ash Birch Cedar, nobody: Elm"
    }
  })
}

test "canceling a booking releases its technician" {
  with_server(() => {
    clerk = open_office(["ann", "bo"])
    ash = scenes.book(clerk, "Ash", tuesday, "08:00-12:00")
    _ = scenes.book(clerk, "Birch", tuesday, "13:00-15:00")
    _ = scenes.book(clerk, "Cedar", tuesday, "09:00-11:00")
    expect clerk.delete("{ash}/booking").status() == 204
    expect chains_on(clerk, tuesday) == "bo: Cedar Birch"
    expect clerk.get(ash).text_at("status") == "waiting"
    expect clerk.delete("{ash}/booking").text_at("error") == "not_booked"
  })
}

test "a list is booked in one go, and the reply has its days in order" {
  with_server(() => {
    (clerk, _, _) = book_for_two(tuesday, ["08:00-12:00"])
    reply = book_list(clerk, [
      new_pick(clerk, "Birch", wednesday, "08:00-12:00"),
      new_pick(clerk, "Cedar", tuesday, "12:50-16:00"),
      new_pick(clerk, "Elm", tuesday, "09:00-13:00"),
    ])

    expect reply.status() == 200 and days_in(reply) == ["{tuesday} 1 2", "{wednesday} 0 1"]
    expect chains_on(clerk, tuesday) == "ann: Ash Cedar, bo: Elm"
    expect chains_on(clerk, wednesday) == "ann: Birch"
    expect clerk.get("/jobs?status=booked").int_at("jobs.size") == 4
  })
}

test "a list may fit where a part of it doesn't" {
  with_server(() => {
    clerk = open_office(["ann"])
    for area in ["hill", "lake"] { scenes.set_travel(clerk, "town", area, 20) }
    ash = new_pick(clerk, "Ash", tuesday, "08:00-09:00", "hill")
    birch = new_pick(clerk, "Birch", tuesday, "10:00-11:00")
    cedar = new_pick(clerk, "Cedar", tuesday, "13:00-14:00", "lake")
    elm = new_pick(clerk, "Elm", monday, "08:00-12:00")

    refused = book_list(clerk, [elm, ash, cedar])
    expect refused.status() == 409 and refused.text_at("error") == "no_technician_free"
    expect not refused.contains(`"job"`)
    expect chains_on(clerk, monday) == "" and clerk.get("/jobs").int_at("jobs.size") == 4

    expect days_in(book_list(clerk, [ash, cedar, birch])) == ["{tuesday} 0 1"]
    expect chains_on(clerk, tuesday) == "ann: Ash Birch Cedar"
  })
}

test "a list that would uncover a visit is refused, even to cover more" {
  with_server(() => {
    clerk = open_office(["ann"])
    _ = scenes.book(clerk, "Ash", tuesday, "08:00-16:00")
    birch = new_pick(clerk, "Birch", tuesday, "08:00-10:00")
    cedar = new_pick(clerk, "Cedar", tuesday, "13:00-15:00")
    expect book_list(clerk, [birch, cedar]).text_at("error") == "no_technician_free"
    expect chains_on(clerk, tuesday) == "ann: Ash"
  })
}

test "a list's refusal names the first entry that's ruled out, ahead of a lack of staff" {
  with_server(() => {
    clerk = open_office(["ann"])
    passed = scenes.book(clerk, "Ash", monday, "04:01-05:00")
    booked = scenes.book(clerk, "Birch", tuesday, "08:00-12:00")
    scenarios.wait(2m)
    expect clerk.post("{passed}/results", `{"verdict":"passed"}`).status() == 204

    clash = new_pick(clerk, "Cedar", tuesday, "08:00-12:00")
    ruled_out = [
      (new_pick(clerk, "Elm", monday, "04:02-12:00"), "window_has_opened"),
      (pick(clerk, booked, "2027-04-01", "08:00-12:00"), "already_booked"),
      (new_pick(clerk, "Fir", "2027-04-01", "08:00-12:00"), "permit_expired"),
      (pick(clerk, passed, "2027-04-01", "08:00-12:00"), "already_passed"),
      (new_pick(clerk, "Oak", "2027-02-26", "08:00-12:00"), "installation_not_ended"),
    ]

    for at, (first, code) in ruled_out {
      reply = book_list(clerk, [clash] + ruled_out[at..].map(entry => entry.0))
      expect reply.status() == 409 and reply.text_at("message") != ""
      expect reply.text_at("error") == code and reply.text_at("job") == first.job
    }
  })
}

test "a bad list gets 400, and then an unknown job or offer gets 404, ahead of any 409" {
  with_server(() => {
    clerk = open_office(["ann"])
    ash = new_pick(clerk, "Ash", "2027-04-01", "08:00-12:00")
    birch = new_pick(clerk, "Birch", tuesday, "08:00-12:00")
    unknown = List.filled_by(31, number => Pick { job: "{number}", offer: birch.offer })
    expect book_list(scenes.log_in("ann"), [birch]).status() == 403
    expect book_list(clerk, []).status() == 400
    expect book_list(clerk, unknown).status() == 400
    expect book_list(clerk, [birch, ash, Pick { ..birch, offer: "other" }]).status() == 400
    expect book_list(clerk, [ash] + unknown[..29]).status() == 404
    expect book_list(clerk, [ash, Pick { ..birch, offer: ash.offer }]).status() == 404
  })
}
