import server/scenarios
import /src/scenes {
  add_job, book_for_two, chains_on, monday, open_office, try_to_book, tuesday, with_server,
}

with scenarios

test "an inspection is after installation ends, and no later than the permit expires" {
  with_server(() => {
    clerk = open_office(["ann"])
    ash = add_job(clerk, "Ash")
    _ = clerk.patch(ash, `{"installation_ends":"2027-03-03","permit_expires":"2027-03-05"}`)
    expect try_to_book(clerk, ash, "2027-03-03", "08:00-12:00") == "installation_not_ended"
    expect try_to_book(clerk, ash, "2027-03-06", "08:00-12:00") == "permit_expired"
    expect try_to_book(clerk, ash, "2027-03-04", "08:00-12:00") == "booked"
    expect try_to_book(clerk, ash, "2027-03-05", "08:00-12:00") == "booked"

    // Nor can the job's dates move past its booking.
    expect clerk.patch(ash, `{"installation_ends":"2027-03-05"}`).text_at("error")
      == "conflicts_with_inspection"
    expect clerk.patch(ash, `{"permit_expires":"2027-03-04"}`).status() == 409
    expect clerk.patch(ash, `{"area":"hill"}`).status() == 409
    expect clerk.patch(ash, `{"permit_expires":"9999-12-31"}`).status() == 200
    expect try_to_book(clerk, ash, "9999-12-31", "23:30-23:30") == "booked"
  })
}

test "a window that has opened, by the local clock, can't be booked" {
  with_server(() => {
    clerk = open_office(["ann"])
    ash = add_job(clerk, "Ash")
    expect try_to_book(clerk, ash, "2027-02-28", "08:00-12:00") == "window_has_opened"
    expect try_to_book(clerk, ash, monday, "04:00-12:00") == "window_has_opened"
    expect try_to_book(clerk, ash, monday, "04:01-12:00") == "booked"
  })
}

test "a booking that nobody could cover is refused, until the other moves" {
  with_server(() => {
    clerk = open_office(["ann"])
    (ash, birch) = (add_job(clerk, "Ash"), add_job(clerk, "Birch"))
    expect try_to_book(clerk, ash, tuesday, "08:00-12:00") == "booked"
    expect try_to_book(clerk, birch, tuesday, "12:49-15:00") == "no_technician_free"
    expect clerk.get(birch).text_at("status") == "waiting"
    expect try_to_book(clerk, birch, tuesday, "12:50-15:00") == "booked"

    expect try_to_book(clerk, ash, monday, "08:00-12:00") == "booked"
    expect try_to_book(clerk, birch, tuesday, "08:00-15:00") == "booked"
  })
}

test "a booking that would uncover another visit is refused, even to cover more" {
  with_server(() => {
    (clerk, _, bo) = book_for_two(tuesday, ["08:00-16:00", "08:00-10:00"])
    expect chains_on(clerk, tuesday) == "ann: Ash, bo: Birch"
    _ = clerk.put("{bo}/days-off/{tuesday}", "")
    expect chains_on(clerk, tuesday) == "ann: Ash, nobody: Birch"

    cedar = add_job(clerk, "Cedar")
    expect try_to_book(clerk, cedar, tuesday, "13:00-15:00") == "no_technician_free"
    expect chains_on(clerk, tuesday) == "ann: Ash, nobody: Birch"
    expect clerk.get(cedar).text_at("status") == "waiting"
  })
}

test "a booking that fits keeps the others covered, even where a swap would cover more" {
  with_server(() => {
    (clerk, _, bo) = book_for_two(tuesday, ["08:00-14:00", "08:00-10:00", "13:00-16:00"])
    elm = scenes.book(clerk, "Elm", tuesday, "15:00-16:00")
    _ = clerk.put("{bo}/days-off/{tuesday}", "")
    expect try_to_book(clerk, elm, tuesday, "17:00-18:00") == "booked"
    expect chains_on(clerk, tuesday) == "ann: Ash Elm, nobody: Birch Cedar"

    // For the day that it leaves, a move is a cancellation.
    expect try_to_book(clerk, elm, monday, "17:00-18:00") == "booked"
    expect chains_on(clerk, tuesday) == "nobody: Ash, ann: Birch Cedar"
  })
}

test "a move is refused if a visit on the day that it leaves couldn't stay covered" {
  with_server(() => {
    clerk = open_office(["ann"])
    birch = scenes.book_by_way_of_birch(clerk)
    expect try_to_book(clerk, birch, monday, "10:00-11:00") == "no_technician_free"
    expect clerk.get("{birch}/recommendations").text_at("refused.0.offer.date") == monday
    expect chains_on(clerk, tuesday) == "ann: Ash Birch Cedar"

    // A cancellation is always accepted, so the clerk can still move it in two steps.
    expect clerk.delete("{birch}/booking").status() == 204
    expect try_to_book(clerk, birch, monday, "10:00-11:00") == "booked"
    expect chains_on(clerk, tuesday) == "ann: Ash, nobody: Cedar"
  })
}

test "canceling a booking releases its technician" {
  with_server(() => {
    clerk = open_office(["ann", "bo"])
    ash = scenes.book(clerk, "Ash", tuesday, "08:00-12:00")
    _ = scenes.book(clerk, "Birch", tuesday, "13:00-15:00")
    _ = scenes.book(clerk, "Cedar", tuesday, "09:00-11:00")
    expect clerk.delete("{ash}/booking").status() == 204
    expect chains_on(clerk, tuesday) == "bo: Cedar Birch"
    expect clerk.get(ash).text_at("status") == "waiting"
    expect clerk.delete("{ash}/booking").text_at("error") == "not_booked"
  })
}
