import server/scenarios { TestClient, wait }
import /src/scenes {
  add_job, book, book_for_two, book_offer, chains_on, monday, offer, open_office, tuesday,
  with_server,
}

with scenarios

test "a window is recommended if it needs no extra staff" {
  with_server(() => {
    clerk = open_office(["ann", "bo"])
    _ = book(clerk, "Ash", monday, "13:00-15:00")
    for address in ["Birch", "Cedar"] { _ = book(clerk, address, tuesday, "08:00-12:00") }

    elm = add_job(clerk, "Elm")
    for date in ["2027-04-01", "2027-03-03", tuesday, monday] {
      _ = offer(clerk, elm, date, "13:00", "15:00")
    }

    for date in [tuesday, monday] { _ = offer(clerk, elm, date, "08:00", "12:00") }

    advice = advice_for(clerk, elm)
    expect advice.recommended.map(opening) == ["2027-03-01 08:00", "2027-03-02 13:00"]
    expect advice.needs_extra_staff.map(opening) == ["2027-03-01 13:00", "2027-03-03 13:00"]
    expect advice.refused.map(refused => refused.reason) == [:no_technician_free, :permit_expired]
    expect chains_on(clerk, monday) == "ann: Ash"

    _ = book_offer(clerk, elm, advice.recommended[0].id)
    expect chains_on(clerk, monday) == "ann: Elm Ash"
  })
}

test "on a short day, a window that fits before someone's visit is recommended and booked" {
  with_server(() => {
    (clerk, ann, _) = book_for_two(tuesday, ["13:00-16:00", "13:00-16:00"])
    _ = clerk.put("{ann}/days-off/{tuesday}", "")
    cedar = add_job(clerk, "Cedar")
    ids = ["12:00", "12:10", "12:11"].map(latest => {
      offer(clerk, cedar, tuesday, "08:00", latest).text_at("id")
    })

    advice = advice_for(clerk, cedar)
    expect advice.recommended.map(offered => offered.id) == ids[..2]
    expect advice.refused.map(refused => refused.offer.id) == ids[2..]
    expect advice.refused[0].reason == :no_technician_free

    expect book_offer(clerk, cedar, ids[1]).status() == 200
    expect chains_on(clerk, tuesday) == "bo: Cedar Birch, nobody: Ash"
  })
}

test "a job that's booked already doesn't compete with its own booking" {
  with_server(() => {
    clerk = open_office(["ann", "bo"])
    ash = book(clerk, "Ash", tuesday, "08:00-12:00")
    _ = book(clerk, "Birch", tuesday, "13:00-15:00")
    _ = offer(clerk, ash, tuesday, "09:00", "11:00")
    _ = offer(clerk, ash, tuesday, "14:00", "16:00")
    _ = offer(clerk, ash, monday, "09:00", "11:00")

    advice = advice_for(clerk, ash)
    expect advice.recommended.map(opening) == ["2027-03-02 08:00", "2027-03-02 09:00"]
    expect advice.needs_extra_staff.map(opening) == ["2027-03-01 09:00", "2027-03-02 14:00"]
    expect advice.refused.is_empty()
    expect chains_on(clerk, tuesday) == "ann: Ash Birch"
  })
}

test "a move needs extra staff if the day that it leaves would" {
  with_server(() => {
    clerk = open_office(["ann", "bo"])
    birch = scenes.book_by_way_of_birch(clerk)
    _ = book(clerk, "Elm", monday, "08:00-09:00")
    _ = offer(clerk, birch, monday, "10:00", "11:00")
    expect advice_for(clerk, birch).needs_extra_staff.map(opening) == ["2027-03-01 10:00"]

    scenes.set_travel(clerk, "hill", "lake", 40)
    expect advice_for(clerk, birch).needs_extra_staff.is_empty()
  })
}

test "once a day has begun, a window is recommended if whoever is out can still reach it" {
  with_server(() => {
    clerk = open_office(["ann", "bo"])
    ash = book(clerk, "Ash", monday, "08:00-12:00")
    birch = add_job(clerk, "Birch")
    for earliest in ["09:00", "09:20", "09:21"] {
      _ = offer(clerk, birch, monday, earliest, "11:00")
    }

    wait(5h)
    waiting = advice_for(clerk, birch)
    expect waiting.needs_extra_staff.map(opening) == ["2027-03-01 09:20", "2027-03-01 09:21"]
    expect waiting.refused.map(refused => refused.reason) == [:window_has_opened]

    // Ann is free at 09:00, and the drive takes 20 minutes.
    _ = clerk.post("{ash}/results", `{"verdict":"passed"}`)
    freed = advice_for(clerk, birch)
    expect freed.recommended.map(opening) == ["2027-03-01 09:21"]
    expect freed.needs_extra_staff.map(opening) == ["2027-03-01 09:20"]
    expect advice_for(clerk, ash).refused.map(refused => refused.reason) == [:already_passed]
  })
}

test "a technician who has gone home is no help with a later window" {
  with_server(() => {
    (clerk, ann, _) = book_for_two(monday, ["08:00-08:30"])
    birch = add_job(clerk, "Birch")
    _ = offer(clerk, birch, monday, "13:00", "15:00")
    wait(5h)
    expect advice_for(clerk, birch).recommended.size == 1
    expect clerk.put("{ann}/days-off/{monday}", "").status() == 200
    expect advice_for(clerk, birch).needs_extra_staff.size == 1
  })
}

test "the chains that nobody covers don't count as staff" {
  with_server(() => {
    (clerk, _, bo) = book_for_two(monday, ["08:00-12:00", "08:30-09:00", "11:00-11:30"])
    elm = add_job(clerk, "Elm")
    _ = offer(clerk, elm, monday, "14:00", "15:00")
    wait(4h)
    _ = clerk.put("{bo}/days-off/{monday}", "")
    expect chains_on(clerk, monday) == "ann: Ash, nobody: Birch Cedar"

    // Birch's window opens, so the next revision shows it apart from Cedar.
    wait(1h)
    expect advice_for(clerk, elm).recommended.size == 1
  })
}

fn advice_for(clerk: TestClient, job: Str) -> Recommendations {
  json.decode<Recommendations>(clerk.get("{job}/recommendations").body)
}

fn opening(offered: OfferView) -> Text { "{offered.date} {offered.earliest}" }
