import server/scenarios { Reply, TestClient, wait }
import /src/scenes {
  add_job, book, book_offer, chains_on, days_in, hire, listed, log_in, monday, move_town,
  set_travel, try_to_narrow, tuesday, with_server,
}

with scenarios

// Returns the clerk, and the paths of ann and bo.
fn open_in_two_towns() -> (TestClient, Text, Text) {
  clerk = log_in("clerk")
  (ann, bo) = (hire(clerk, "ann"), hire(clerk, "bo"))
  for town in ["Acton", "Concord"] { set_travel(clerk, town, town, 10) }
  set_travel(clerk, "Acton", "Concord", 20)
  (clerk, ann, bo)
}

// Returns the paths of Ash, Birch and Cedar.
fn book_monday(clerk: TestClient) -> (Text, Text, Text) {
  ash = book(clerk, "Ash", monday, "08:00-12:00", "Acton")
  birch = book(clerk, "Birch", monday, "13:00-16:00", "Acton")
  (ash, birch, book(clerk, "Cedar", monday, "09:00-11:00", "Concord"))
}

fn to_tuesday(clerk: TestClient, areas: [Text]) -> Reply {
  move_town(clerk, monday, areas, tuesday)
}

fn moved_in(reply: Reply) -> List<Text> {
  listed(reply, "moved", ["address", "earliest", "latest"])
}

// The job's inspection date, and how many offers it has.
fn booking_of(clerk: TestClient, job: Str) -> (Text, Int) {
  shown = clerk.get(job)
  (shown.text_at("inspection_date"), shown.int_at("offers.size"))
}

// The error's code, followed by the path of any job that it names.
fn refusal_in(reply: Reply) -> Text {
  expect reply.status() == 409
  job = if reply.contains(`"job"`) { " /jobs/{reply.text_at("job")}" } else { "" }
  reply.text_at("error") + job
}

fn fill_with_offers(clerk: TestClient, job: Str) {
  for _ in clerk.get(job).int_at("offers.size")..100 {
    expect scenes.offer(clerk, job, scenes.wednesday, "13:00", "16:00").status() == 201
  }
}

const nothing_moved = `{"moved":[],"days":[]}`

test "a town's inspections move to another day, and the others stay" {
  with_server(() => {
    (clerk, ann, _) = open_in_two_towns()
    (ash, birch, cedar) = book_monday(clerk)
    reply = to_tuesday(clerk, ["Acton"])
    expect reply.status() == 200 and moved_in(reply) == ["Ash 08:00 12:00", "Birch 13:00 16:00"]
    expect listed(reply, "moved", ["job"]).map(id => "/jobs/{id}") == [ash, birch]
    expect days_in(reply) == ["{monday} 2 1", "{tuesday} 0 1"]
    expect listed(clerk.get("{ann}/agenda"), "days.1.stops", ["address"]) == ["Ash", "Birch"]
    for job in [ash, birch] { expect booking_of(clerk, job) == (tuesday, 2) }
    expect booking_of(clerk, cedar) == (monday, 1)

    again = to_tuesday(clerk, ["Acton"])
    expect again.status() == 200 and again.body == nothing_moved
  })
}

test "a moved inspection keeps its length, and its window as narrowed" {
  (elm_opens, needed) = each(("11:05", 1), ("11:04", 2))
  with_server(() => {
    (clerk, _, _) = open_in_two_towns()
    ash = add_job(clerk, "Ash", "Acton")
    window = json.object().put("date", monday).put("earliest", "08:00").put("latest", "12:00")
    offer = clerk.post("{ash}/offers", window.put("inspection_minutes", 45).finish()).text_at("id")
    _ = book_offer(clerk, ash, offer)
    expect try_to_narrow(clerk, ash, "09:00", "10:00") == "narrowed"
    _ = book(clerk, "Elm", tuesday, "{elm_opens}-13:00", "Concord")

    reply = to_tuesday(clerk, ["Acton"])
    expect moved_in(reply) == ["Ash 09:00 10:00"]
    expect days_in(reply) == ["{monday} 1 0", "{tuesday} 1 {needed}"]
    plan = clerk.get("/plans/{tuesday}")
    expect listed(plan, "chains.0.stops", ["address", "earliest", "latest", "free_at"])[0]
      == "Ash 09:00 10:00 10:45"
    expect listed(clerk.get(ash), "offers", ["date", "earliest", "latest", "inspection_minutes"])
      == ["{monday} 08:00 12:00 45", "{tuesday} 09:00 10:00 45"]
  })
}

test "a move that the new day can't cover changes nothing" {
  with_server(() => {
    (clerk, _, bo) = open_in_two_towns()
    (ash, birch, _) = book_monday(clerk)
    _ = clerk.put("{bo}/days-off/{tuesday}", "")
    _ = book(clerk, "Elm", tuesday, "14:00-15:00", "Concord")
    expect refusal_in(to_tuesday(clerk, ["Acton"])) == "no_technician_free"
    for job in [ash, birch] { expect booking_of(clerk, job) == (monday, 1) }
  })
}

test "uncovered inspections move too, and are covered on their new day" {
  with_server(() => {
    (clerk, ann, bo) = open_in_two_towns()
    _ = book_monday(clerk)
    for technician in [ann, bo] { _ = clerk.put("{technician}/days-off/{monday}", "") }
    reply = to_tuesday(clerk, ["Acton", "Concord"])
    expect listed(reply, "moved", ["address"]) == ["Ash", "Cedar", "Birch"]
    expect days_in(reply) == ["{monday} 0 0", "{tuesday} 0 2"]
    expect chains_on(clerk, monday) == ""
    for date in [monday, tuesday] {
      expect clerk.get("/plans/{date}").json_at("uncovered_jobs") == "[]"
    }
  })
}

test "a job that already has the same offer gains none, and needs no room for one" {
  is_full = each(false, true)
  with_server(() => {
    (clerk, _, _) = open_in_two_towns()
    (ash, _, _) = book_monday(clerk)
    _ = scenes.offer(clerk, ash, tuesday, "08:00", "12:00")
    if is_full { fill_with_offers(clerk, ash) }
    expect to_tuesday(clerk, ["Acton"]).status() == 200
    expect booking_of(clerk, ash) == (tuesday, if is_full { 100 } else { 2 })
  })
}

test "a job that has no room for the offer stops the move" {
  with_server(() => {
    (clerk, _, _) = open_in_two_towns()
    (ash, birch, _) = book_monday(clerk)
    fill_with_offers(clerk, birch)
    expect refusal_in(to_tuesday(clerk, ["Acton"])) == "too_many_offers {birch}"
    expect booking_of(clerk, ash) == (monday, 1)
  })
}

test "a visit that's under way moves, and can't move back once its window has opened" {
  with_server(() => {
    (clerk, _, _) = open_in_two_towns()
    ash = book(clerk, "Ash", monday, "08:00-12:00", "Acton")
    birch = book(clerk, "Birch", monday, "08:00-08:30", "Acton")
    wait(5h)
    expect clerk.post("{birch}/results", `{"verdict":"passed"}`).status() == 204

    reply = to_tuesday(clerk, ["Acton"])
    expect moved_in(reply) == ["Ash 08:00 12:00"]
    expect days_in(reply) == ["{monday} 2 2", "{tuesday} 0 1"]
    expect listed(clerk.get("/plans/{monday}"), "chains.0.stops", ["address", "outcome"])
      == ["Ash canceled"]
    expect refusal_in(move_town(clerk, tuesday, ["Acton"], monday)) == "window_has_opened {ash}"
  })
}

test "a move is refused if it splits a chain that the old day then can't cover" {
  with_server(() => {
    clerk = log_in("clerk")
    _ = hire(clerk, "ann")
    for area in ["A", "C"] { set_travel(clerk, area, "B", 20) }
    _ = book(clerk, "Ash", monday, "08:00-09:00", "A")
    _ = book(clerk, "Birch", monday, "10:00-11:00", "B")
    _ = book(clerk, "Cedar", monday, "13:00-14:00", "C")
    expect refusal_in(to_tuesday(clerk, ["B"])) == "no_technician_free"
    expect days_in(to_tuesday(clerk, ["B", "C"])) == ["{monday} 1 1", "{tuesday} 0 1"]
  })
}

test "a move is the clerk's, to another day, and of areas as they're spelled" {
  with_server(() => {
    (clerk, _, _) = open_in_two_towns()
    _ = book_monday(clerk)
    expect to_tuesday(log_in("ann"), ["Acton"]).status() == 403
    expect to_tuesday(clerk, []).status() == 400
    expect move_town(clerk, monday, ["Acton"], monday).status() == 400
    misspelled = to_tuesday(clerk, ["acton"])
    expect misspelled.status() == 200 and misspelled.body == nothing_moved
    expect listed(to_tuesday(clerk, ["Acton", "Acton"]), "moved", ["address"]) == ["Ash", "Birch"]
  })
}

test "a move takes no inspection past its permit, or back into its installation" {
  with_server(() => {
    (clerk, _, _) = open_in_two_towns()
    ash = book(clerk, "Ash", "2027-03-10", "08:00-12:00", "Acton")
    birch = book(clerk, "Birch", "2027-03-10", "13:00-16:00", "Acton")
    _ = clerk.patch(birch, `{"installation_ends":"2027-03-08","permit_expires":"2027-03-11"}`)
    for (to, code) in [("2027-03-12", "permit_expired"), ("2027-03-08", "installation_not_ended")] {
      expect refusal_in(move_town(clerk, "2027-03-10", ["Acton"], to)) == "{code} {birch}"
      expect booking_of(clerk, ash) == ("2027-03-10", 1)
    }

    expect move_town(clerk, "2027-03-10", ["Acton"], "2027-03-11").status() == 200
    expect days_in(move_town(clerk, "2027-03-11", ["Acton"], "2027-03-09"))
      == ["2027-03-09 0 1", "2027-03-11 1 0"]
  })
}

test "an offer that differs in its date, either time or its length isn't the same one" {
  with_server(() => {
    (clerk, _, _) = open_in_two_towns()
    (ash, _, _) = book_monday(clerk)
    for times in ["08:01-12:00", "08:00-12:01"] { _ = scenes.pick(clerk, ash, tuesday, times) }
    window = json.object().put("date", tuesday).put("earliest", "08:00").put("latest", "12:00")
    _ = clerk.post("{ash}/offers", window.put("inspection_minutes", 31).finish())
    expect to_tuesday(clerk, ["Acton"]).status() == 200
    expect booking_of(clerk, ash) == (tuesday, 5)
  })
}

test "a refusal names the first job that's a cause, ahead of a lack of staff" {
  with_server(() => {
    (clerk, ann, bo) = open_in_two_towns()
    (ash, birch, cedar) = book_monday(clerk)
    both: List<Text> = ["Acton", "Concord"]
    for technician in [ann, bo] { _ = clerk.put("{technician}/days-off/{tuesday}", "") }
    expect refusal_in(to_tuesday(clerk, both)) == "no_technician_free"
    fill_with_offers(clerk, birch)
    expect refusal_in(to_tuesday(clerk, both)) == "too_many_offers {birch}"
    _ = clerk.patch(cedar, json.object().put("permit_expires", monday).finish())
    expect refusal_in(to_tuesday(clerk, both)) == "permit_expired {cedar}"
    fill_with_offers(clerk, cedar)
    expect refusal_in(to_tuesday(clerk, both)) == "too_many_offers {cedar}"

    // That day has passed, and is also before the installation ended.
    fill_with_offers(clerk, ash)
    expect refusal_in(move_town(clerk, monday, both, "2027-02-25")) == "window_has_opened {ash}"
  })
}

test "the old day's chain may be mended by a visit that was uncovered" {
  with_server(() => {
    clerk = scenes.open_office(["ann"])
    bo = hire(clerk, "bo")
    birch = scenes.book_by_way_of_birch(clerk)
    for area in ["hill", "lake"] { set_travel(clerk, "mill", area, 20) }
    _ = book(clerk, "Elm", tuesday, "10:00-11:00", "mill")
    _ = clerk.put("{bo}/days-off/{tuesday}", "")
    expect chains_on(clerk, tuesday) == "ann: Ash Birch Cedar, nobody: Elm"

    expect move_town(clerk, tuesday, ["town"], monday).status() == 200
    expect chains_on(clerk, tuesday) == "ann: Ash Elm Cedar"
  })
}

test "a day that has passed gives up the inspections that never got a result" {
  with_server(() => {
    (clerk, _, bo) = open_in_two_towns()
    _ = book_monday(clerk)
    _ = clerk.put("{bo}/days-off/{monday}", "")
    expect chains_on(clerk, monday) == "ann: Ash Birch, nobody: Cedar"
    wait(24h)
    expect days_in(to_tuesday(clerk, ["Acton", "Concord"])) == ["{monday} 1 1", "{tuesday} 0 2"]
    expect chains_on(clerk, tuesday) == "ann: Ash Birch, bo: Cedar"
    expect clerk.get("/plans/{monday}").json_at("uncovered_jobs") == "[]"
  })
}

test "a visit whose address was corrected under way moves to the new address" {
  with_server(() => {
    (clerk, _, _) = open_in_two_towns()
    ash = book(clerk, "Ash", monday, "08:00-12:00", "Acton")
    wait(5h)
    _ = clerk.patch(ash, `{"address":"Aspen"}`)
    expect moved_in(to_tuesday(clerk, ["Acton"])) == ["Aspen 08:00 12:00"]

    // Whoever waits there needs no drive to come back later.
    wait(24h)
    expect try_to_narrow(clerk, ash, "09:05", "12:00") == "narrowed"
    expect chains_on(clerk, tuesday) == "ann: Aspen Aspen"
  })
}
