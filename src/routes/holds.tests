// A technician's first house stays theirs in the last hour before its window opens.
import server/scenarios { TestClient, wait }
import /src/scenes {
  add_job, book, book_offer, chains_on, listed, monday, open_for_two, set_travel, try_to_book,
  try_to_narrow, tuesday, wait_until, with_server,
}

with scenarios

fn take_monday_off(clerk: TestClient, technician: Str) {
  expect clerk.put("{technician}/days-off/{monday}", "").json_at("is_short") == "true"
}

// Ann has one long visit, and Bo has two in a town that's an hour away. Returns the clerk, and the
// paths of ann, bo and Ash.
fn book_two_towns() -> (TestClient, Text, Text, Text) {
  (clerk, ann, bo) = open_for_two()
  set_travel(clerk, "Acton", "Concord", 60)
  for area in ["Acton", "Concord"] { set_travel(clerk, area, area, 10) }
  ash = book(clerk, "Ash", monday, "08:00-16:00", "Acton")
  _ = book(clerk, "Birch", monday, "08:00-09:00", "Concord")
  _ = book(clerk, "Cedar", monday, "11:00-12:00", "Concord")
  expect chains_on(clerk, monday) == "ann: Ash, bo: Birch Cedar"
  (clerk, ann, bo, ash)
}

const kept = "ann: Ash, nobody: Birch Cedar"
const swapped = "nobody: Ash, ann: Birch Cedar"

test "in its last hour, a first house isn't given up to cover two" {
  (time, expected) = each((659, swapped), (700, kept), (759, kept))
  how = each("day off", "removal")
  with_server(() => {
    (clerk, _, bo, _) = book_two_towns()
    wait_until(time)
    if how == "day off" { take_monday_off(clerk, bo) } else { _ = clerk.delete(bo) }
    expect chains_on(clerk, monday) == expected
  })
}

// Goes on from 07:00, when Bo took the day off, to so many minutes later. The scene is given the
// clerk, and the paths of ann and Ash.
fn with_ash_held(minutes: Int, scene: fn(TestClient, Str, Str)) {
  with_server(() => {
    (clerk, ann, bo, ash) = book_two_towns()
    wait_until(700)
    take_monday_off(clerk, bo)
    wait(1m * minutes)
    expect chains_on(clerk, monday) == kept
    scene(clerk, ann, ash)
  })
}

test "a held visit that's canceled or moved leaves no stop" {
  how = each("cancel", "delete", "rebook", "move")
  with_ash_held(30, (clerk, _, ash) => {
    match how {
      "cancel" => expect clerk.delete("{ash}/booking").status() == 204
      "delete" => expect clerk.delete(ash).status() == 204
      "rebook" => expect try_to_book(clerk, ash, tuesday, "08:00-16:00") == "booked"
      else => expect scenes.move_town(clerk, monday, ["Acton"], tuesday).status() == 200
    }

    expect chains_on(clerk, monday) == "ann: Birch Cedar"
  })
}

test "narrowing ends a hold only if the window then opens over an hour from now" {
  (earliest, expected) =
    each(("08:30", "nobody: Birch Cedar, ann: Ash"), ("08:31", "ann: Birch Cedar, nobody: Ash"))

  with_ash_held(30, (clerk, _, ash) => {
    expect try_to_narrow(clerk, ash, earliest, "16:00") == "narrowed"
    expect chains_on(clerk, monday) == expected
  })
}

test "a technician can leave until their held visit's window opens" {
  how = each("day off", "removal")
  with_ash_held(59, (clerk, ann, _) => {
    if how == "day off" { take_monday_off(clerk, ann) } else { _ = clerk.delete(ann) }
    expect chains_on(clerk, monday) == "nobody: Ash, nobody: Birch Cedar"
  })
}

test "nothing is booked, recommended or proposed ahead of a held visit" {
  (time, staff, advice, chains) = each(
    (659, 1, "recommended", "ann: Birch Ash"),
    (700, 1, "refused", "ann: Ash"),
    (700, 2, "needs_extra_staff", "bo: Birch, ann: Ash"),
  )

  with_server(() => {
    clerk = scenes.open_office(["ann", "bo"][..staff])
    set_travel(clerk, "town", "town", 10)
    _ = book(clerk, "Ash", monday, "08:00-09:00")
    birch = add_job(clerk, "Birch")
    offer = scenes.pick(clerk, birch, monday, "07:10-07:20").offer
    wait_until(time)

    shown = clerk.get("{birch}/recommendations")
    proposal = scenes.propose(clerk, [birch], monday)
    reply = book_offer(clerk, birch, offer)
    expect shown.int_at("{advice}.size") == 1 and chains_on(clerk, monday) == chains
    if advice == "refused" {
      expect shown.text_at("refused.0.reason") == "no_technician_free"
      expect listed(proposal, "left_out", ["reason"]) == ["no_room"]
      expect reply.text_at("error") == "no_technician_free"
    } else {
      expect scenes.days_in(proposal) == ["{monday} 1 {staff}"]
    }
  })
}

test "no town's move or list goes ahead of a held visit" {
  (time, is_held) = each((659, false), (700, true))
  is_move = each(true, false)
  with_server(() => {
    clerk = scenes.open_office(["ann"])
    set_travel(clerk, "town", "town", 10)
    _ = book(clerk, "Ash", monday, "08:00-09:00")
    birch = scenes.new_pick(clerk, "Birch", if is_move { tuesday } else { monday }, "07:10-07:20")
    if is_move { expect scenes.book_pick(clerk, birch).status() == 200 }
    wait_until(time)

    reply = if is_move {
      scenes.move_town(clerk, tuesday, ["town"], monday)
    } else {
      scenes.book_list(clerk, [birch])
    }

    if is_held {
      expect reply.text_at("error") == "no_technician_free"
      expect chains_on(clerk, monday) == "ann: Ash"
    } else {
      expect reply.status() == 200 and chains_on(clerk, monday) == "ann: Birch Ash"
    }
  })
}

test "the change that ends a hold may take the second visit too, since only a first is held" {
  with_server(() => {
    (clerk, _, _) = open_for_two()
    set_travel(clerk, "town", "town", 10)
    wait_until(745)
    ash = book(clerk, "Ash", monday, "08:00-08:00")
    _ = book(clerk, "Birch", monday, "08:40-09:00")
    cedar = book(clerk, "Cedar", monday, "08:00-09:00")
    expect try_to_narrow(clerk, cedar, "08:00", "08:00") == "narrowed"
    expect chains_on(clerk, monday) == "ann: Ash Birch, bo: Cedar"

    expect clerk.delete("{ash}/booking").status() == 204
    expect chains_on(clerk, monday) == "bo: Cedar Birch"
  })
}

test "a first house is held from before midnight" {
  with_server(() => {
    clerk = scenes.open_office(["ann"])
    _ = book(clerk, "Ash", tuesday, "00:55-01:00")
    wait_until(2355)
    expect try_to_book(clerk, add_job(clerk, "Birch"), tuesday, "00:00-00:00")
      == "no_technician_free"
  })
}

test "rebooking a held visit ends the hold, even for the same window or a part of it" {
  window = each("08:00-12:00", "08:00-11:00", "07:45-12:00")
  with_server(() => {
    (clerk, _, _) = open_for_two()
    (ash, birch) =
      (book(clerk, "Ash", monday, "08:00-12:00"), book(clerk, "Birch", monday, "08:00-12:00"))
    wait_until(730)
    expect clerk.delete("{ash}/booking").status() == 204
    expect chains_on(clerk, monday) == "bo: Birch"

    // It's a new visit, which goes to the free technician who was added first.
    expect try_to_book(clerk, birch, monday, window) == "booked"
    expect chains_on(clerk, monday) == "ann: Birch"
  })
}
