import random
import server/scenarios { TestClient }
import /src/planning/generators { areas }
import /src/scenes {
  add_job, book, chains_on, log_in, open_office, set_travel, try_to_book, tuesday, with_server,
}

with scenarios

test "a time is for both directions, unless the way back has its own" {
  with_server(() => {
    clerk = log_in("clerk")
    set_travel(clerk, "hill", "town", 40)
    expect clerk.get("/travel-times").json_at("times.1")
      == `{"from":"town","to":"hill","minutes":40}`

    uphill = `{"times":[{"from":"hill","to":"town","minutes":40,"return_minutes":60}]}`
    expect clerk.post("/travel-times", uphill).status() == 200
    times = clerk.get("/travel-times")
    expect (times.int_at("times.0.minutes"), times.int_at("times.1.minutes")) == (40, 60)

    expect clerk.post("/travel-times", uphill.replace("40", "-1")).status() == 400
    expect clerk.post("/travel-times", uphill.replace("hill", "town")).status() == 400
  })
}

test "a list may give each direction of a trip an entry of its own" {
  with_server(() => {
    clerk = open_office(["ann"])
    (up, down) =
      (`{"from":"town","to":"hill","minutes":60}`, `{"from":"hill","to":"town","minutes":40}`)
    expect clerk.post("/travel-times", `{"times":[` + "{up},{down}]}").status() == 200

    _ = book(clerk, "Ash", tuesday, "08:00-12:00")
    birch = add_job(clerk, "Birch", "hill")
    expect try_to_book(clerk, birch, tuesday, "13:29-15:00") == "no_technician_free"
    expect try_to_book(clerk, birch, tuesday, "13:30-15:00") == "booked"
  })
}

test "a longer drive breaks a chain, and a shorter one mends it" {
  with_server(() => {
    clerk = open_office(["ann"])
    _ = book(clerk, "Ash", tuesday, "08:00-12:00")
    _ = book(clerk, "Birch", tuesday, "13:00-15:00")
    slower = clerk.post("/travel-times", `{"times":[{"from":"town","to":"town","minutes":31}]}`)
    expect slower.text_at("short_days.0") == tuesday
    expect chains_on(clerk, tuesday) == "ann: Ash, nobody: Birch"

    set_travel(clerk, "town", "town", 30)
    expect chains_on(clerk, tuesday) == "ann: Ash Birch"
  })
}

fn listed_times(clerk: TestClient) -> List<TravelTime> {
  json.decode<TimesPage>(clerk.get("/travel-times").body).times
}

fn minutes_by_trip(clerk: TestClient) -> Map<(Text, Text), Int> {
  Map.of(listed_times(clerk), entry => ((copy entry.from, copy entry.to), entry.minutes))
}

fn post_times(clerk: TestClient, times: [TravelTime]) -> Int {
  clerk.post("/travel-times", json.encode(NewTimes { times })).status()
}

test "entering the way back leaves a longer way there as it was" {
  with_server(() => {
    clerk = log_in("clerk")
    _ = scenes.hire(clerk, "ann")
    set_travel(clerk, "A", "B", 60)
    set_travel(clerk, "B", "A", 40)
    expect minutes_by_trip(clerk).values() == [60, 40]

    _ = book(clerk, "Ash", tuesday, "08:00-09:00", "A")
    birch = add_job(clerk, "Birch", "B")
    expect try_to_book(clerk, birch, tuesday, "10:29-11:00") == "no_technician_free"
    expect try_to_book(clerk, birch, tuesday, "10:30-11:00") == "booked"

    set_travel(clerk, "A", "B", 50)
    expect minutes_by_trip(clerk).values() == [50, 50]
    set_travel(clerk, "A", "B", 30)
    expect minutes_by_trip(clerk).values() == [30, 50]
    both_ways = TravelTime { from: "A", to: "B", minutes: 30, return_minutes: 30 }
    expect post_times(clerk, [both_ways]) == 200
    expect minutes_by_trip(clerk).values() == [30, 30]

    for minutes in [15, 10] { set_travel(clerk, "A", "A", minutes) }
    expect minutes_by_trip(clerk)[("A", "A")] == 10
  })
}

// With so few areas and times, the entries of a list often agree or clash.
fn random_entry(edit rng: random.Rng) -> TravelTime {
  TravelTime {
    from: areas[rng.below(3)],
    to: areas[rng.below(3)],
    minutes: 10 * rng.below(3),
    return_minutes: if rng.below(3) == 0 { 10 * rng.below(3) } else { none },
  }
}

// Each time that the list gives for this trip, in so many words.
fn stated_times(times: [TravelTime], from: Str, to: Str) -> List<Minutes> {
  times.filter(entry => entry.from == from and entry.to == to).map(entry => entry.minutes)
    + times
      .filter(entry => entry.from == to and entry.to == from)
      .filter_map(entry => entry.return_minutes)
}

test "each time in a list is saved as it was entered, or else none is" (seed: u64) {
  with_server(() => {
    clerk = log_in("clerk")
    var rng = random.new(seed)
    for _ in 0..8 {
      times = List.filled_by(1 + rng.below(4), _ => random_entry(edit rng))
      before = minutes_by_trip(clerk)
      var expected = copy before, has_clash = false
      for from in areas {
        for to in areas {
          stated = stated_times(times, from, to)
          if stated.min() != stated.max() { has_clash = true }
          implied = stated_times(times, to, from)
            .min()
            .map(back => { max(back, before.get((from, to)) else back) })

          expected[(from, to)] = stated.min() else (implied else continue)
        }
      }

      expect post_times(clerk, times) == if has_clash { 400 } else { 200 }
      expect minutes_by_trip(clerk) == if has_clash { before } else { expected }
    }
  })
}

test "a time only gets shorter when that direction is given a shorter one" (seed: u64) {
  with_server(() => {
    clerk = log_in("clerk")
    var rng = random.new(seed)
    for _ in 0..12 {
      times = List.filled_by(1 + rng.below(2), _ => random_entry(edit rng))
      before = minutes_by_trip(clerk)
      _ = post_times(clerk, times)
      after = minutes_by_trip(clerk)
      for (from, to), was in before {
        expect after[(from, to)] >= was or stated_times(times, from, to).has(after[(from, to)])
      }
    }
  })
}

// The listing comes in pages, so a trip and its way back may be sent back separately.
test "sending back any part of the listing changes no time" (seed: u64) {
  with_server(() => {
    clerk = log_in("clerk")
    var rng = random.new(seed)
    for _ in 0..6 { _ = post_times(clerk, [random_entry(edit rng)]) }

    (before, listed) = (minutes_by_trip(clerk), listed_times(clerk))
    expect post_times(clerk, listed[rng.below(listed.size + 1)..]) == 200
    expect minutes_by_trip(clerk) == before
  })
}

test "the times are listed 500 to a page" {
  with_server(() => {
    clerk = log_in("clerk")
    times = List.filled_by(251, number => TravelTime { from: "town", to: "{number}", minutes: 10 })
    expect post_times(clerk, times) == 200

    page = clerk.get("/travel-times")
    expect page.int_at("times.size") == 500
    last = clerk.get("/travel-times?from={page.text_at("next")}")
    expect last.int_at("times.size") == 2 and not last.contains(`"next"`)
  })
}
