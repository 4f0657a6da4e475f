import ./samples { clock, day_before, visit }

fn chains_of(booked: [Visit], now: Int = day_before) -> List<List<Size>> {
  tasks = List.filled_by(booked.size, at => {
    Task {
      visit: booked[at],
      is_fixed: booked[at].window.has_opened(now),
      chain: at,
      technician: none,
    }
  })

  link(tasks, samples.conditions(now))
}

test "a link needs time for the latest arrival, the inspection and the drive" {
  expect chains_of([visit("a", 800, 1000), visit("b", 1050, 1200)]) == [[0, 1]]
  expect chains_of([visit("a", 800, 1000), visit("b", 1049, 1200)]) == [[0], [1]]
}

test "a travel time is for one direction" {
  expect chains_of([visit("a", 800, 900, "hill"), visit("b", 1010, 1100)]).size == 1
  expect chains_of([visit("a", 800, 900), visit("b", 1010, 1100, "hill")]).size == 2
}

test "a missing travel time isn't guessed, even within an area" {
  expect chains_of([visit("a", 800, 800, "hill"), visit("b", 2000, 2100, "hill")]).size == 2
}

test "nobody is sent where they should already have left for" {
  booked = [visit("a", 800, 800), visit("b", 1000, 1100)]
  expect chains_of(booked, clock(939)).size == 1
  expect chains_of(booked, clock(940)).size == 2
}

test "two technicians do where handing each visit to the first who is free would take three" {
  booked = [
    visit("a", 800, 800),
    visit("b", 800, 830),
    visit("c", 920, 1000),
    visit("d", 930, 1000, "hill"),
  ]

  expect chains_of(booked) == [[0, 3], [1, 2]]
}

test "a chain stays with its technician, and is left uncovered when they run out" {
  available = samples.conditions(day_before).available
  holders: List<Technician?> = [none, none, available[2], none, available[0]]
  tasks = holders.map(technician => {
    Task { visit: visit("a", 800, 900), is_fixed: false, chain: 0, technician }
  })

  names = staff(tasks, [[0], [1], [2], [3, 4]], available).map(chosen => chosen?.name else "nobody")
  expect names == ["bo", "nobody", "cy", "ann"]
}
