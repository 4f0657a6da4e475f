import ./samples { clock, conditions, day_before, visit, window }

fn plan_of(booked: [Visit]) -> Plan {
  Plan {}.revised(booked.map(new => Change.add(new)), conditions(day_before))
}

fn Plan.summary(self) -> Text {
  lines = @chains.map(chain => {
    jobs = chain.stops.map(stop => {
      if stop.visit.ending is some(ending) {
        "{stop.visit.job}({ending.outcome})"
      } else {
        stop.visit.job
      }
    })

    "{chain.technician?.name else "nobody"}: {jobs.join(" ")}"
  })

  lines.join(", ")
}

fn two_mornings() -> Plan { plan_of([visit("a", 800, 1200), visit("b", 800, 1200)]) }

test "narrowed windows release a technician" {
  changes: List<Change> = [:narrow("a", window(800, 900)), :narrow("b", window(1100, 1200))]
  expect two_mornings().summary() == "ann: a, bo: b"
  expect two_mornings().revised(changes, conditions(day_before)).summary() == "ann: a b"
}

test "a technician who is already waiting is released too" {
  later = two_mornings().revised([:narrow("b", window(1100, 1200))], conditions(clock(815)))
  expect later.summary() == "ann: a, bo: b(postponed) b"

  sooner = later.revised([:narrow("a", window(800, 900))], conditions(clock(820)))
  expect sooner.summary() == "ann: a b, bo: b(postponed)"
}

test "an early result frees its technician for another's visit, unless that's held" {
  before = plan_of([visit("a", 800, 1200), visit("b", 1000, 1200)])
  expect before.revised([:end("a", :failed)], conditions(clock(859))).summary()
    == "ann: a(failed) b"
  expect before.revised([:end("a", :failed)], conditions(clock(900))).summary()
    == "ann: a(failed), bo: b"

  // With Bo off, it only takes time for the drive.
  expect before.revised([:end("a", :failed)], conditions(clock(939), ["ann"])).summary()
    == "ann: a(failed) b"
  expect before.revised([:end("a", :failed)], conditions(clock(940), ["ann"])).summary()
    == "ann: a(failed), nobody: b"
}

test "a visit that's canceled on the way there is where the next drive starts" {
  before = plan_of([visit("a", 800, 800), visit("b", 1000, 1000, "hill"), visit("c", 1030, 1100)])
  expect before.summary() == "ann: a b, bo: c"
  expect before.revised([:end("b", :canceled)], conditions(clock(859))).summary() == "ann: a c"
  expect before.revised([:end("b", :canceled)], conditions(clock(900))).summary()
    == "ann: a b(canceled), bo: c"
}

test "a visit that's postponed after its address was corrected is at the new one" {
  changes: List<Change> = [:new_address("a"), :narrow("a", window(1000, 1200))]
  moved = plan_of([visit("a", 800, 1200)]).revised(changes, conditions(clock(900)))
  again = moved.revised([:narrow("a", window(1100, 1200))], conditions(clock(1000)))
  expect again.summary() == "ann: a(postponed) a(postponed) a"
  expect again.chains[0].stops.map(stop => stop.drive) == [0, 20, 0]
}

test "a day off hands over a whole chain, or else what the others can fit in" {
  before = plan_of([visit("a", 800, 900), visit("b", 800, 900), visit("c", 1300, 1400)])
  expect before.summary() == "ann: a c, bo: b"
  expect before.revised([], conditions(day_before, ["bo", "cy"])).summary() == "cy: a c, bo: b"

  short = before.revised([], conditions(day_before, ["bo"]))
  expect short.summary() == "nobody: a, bo: b c" and short.uncovered_jobs() == ["a"]
}

test "an uncovered window that has opened stays uncovered until it's narrowed to a later start" {
  short = two_mornings().revised([], conditions(day_before, ["ann"]))
  expect short.revised([], conditions(clock(805))).uncovered_jobs() == ["b"]

  later = short.revised([:narrow("b", window(900, 1200))], conditions(clock(805)))
  expect later.summary() == "ann: a, nobody: b(postponed), bo: b"
}

test "a result that's entered days later changes nobody's chain" {
  before = plan_of([visit("a", 800, 900), visit("b", 1300, 1400)])
  expect before.revised([:end("a", :passed)], conditions(5_000, [])).summary() == "ann: a(passed) b"
}

test "a result stays in the plan if the clock is set back" {
  ended = two_mornings().revised([:end("a", :passed)], conditions(clock(805)))
  expect ended.revised([], conditions(clock(755))) == ended
}

test "a day can do without the middle of a chain only if another visit can take its place" {
  // There's no travel time within the hill, so the way between its houses is through town.
  ends = [visit("a", 800, 800, "hill"), visit("c", 1300, 1300, "hill")]
  (middle, other) = (visit("b", 1000, 1000), visit("d", 1000, 1000))
  alone = conditions(day_before, ["ann"])
  expect not plan_of(ends + [middle]).revised([], alone).can_do_without(["b"], alone)

  short = plan_of(ends + [middle, other]).revised([], alone)
  expect short.summary() == "ann: a b c, nobody: d"
  expect short.can_do_without(["b"], alone) and short.can_do_without(["b", "c", "d"], alone)
  expect not short.can_do_without(["b", "d"], alone)
}

test "a day can do without a visit if it could keep the rest, though a swap would cover more" {
  alone = conditions(day_before, ["ann"])
  stops = [visit("a", 800, 1400), visit("b", 1700, 1800)].map(one => Stop { visit: one, drive: 20 })
  uncovered = [visit("c", 800, 900), visit("d", 1300, 1400)].map(one => {
    Chain { technician: none, stops: [Stop { visit: one, drive: 0 }] }
  })

  short = Plan { chains: [Chain { technician: alone.available[0], stops }] + uncovered }
  expect short.can_do_without(["b"], alone)
  expect short.revised([:end("b", :canceled)], alone).uncovered_jobs() == ["a"]
}
