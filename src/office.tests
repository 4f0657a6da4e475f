// Plays out generated days on the real server. After each request, planning/model.tests judges the
// plans that it shows, by this file's own record of the windows, travel times and days off.
import json { Json }
import random
import server/scenarios { TestClient, wait }
import ./clock_time { ClockTime }
import ./planning/generators { tick }
import ./planning/model
import ./planning/plan { Chain, Plan, Stop }
import ./planning/visits { Conditions, Ending, Outcome, Technician, Travel, Visit, Window }
import ./scenes { Pick, monday, tuesday, with_server }

with scenarios

// A day is a position in this list. The first is under way, and the second is still to come.
const dates: List<Text> = [monday, tuesday]

data Booking { day: Int, window: Window }
data House { id: Text, area: Text, offers: Map<Text, Booking> = Map(), booking: Booking? = none }
type Employee { technician: Technician, client: TestClient, days_off: Set<Int> = Set() }

type Office {
  rng: random.Rng,
  clerk: TestClient,
  now: Int = 4 * 60,
  houses: List<House> = [],
  staff: List<Employee> = [],
  travel: Travel = Travel {},
  plans: List<Plan> = [Plan {}, Plan {}],  // as they were last shown

  // The area of each of the first day's stops whose job has had a new address since it began. A
  // stop that has begun keeps its technician and its position, which are the key.
  old_areas: Map<(Text, Int), Text> = Map(),
}

fn Office.conditions(self, day: Int) -> Conditions {
  Conditions {
    now: @now - day * 24 * 60,
    travel: @travel,
    available: @staff.filter(one => not one.days_off.has(day)).map(one => one.technician),
  }
}

fn House.visit(self, window: Window) -> Visit { Visit { job: @id, area: @area, window } }

data ShownStop {
  job: Text,
  leave_by: ClockTime?,
  earliest: ClockTime,
  latest: ClockTime,
  free_at: ClockTime,
  outcome: Outcome?,
}

data ShownChain { technician: Technician?, stops: List<ShownStop> }
data ShownPlan is Json { chains: List<ShownChain> }

// Reads the day's plan, which has to have just the visits that the office has booked.
fn Office.read_plan(self, day: Int) -> Plan {
  shown = json.decode<ShownPlan>(@clerk.get("/plans/{dates[day]}").body)
  var plan = Plan {
    chains: shown.chains.map(chain => {
      Chain { technician: chain.technician, stops: chain.stops.map(stop => @read_stop(stop)) }
    }),
  }

  booked = @houses.filter_map(house => {
    booking = try house.booking
    if booking.day == day { house.visit(booking.window) } else { none }
  })

  expect plan.booked().sorted_by(visit => visit.job[..]) == booked.sorted_by(visit => visit.job[..])
  if day == 0 {
    plan.chains = plan.chains.map(chain => @with_old_addresses(chain))
  }

  plan
}

fn Office.with_old_addresses(self, chain: Chain) -> Chain {
  technician = chain.technician else return chain
  var stops = copy chain.stops
  for at, edit stop in stops {
    area = @old_areas.get((technician.id, at)) else continue
    stop.visit = Visit { ..stop.visit, area, is_at_old_address: true }
  }

  Chain { technician, stops }
}

fn Office.read_stop(self, shown: ShownStop) -> Stop {
  house = @houses.first_where(other => other.id == shown.job) else panic("no such job was added")
  (earliest, latest, free_at) =
    (shown.earliest.minutes, shown.latest.minutes, shown.free_at.minutes)

  // A visit that has ended no longer shows how long it was to take, which doesn't matter by then.
  duration = if shown.outcome is none { free_at - latest } else { 1 }
  var visit = house.visit(Window { earliest, latest, duration })
  if shown.outcome is some(outcome) { visit.ending = Ending { outcome, at: free_at } }
  Stop { visit, drive: earliest - (shown.leave_by?.minutes else earliest) }
}

// The last request should have revised these days, and left any other as it was.
fn Office.expect_revised(edit self, days: [Int]) {
  for day in 0..dates.size {
    plan = @read_plan(day)
    if days.has(day) {
      model.expect_best_revision(@plans[day], plan, @conditions(day))
    } else {
      expect plan == @plans[day]
      model.expect_smallest(plan, @conditions(day))
    }

    @plans[day] = plan
  }
}

// With so few houses, many of these are moves.
fn Office.book(edit self) {
  (at, day) = (@rng.below(@houses.size), @rng.below(dates.size))
  @book_house(at, day, generators.random_visit(edit @rng, "", @conditions(day).now).window)
}

// The store's rules can't tell this from narrowing a window, or from leaving it alone.
fn Office.rebook_within_window(edit self) {
  at = @rng.below(@houses.size)
  Booking { day, window } = @houses[at].booking else return
  if window.earliest <= @conditions(day).now { return }
  @book_house(
    at,
    day,
    if @rng.below(2) == 0 { window } else { generators.random_part(edit @rng, window) },
  )
}

// Returns the offer's id.
fn Office.add_offer(edit self, at: Size, day: Int, window: Window) -> Text {
  offer = times_of(window).put("date", dates[day]).put("inspection_minutes", window.duration)
  id = @clerk.post("/jobs/{@houses[at].id}/offers", offer.finish()).text_at("id")
  @houses[at].offers[id] = Booking { day, window }
  id
}

// Offers a house this window, and tries to book it.
fn Office.book_house(edit self, at: Size, day: Int, window: Window) {
  house = @houses[at]
  id = @add_offer(at, day, window)
  is_recommended = @checked_advice(@houses[at]).recommended.any(shown => shown.id == id)
  staff_before = @plans.map(plan => plan.technicians_used())

  reply = scenes.book_pick(@clerk, Pick { job: house.id, offer: id })
  if @cost_of_leaving(house, day) is none {
    expect reply.text_at("error") == "no_technician_free"
    return @expect_revised([])
  }

  if reply.status() != 200 {
    expect reply.text_at("error") == "no_technician_free"
    model.expect_fair_booking(@plans[day], [house.visit(window)], none, @conditions(day))
    return @expect_revised([])
  }

  @houses[at].booking = Booking { day, window }
  plan = @read_plan(day)
  model.expect_fair_booking(@plans[day], [house.visit(window)], plan, @conditions(day))
  @plans[day] = plan

  // The day that a move leaves is revised as for a cancellation.
  left = house.booking?.day else day
  if left == day { @expect_revised([]) } else { @expect_revised([left]) }

  // A recommendation promises that no day will need more people.
  expect is_recommended == every each_day in 0..dates.size {
    @plans[each_day].technicians_used() <= staff_before[each_day]
  }
}

// How many more technicians the day that the house would leave would use, or none if that day can't
// do without it.
fn Office.cost_of_leaving(self, house: House, to: Int) -> Int? {
  left = house.booking?.day else to
  if left == to {
    0
  } else {
    model.extra_staff_without(@plans[left], house.id, @conditions(left))
  }
}

data ShownOffer { id: Text }
data ShownRefusal { offer: ShownOffer, reason: Text }

data ShownAdvice is Json {
  recommended: List<ShownOffer>,
  needs_extra_staff: List<ShownOffer>,
  refused: List<ShownRefusal>,
}

// Every offer that the house has had is sorted as a search of every plan would sort it.
fn Office.checked_advice(self, house: House) -> ShownAdvice {
  advice = json.decode<ShownAdvice>(@clerk.get("/jobs/{house.id}/recommendations").body)
  shown = advice.recommended.map(offer => "{offer.id} recommended")
    + advice.needs_extra_staff.map(offer => "{offer.id} needs_extra_staff")
    + advice.refused.map(refused => "{refused.offer.id} {refused.reason}")
  expected = house.offers.map((id, offer) => "{id} {@advice_on(house, offer)}")
  expect shown.sorted() == expected.sorted()
  advice
}

fn Office.advice_on(self, house: House, offer: Booking) -> Text {
  conditions = @conditions(offer.day)
  if offer.window.earliest <= conditions.now { return "window_has_opened" }
  extra_on_old_day = @cost_of_leaving(house, offer.day) else return "no_technician_free"
  extra = model.extra_staff(@plans[offer.day], [house.visit(offer.window)], conditions)
    else return "no_technician_free"
  if extra > 0 or extra_on_old_day > 0 { "needs_extra_staff" } else { "recommended" }
}

// A house's position, and one of its offers.
data Wish { house: Size, offer: Text, booking: Booking }

// Gives a new offer to each of up to four waiting houses.
fn Office.offer_to_waiting(edit self) -> List<Wish> {
  var waiting = List.filled_by(@houses.size, at => Size(at))
  waiting.retain(at => @houses[at].booking is none)
  @rng.shuffle(edit waiting)
  var wishes = List<Wish>()
  for house in waiting.first_items(4) {
    day = @rng.below(dates.size)
    window = generators.often_brief_visit(edit @rng, "", @conditions(day).now).window
    wishes.push(Wish {
      house,
      offer: @add_offer(house, day, window),
      booking: Booking { day, window },
    })
  }

  wishes
}

fn Office.visits_on(self, day: Int, wishes: [Wish]) -> List<Visit> {
  wishes
    .filter(wish => wish.booking.day == day)
    .map(wish => @houses[wish.house].visit(wish.booking.window))
}

fn Office.picks(self, wishes: [Wish]) -> List<Pick> {
  wishes.map(wish => Pick { job: @houses[wish.house].id, offer: wish.offer })
}

// The greatest is best. Returns none if the set doesn't fit. No house is urgent.
fn Office.merit(self, wishes: [Wish]) -> (Int, Int, Int)? {
  var staff = 0
  for day, plan in @plans {
    staff += try model.extra_staff(plan, @visits_on(day, wishes), @conditions(day))
  }

  (wishes.size, -staff, -wishes.sum(wish => wish.booking.day))
}

// Tries to book a list. Returns the reply's days, unless it's refused.
fn Office.book_list(edit self, wishes: [Wish]) -> List<Text>? {
  if wishes.is_empty() { return List<Text>() }
  reply = scenes.book_list(@clerk, @picks(wishes))
  if @merit(wishes) is none {
    expect reply.text_at("error") == "no_technician_free"
    @expect_revised([])
    return none
  }

  for wish in wishes { @houses[wish.house].booking = wish.booking }
  var days = List<Text>()
  for day, date in dates {
    new = @visits_on(day, wishes)
    if new.is_empty() { continue }
    plan = @read_plan(day)
    model.expect_fair_booking(@plans[day], new, plan, @conditions(day))
    days.push("{date} {@plans[day].technicians_used()} {plan.technicians_used()}")
    @plans[day] = plan
  }

  expect scenes.days_in(reply) == days
  @expect_revised([])
  days
}

fn Office.book_any_list(edit self) {
  wishes = @offer_to_waiting()
  _ = @book_list(wishes)
}

// Compares a proposal with every set of the offers that its houses have had, and then books it.
fn Office.book_proposal(edit self) {
  asked = @offer_to_waiting().map(wish => wish.house)
  if asked.is_empty() { return }
  var sets = List.filled(1, List<Wish>())
  for house in asked {
    usable = @houses[house].offers
      .map((offer, booking) => Wish { house, offer, booking })
      .filter(wish => wish.booking.window.earliest > @conditions(wish.booking.day).now)
    sets += sets.flat_map(set => usable.map(wish => set + [wish]))
  }

  reply = scenes.propose(@clerk, asked.map(house => @houses[house].id), tuesday)
  expect reply.json_at("is_best") == "true"
  picks = scenes.picks_in(reply)
  proposed = sets.first_where(set => @picks(set) == picks) else panic("it has an unusable offer")
  expect @merit(proposed) == sets.filter_map(set => @merit(set)).max()
  expect @book_list(proposed) == scenes.days_in(reply)
}

// Tries to move some areas' inspections to the other day.
fn Office.move_town(edit self) {
  from = @rng.below(dates.size)
  (to, one) = (1 - from, generators.areas[@rng.below(3)])
  areas = generators.areas.filter(area => area == one or @rng.below(4) == 0)
  leaving = @houses
    .filter(house => house.booking?.day == from and areas.has(house.area))
    .filter_map(house => house.visit((try house.booking).window))
    .sorted_by(visit => (visit.window.earliest, visit.job[..]))
  jobs = leaving.map(visit => visit.job)

  reply = scenes.move_town(@clerk, dates[from], areas, dates[to])
  if leaving.is_empty() {
    expect reply.body == `{"moved":[],"days":[]}`
    return @expect_revised([])
  }

  if leaving.first_where(visit => visit.window.earliest <= @conditions(to).now) is some(opened) {
    expect reply.text_at("error") == "window_has_opened" and reply.text_at("job") == opened.job
    return @expect_revised([])
  }

  if not model.can_do_without(@plans[from], jobs, @conditions(from))
      or model.extra_staff(@plans[to], leaving, @conditions(to)) is none {
    expect reply.text_at("error") == "no_technician_free"
    return @expect_revised([])
  }

  expect scenes.listed(reply, "moved", ["job"]) == jobs
  for visit in leaving {
    @record_move(visit.job, Booking { day: to, window: visit.window })
  }

  staff_before = @plans.map(plan => plan.technicians_used())
  plan = @read_plan(to)
  model.expect_fair_booking(@plans[to], leaving, plan, @conditions(to))
  @plans[to] = plan
  @expect_revised([from])
  expect scenes.days_in(reply) == List.filled_by(dates.size, day => {
    "{dates[day]} {staff_before[day]} {@plans[day].technicians_used()}"
  })
}

// The job has gained an offer, unless it had the same one.
fn Office.record_move(edit self, job: Str, booking: Booking) {
  shown = scenes.listed(@clerk.get("/jobs/{job}"), "offers", ["id"])
  edit house = @houses.first_where(other => other.id == job) else panic("no such job was added")
  gained = shown.filter(id => not house.offers.has(id))
  expect gained.size == if house.offers.values().has(booking) { 0 } else { 1 }
  for id in gained { house.offers[id] = booking }
  house.booking = booking
}

fn times_of(window: Window) -> json.Writer {
  json.object()
    .put("earliest", "{ClockTime(window.earliest)}")
    .put("latest", "{ClockTime(window.latest)}")
}

fn Office.cancel(edit self) {
  at = @rng.below(@houses.size)
  booking = @houses[at].booking.take() else return
  expect @clerk.delete("/jobs/{@houses[at].id}/booking").status() == 204
  @expect_revised([booking.day])
}

// Has each technician who doesn't hold this visit try the request, and then returns whoever does
// hold it, or else the clerk.
fn Office.reporter(self, house: House, day: Int, send: fn(TestClient) -> Int) -> TestClient {
  var found = copy @clerk
  for one in @staff {
    stops = @plans[day].stops_of(one.technician.id)
    if stops.any(stop => stop.visit.job == house.id and stop.visit.ending is none) {
      found = one.client
    } else {
      expect send(one.client) == 404
    }
  }

  found
}

fn Office.narrow(edit self) {
  at = @rng.below(@houses.size)
  house = @houses[at]
  Booking { day, window: booked } = house.booking else return
  window = generators.random_part(edit @rng, booked)
  (path, body) = ("/jobs/{house.id}/window", times_of(window).finish())
  reply = @reporter(house, day, other => other.put(path, body).status()).put(path, body)
  if window.latest + window.duration <= @conditions(day).now {
    expect reply.text_at("error") == "window_has_passed"
    return @expect_revised([])
  }

  expect reply.status() == 204
  @houses[at].booking = Booking { day, window }
  @expect_revised([day])
}

fn Office.fail_inspection(edit self) {
  at = @houses.find_where(house => {
    house.booking is some(booking) and booking.window.earliest <= @conditions(booking.day).now
  }) else return

  (path, body) = ("/jobs/{@houses[at].id}/results", `{"verdict":"failed"}`)
  reporter = @reporter(@houses[at], 0, other => other.post(path, body).status())
  expect reporter.post(path, body).status() == 204
  @houses[at].booking = none
  @expect_revised([0])
}

// Someone turns out to have been sent to the wrong house, which is booked again before or after
// that's corrected.
fn Office.send_to_wrong_house(edit self) {
  begun = @plans[0].visits().filter(visit => visit.window.earliest <= @now)
  job = @rng.choice(begun)?.job else return
  at = @houses.find_where(house => house.id == job) else panic("no such job was added")
  corrects_first = @rng.below(2) == 0
  if corrects_first { @correct_address(at) }
  @book_house(at, 0, generators.random_visit(edit @rng, job, @now).window)
  if not corrects_first { @correct_address(at) }
}

fn Office.correct_address(edit self, at: Size) {
  house = @houses[at]
  for chain in @plans[0].chains {
    technician = chain.technician else continue
    for position, stop in chain.stops {
      if stop.visit.job == house.id and stop.visit.window.earliest - stop.drive <= @now {
        @old_areas[(technician.id, position)] = stop.visit.area
      }
    }
  }

  if house.booking is none { @houses[at].area = generators.areas[@rng.below(3)] }
  details = json.object().put("address", "{@now} High Street").put("area", @houses[at].area)
  expect @clerk.patch("/jobs/{house.id}", details.finish()).status() == 200
  @expect_revised([0])
}

fn Office.set_travel(edit self) {
  (from, to) = (generators.areas[@rng.below(3)], generators.areas[@rng.below(3)])
  there = tick * @rng.below(5)
  back = if from == to { there } else { tick * @rng.below(5) }
  entry = json.object().put("from", from).put("to", to).put("minutes", there)
  body = `{"times":[` + entry.put("return_minutes", back).finish() + "]}"
  expect @clerk.post("/travel-times", body).status() == 200
  @travel.minutes.get_or_insert(from, Map())[to] = there
  @travel.minutes.get_or_insert(to, Map())[from] = back
  @expect_revised([0, 1])
}

fn Office.is_on_a_visit(self, one: Employee) -> Bool {
  @plans[0].stops_of(one.technician.id).any(stop => {
    window = stop.visit.window
    stop.visit.ending is none
      and window.earliest - stop.drive <= @now < window.latest + window.duration
  })
}

// Someone takes a day off, or withdraws it.
fn Office.change_day_off(edit self) {
  (at, day) = (@rng.below(@staff.size), @rng.below(dates.size))
  one = @staff[at]
  path = "/technicians/{one.technician.id}/days-off/{dates[day]}"
  if one.days_off.has(day) {
    expect one.client.delete(path).status() == 204
    _ = @staff[at].days_off.swap_remove(day)
  } else if day == 0 and @is_on_a_visit(one) {
    expect one.client.put(path, "").text_at("error") == "visit_under_way"
    return @expect_revised([])
  } else {
    expect one.client.put(path, "").status() == 200
    @staff[at].days_off.add(day)
  }

  @expect_revised([day])
}

fn Office.hire(edit self, name: Str) {
  id = @clerk.post("/technicians", scenes.credentials(name)).text_at("id")
  @staff.push(Employee { technician: Technician { id, name }, client: scenes.log_in(name) })
  @expect_revised([0, 1])
}

fn Office.dismiss(edit self) {
  at = @rng.below(@staff.size)
  reply = @clerk.delete("/technicians/{@staff[at].technician.id}")
  if @is_on_a_visit(@staff[at]) {
    expect reply.text_at("error") == "visit_under_way"
    return @expect_revised([])
  }

  expect reply.status() == 200
  _ = @staff.remove(at)
  @expect_revised([0, 1])
}

// Opens with three technicians, eight houses and most of the travel times.
fn Office.new(seed: u64) -> Office {
  var office = Office { rng: random.new(seed), clerk: scenes.log_in("clerk") }
  for name in ["ann", "bo", "cy"] { office.hire(name) }
  for at in 0..8 {
    area = generators.areas[at % 3]
    id = scenes.add_job(office.clerk, "{at} Main Street", area).trim_prefix("/jobs/")
    office.houses.push(House { id, area })
  }

  for _ in 0..6 { office.set_travel() }
  office
}

fn Office.pass(edit self, minutes: Int) {
  wait(1m * minutes)
  @now += minutes
}

test "whatever is sent, each day uses the fewest technicians and covers the most" (seed: u64) {
  set_time_limit(120s)
  with_server(() => {
    var office = Office(seed)
    for _ in 0..8 { office.book() }
    office.pass(3 * 60)
    for step in 0..32 {
      office.pass(tick)
      match office.rng.below(22) {
        0..=4 => office.book()
        5 => office.cancel()
        6..=8 => office.narrow()
        9 => office.fail_inspection()
        10 | 11 => office.set_travel()
        12..=14 => office.change_day_off()
        15 => office.send_to_wrong_house()
        16 => office.book_any_list()
        17 | 18 => office.book_proposal()
        19 | 20 => office.move_town()
        else => if office.staff.size < 3 { office.hire("new{step}") } else { office.dismiss() }
      }
    }
  })
}

// Short visits make long chains, which often split when one is taken out.
test "each move answers for the day that it leaves" (seed: u64) {
  set_time_limit(120s)
  with_server(() => {
    var office = Office(seed)
    if office.rng.below(2) == 0 { office.dismiss() }
    for day in [1, 0] {
      for at in 0..office.houses.size {
        earliest = 8 * 60 + tick * office.rng.below(40)
        office.book_house(at, day, Window { earliest, latest: earliest, duration: tick })
      }

      office.change_day_off()
    }
  })
}

test "a town is moved just if both days can be covered, before and while they're worked" (
  seed: u64,
) {
  set_time_limit(120s)
  with_server(() => {
    var office = Office(seed)
    for at in 0..office.houses.size {
      window = generators.often_brief_visit(edit office.rng, "", office.now).window
      office.book_house(at, min(office.rng.below(4), 1), window)
    }

    office.pass(3 * 60)
    for _ in 0..6 {
      office.change_day_off()
      for _ in 0..2 { office.move_town() }
      office.pass(2 * tick)
      office.narrow()
    }
  })
}

// Cancellations keep several houses waiting, so that the lists are longer.
test "each proposal is the best, and each list is booked just if it fits" (seed: u64) {
  set_time_limit(120s)
  with_server(() => {
    var office = Office(seed)
    office.pass(3 * 60)
    for _ in 0..5 {
      office.book_any_list()
      office.change_day_off()
      office.book_proposal()
      office.pass(4 * tick)
      office.fail_inspection()
      for _ in 0..5 { office.cancel() }
    }
  })
}

test "whatever is sent as the day is about to start, each held visit stays put" (seed: u64) {
  set_time_limit(120s)
  with_server(() => {
    var office = Office(seed)
    for at in 0..6 {
      earliest = 8 * 60 + tick * office.rng.below(if at < 3 { 3 } else { 12 })
      window = Window { earliest, latest: earliest + tick * office.rng.below(8), duration: tick }
      office.book_house(at, 0, window)
    }

    office.pass(3 * 60 - tick)
    for step in 0..20 {
      if step % 3 == 0 { office.pass(tick) }
      match office.rng.below(12) {
        0 | 1 => office.rebook_within_window()
        2 => {
          soon = office.now + tick * (1 + office.rng.below(4))
          office.book_house(office.rng.below(8), 0, Window {
            earliest: soon,
            latest: soon,
            duration: tick,
          })
        }
        3 => office.cancel()
        4 | 5 => office.narrow()
        6 => office.set_travel()
        7 | 8 => office.change_day_off()
        9 => office.book_proposal()
        10 => office.move_town()
        else => if office.staff.size < 3 { office.hire("new{step}") } else { office.dismiss() }
      }
    }
  })
}
