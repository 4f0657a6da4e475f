import random
import settings
import zone
import ./planning/generators
import ./sample_states { add_waiting, march, nearly_full, waiting_job, with_travel }
import ./state { DayOff }

with settings.Given = settings.give(zone.Zone.new_utc())

const long_before = Moment.epoch()

test "a proposal keeps a day's quota, and the one on all days" {
  (in_all, day) = each((30, 3), (1, 4))
  var state = nearly_full(in_all, 1)
  for name in ["ann", "bo"] { state.technicians.put(name, name) }
  ids = List.filled_by(each(2, 13), number => "job {number}")
  for id in ids { _ = add_waiting(edit state, id, [day]) }
  expect propose(state, ids, march(31), long_before).bookings.size == 1
}

// Books the job by the calls that its own routes make. Returns the offer's id.
fn follow_advice(edit state: State, id: Str) -> Text? {
  job = state.job(id)
  var recommended = List<Offer>(), needs_extra_staff = List<Offer>()
  for offer in job.offers.sorted_by(one => (one.date, one.window.earliest)) {
    new = Booking(id, job, offer.date, offer.window, long_before) catch _ { continue }
    days = booking.try_out(state, [new], long_before) catch _ { continue }
    if days[0].plan.technicians_used() > state.plan(offer.date).technicians_used() {
      needs_extra_staff.push(offer)
    } else {
      recommended.push(offer)
    }
  }

  advised = recommended + needs_extra_staff
  booking.book_one(edit state, id, try advised.first(), long_before)
  advised[0].id
}

// Returns three days with bookings, of which some are short, and 14 jobs that are waiting.
fn busy_office(seed: u64) -> (State, List<Text>) {
  var rng = random.new(seed)
  var state = with_travel(generators.random_travel(edit rng))
  for name in ["ann", "bo", "cy"] { state.technicians.put(name, name) }
  ids = List.filled_by(22, number => "job {number}")
  for id in ids {
    var job = waiting_job(generators.areas[rng.below(3)], expires_on: 4 + rng.below(3))
    job.offers = List.filled_by(1 + rng.below(3), at => Offer {
      id: "{id} offer {at}",
      date: march(2 + rng.below(3)),
      window: generators.often_brief_visit(edit rng, id, 0).window,
    })

    state.jobs.put(id, job)
  }

  for id in ids[14..] { _ = follow_advice(edit state, id) }
  state.days_off.put(("ann", march(2)), DayOff {})
  for name in ["ann", "bo"] { state.days_off.put((name, march(3)), DayOff {}) }
  _ = schedule.revise_upcoming(edit state, long_before)
  (state, ids[..14])
}

// The greatest is best, for a proposal through March 4.
fn merit(state: State, ids: [Text]) -> (Int, Int, Int, Int) {
  booked = ids.map(id => state.job(id)).filter(job => job.status is :booked)
  staff = [2, 3, 4].sum(day => state.plan(march(day)).technicians_used())
  dates = booked.filter_map(job => job.inspection_date).sum(date => Int(date.day))
  (booked.count(job => job.details.permit_expires == march(4)), booked.size, -staff, -dates)
}

test "past a full search, a proposal is no worse than following the recommendations" (seed: u64) {
  (state, ids) = busy_office(seed)
  var advised = copy state, proposed = copy state
  offers = ids.filter_map(id => follow_advice(edit advised, id))

  // The search would hide most mistakes in where it starts from.
  candidates = find_candidates(ids, ids.map(id => state.job(id)), march(4), long_before)
  expect one_at_a_time(state, Sketch {}, candidates, long_before)
      .map(candidate => candidate.offer.id)
    == offers

  found = propose(state, ids, march(4), long_before)
  expect booking_list.book(edit proposed, found.bookings, long_before) == found.days
  expect merit(proposed, ids) >= merit(advised, ids)
}

// Returns up to 30 jobs that compete for a day or two. Those that are urgent have long windows, so
// that one takes the room of several others. There may be too many of them for a full search.
fn crowded_office(seed: u64) -> (State, List<Text>) {
  var rng = random.new(seed), state = State {}
  state.travel.put(("town", "town"), generators.tick)
  for name in ["ann", "bo"][rng.below(2)..] { state.technicians.put(name, name) }
  ids = List.filled_by(13 + rng.below(18), number => "job {number}")
  (day_count, urgent_in_ten) = (1 + rng.below(2), 1 + rng.below(7))
  for id in ids {
    is_due = rng.below(10) < urgent_in_ten
    var job = waiting_job(expires_on: if is_due { 4 } else { 31 })
    job.offers = List.filled_by(if is_due { rng.below(3) } else { 3 }, at => {
      var window = generators.often_brief_visit(edit rng, id, 0).window
      if is_due { window.latest += 60 * rng.below(6) }
      Offer { id: "{id} offer {at}", date: march(4 - rng.below(day_count)), window }
    })

    state.jobs.put(id, job)
  }

  (state, ids)
}

test "jobs that can wait never cost a proposal an urgent one" (seed: u64) {
  set_time_limit(120s)
  (state, ids) = crowded_office(seed)
  urgent = ids.filter(id => state.job(id).details.permit_expires == march(4))
  found = propose(state, ids, march(4), long_before)
  expect found.bookings.count(entry => urgent.has(entry.job))
    >= propose(state, urgent, march(4), long_before).bookings.size

  // Its other promises stand.
  var advised = copy state, proposed = copy state
  for id in ids { _ = follow_advice(edit advised, id) }
  expect booking_list.book(edit proposed, found.bookings, long_before) == found.days
  expect merit(proposed, ids) >= merit(advised, ids)
}
