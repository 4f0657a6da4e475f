import settings
import zone
import ./booking_list
import ./sample_states { add_waiting, march, nearly_full }
import ./state { DayOff }

with settings.Given = settings.give(zone.Zone.new_utc())

test "a move may be of over 30 jobs, and has to keep the new day's quota" {
  (room, is_staffed) = each((39, false), (40, false), (40, true))
  var state = nearly_full(40, room)
  ids = List.filled_by(40, number => "job {number.zero_pad(2)}")
  for id in ids { state.technicians.put(id, id) }
  entries = ids.reversed().flat_map(id => add_waiting(edit state, id, [2]))
  _ = booking_list.book(edit state, entries, Moment.epoch())
  if not is_staffed { state.days_off.put((ids[0], march(3)), DayOff {}) }

  areas = Set.of<Text>(["town"])
  made = move(
    edit state,
    march(2),
    areas,
    march(3),
    Moment.epoch(),
    () => "new",
  ) catch Refused(refusal) {
    reason: Refusal = if room < 40 { :too_many_bookings } else { :no_technician_free }
    expect not is_staffed and refusal == Refused { reason }
    return
  }

  expect is_staffed and made.moved.map(visit => visit.job) == ids
  expect state.plan(march(3)).booked().size == 200 and state.count_jobs(:booked) == 5_000
}
