import settings
import zone
import ./sample_states { add_waiting, march, nearly_full }

with settings.Given = settings.give(zone.Zone.new_utc())

test "a list has to keep the quotas as a whole, which comes ahead of any day's lack of staff" {
  (in_all, on_the_third, fits) = each((2, 2, false), (3, 1, false), (3, 2, true))
  var state = nearly_full(in_all, on_the_third), entries = List<Entry>()
  for (id, day) in [("a", 2), ("b", 3), ("c", 3)] { entries += add_waiting(edit state, id, [day]) }
  if fits {
    for name in ["ann", "bo"] { state.technicians.put(name, name) }
    expect book(edit state, entries, Moment.epoch()).size == 2
    expect state.count_jobs(:booked) == 5_000 and state.plan(march(3)).booked().size == 200
  } else {
    expect book(edit state, entries, Moment.epoch()) fails Refused {
      reason: :too_many_bookings,
      job: none,
    }
  }
}
