// The installer's local time, in the zone that main provides.
import settings
import time { Date }
import zone { LocalTime, Zone }
import ./planning/visits { minutes_per_day }

fn local(moment: Moment) -> LocalTime { settings.Given<Zone>.get().to_local(moment) }

pub fn date_of(moment: Moment) -> Date { local(moment).date }

// Returns the whole minutes on the clock since that date's midnight, which are negative before it.
pub fn minutes_into(date: Date, moment: Moment) -> Int {
  now = local(moment)
  time.days_between(date, now.date) * minutes_per_day + now.time.hour * 60 + now.time.minute
}
