// Times of day as the API writes them.
import time
import ./planning/visits { Minutes }

// Written as 08:30. Seconds are refused, since rounding them could make a window too short.
pub data ClockTime { minutes: Minutes }

pub ClockTime is Shown {
  fn text(self) -> Text {
    "{(@minutes / 60).zero_pad(2)}:{(@minutes % 60).zero_pad(2)}"
  }
}

pub ClockTime is FromText {
  misfit = "must be a time such as 08:30"

  fn read(text: Str) -> ClockTime? {
    if text == "24:00" { return ClockTime(24 * 60) }
    if text.size != 5 { return none }
    parsed = try time.TimeOfDay.parse(text)
    ClockTime(parsed.hour * 60 + parsed.minute)
  }
}

pub fn ClockTime.new(minutes: Minutes) -> ClockTime { ClockTime { minutes } }

expect ClockTime.read("08:30") == ClockTime(510)
expect ClockTime.read(each("", "8:30", "08:60", "24:01", "08:30:15")) is none

test "each time reads back" {
  original = ClockTime(each(0..=1440))
  expect ClockTime.read("{original}") == original
}
