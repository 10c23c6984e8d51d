// Instants, offsets and the times that a wall clock shows. There are no leap seconds.

import time

pub const seconds_per_day = 86_400

// Seconds ahead of universal time.
pub type Offset = Int where -seconds_per_day < it < seconds_per_day

const first_second = -62_167_219_200  // 0000-01-01T00:00:00
const last_second = 253_402_300_799   // 9999-12-31T23:59:59

type WallSeconds = Int where first_second <= it <= last_second

// What a wall clock shows, counted from 1970-01-01T00:00:00 on that clock.
pub data LocalTime { seconds: WallSeconds }

// Unix seconds. The range is a day wider than LocalTime's at each end, so that it holds the instant
// of every local time at every offset.
pub type Instant = Int where first_second - seconds_per_day <= it <= last_instant
pub const last_instant = last_second + seconds_per_day

// Returns none if the local year isn't from 0000 to 9999.
pub fn LocalTime.at(instant: Instant, offset: Offset) -> LocalTime? {
  LocalTime { seconds: try WallSeconds.of(instant + offset) }
}

// Writes the time as 2027-03-28T02:30:00.
pub fn LocalTime.format(self) -> Text {
  date = time.Date.from_day_number(@seconds.floor_div(seconds_per_day))
  second = @seconds.floor_mod(seconds_per_day)
  (hour, minute) = (second / 3600, second / 60 % 60)
  "{date}T{hour.zero_pad(2)}:{minute.zero_pad(2)}:{(second % 60).zero_pad(2)}"
}

// Reads exactly what `format` writes.
pub fn LocalTime.parse(text: Str) -> LocalTime? {
  (date_text, rest) = text.cut('T')
  date = try time.Date.parse(date_text)
  clock_text = try rest
  if clock_text.size != "00:00:00".size { return none }
  clock = try time.TimeOfDay.parse(clock_text)
  second = clock.hour * 3600 + clock.minute * 60 + clock.second
  LocalTime { seconds: date.day_number() * seconds_per_day + second }
}
