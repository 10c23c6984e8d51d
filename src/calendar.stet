// Instants, offsets and the times that a wall clock shows. There are no leap seconds.

import time

pub const seconds_per_day = 86_400
pub const days_in_400_years = 146_097

// Seconds ahead of universal time.
pub type Offset = Int where -seconds_per_day < it < seconds_per_day

pub const first_second = -62_167_219_200  // 0000-01-01T00:00:00
pub const last_second = 253_402_300_799   // 9999-12-31T23:59:59

type WallSeconds = Int where first_second <= it <= last_second

// What a wall clock shows, counted from 1970-01-01T00:00:00 on that clock.
pub data LocalTime { seconds: WallSeconds }

// Unix seconds. The range is a day wider than LocalTime's at each end, so that it holds the instant
// of every local time at every offset.
pub type Instant = Int where first_second - seconds_per_day <= it <= last_instant
pub const last_instant = last_second + seconds_per_day

// A rule or an UNTIL can name a Unix second that's some way outside Instant's range. This range is
// far wider than that, and still too narrow for a sum to overflow.
pub type UnixSecond = Int where -(1 << 40) < it < 1 << 40

// The Unix second at which a year begins in universal time. Year 0 is a leap year.
pub spec fn start_of_year(year: Int) -> Int {
  leap_days = year.ceil_div(4) - year.ceil_div(100) + year.ceil_div(400)
  -62_167_219_200 + (365 * year + leap_days) * 86_400
}

pub spec fn is_in_year(second: Int, year: Int) -> Bool {
  start_of_year(year) <= second < start_of_year(year + 1)
}

// The year in universal time, which may be outside 0000 to 9999.
pub fn year_of(second: UnixSecond) -> Int {
  claim is_in_year(second, result)

  // A Date can't be outside those years, but the calendar repeats every 400.
  day = second.floor_div(seconds_per_day)
  cycles = day.floor_div(days_in_400_years)
  date = time.Date.from_day_number(day.floor_mod(days_in_400_years))
  proof a_date_is_in_its_year(date)
  proof years_repeat(date.year, cycles)
  proof years_repeat(date.year + 1, cycles)
  date.year + 400 * cycles
}

proof fn a_date_is_in_its_year(date: time.Date) {
  claim start_of_year(date.year) <= time.epoch_day(date) * 86_400
  claim (time.epoch_day(date) + 1) * 86_400 <= start_of_year(date.year + 1)
}

proof fn years_repeat(year: Int, cycles: Int) {
  claim start_of_year(year + 400 * cycles) == start_of_year(year) + cycles * 146_097 * 86_400
}

// Returns none if the local year isn't from 0000 to 9999.
pub fn LocalTime.at(instant: Instant, offset: Offset) -> LocalTime? {
  LocalTime { seconds: try WallSeconds.of(instant + offset) }
}

fn LocalTime.date(self) -> time.Date {
  time.Date.from_day_number(@seconds.floor_div(seconds_per_day))
}

fn LocalTime.clock(self) -> time.TimeOfDay {
  second = @seconds.floor_mod(seconds_per_day)
  time.TimeOfDay { hour: second / 3600, minute: second / 60 % 60, second: second % 60, ms: 0 }
}

// The date and the time of day that a clock shows.
spec fn written(local: LocalTime) -> [u8] {
  time.date_text(time.date_of_epoch_day(local.seconds.floor_div(86_400)))
    + "T"
    + clock_text(local.seconds.floor_mod(86_400))
}

pub spec fn clock_text(second: Int) -> [u8] {
  zero_padded(second / 3600, 2)
    + ":"
    + zero_padded(second % 3600 / 60, 2)
    + ":"
    + zero_padded(second % 60, 2)
}

// Writes the time as 2027-03-28T02:30:00.
pub fn LocalTime.format(self) -> Text {
  claim result.size == 19
  claim result == written(self)

  "{@date()}T{@clock()}"
}

// Reads exactly what `format` writes.
pub fn LocalTime.parse(text: Str) -> LocalTime? {
  claim if result is some(local) { text.bytes == written(local) }

  if text.size != 19 or text[10] != 'T' { return none }
  date = try time.Date.parse(text.bytes[..10])
  clock = try time.TimeOfDay.parse(text.bytes[11..])
  second = clock.hour * 3600 + clock.minute * 60 + clock.second
  proof a_clock_has_one_spelling(text.bytes[11..], clock)
  LocalTime { seconds: date.day_number() * seconds_per_day + second }
}

proof fn a_clock_has_one_spelling(text: [u8], clock: time.TimeOfDay) {
  require text.size == 8 and time.TimeOfDay.parse(text) == some(clock)
  claim text == clock_text(clock.hour * 3600 + clock.minute * 60 + clock.second)

  prove text == [text[0], text[1]] + ":" + [text[3], text[4]] + ":" + [text[6], text[7]]
}

pub proof fn a_written_time_reads_back(local: LocalTime) {
  claim LocalTime.parse(local.format()) == some(local)

  text = local.format()
  time.date_round_trip_from_day(local.seconds.floor_div(seconds_per_day))
  time.date_text_round_trip(local.date(), text.bytes[..10])
  prove text.size == 19 and text[10] == 'T'
  prove time.Date.parse(text.bytes[..10]) == some(local.date())
  prove time.TimeOfDay.parse(text.bytes[11..]) == some(local.clock())
}

// So a claim about every Instant covers the years 0000 to 9999, and a day on each side.
pub proof fn instants_cover_every_year(seconds: Int) {
  claim (Instant.of(seconds) is not none) == (-62_167_305_600 <= seconds <= 253_402_387_199)
}
