// The local times that a caller wants: some times of day, on each of some dates.

import time
import ./calendar { LocalTime, seconds_per_day }
import ./days { Days }

const max_times = 24

// Seconds after midnight.
pub type DaySeconds = Int where 0 <= it < seconds_per_day

pub data Timetable { days: Days, times: List<DaySeconds> }

pub spec fn Timetable.wants(self, local: LocalTime) -> Bool {
  @days.has(time.date_of_epoch_day(local.seconds.floor_div(86_400)))
    and @times.has(local.seconds.floor_mod(86_400))
}

spec fn is_written(clock: DaySeconds, word: [u8]) -> Bool {
  word == calendar.clock_text(clock) or word + ":00" == calendar.clock_text(clock)
}

// Reads HH:MM or HH:MM:SS.
fn parse_time(word: Str) -> DaySeconds? {
  claim if result is some(clock) { is_written(clock, word) }
  claim every clock: DaySeconds {
    if is_written(clock, word) { result == some(clock) }
  }

  if word.size != 5 and word.size != 8 { return none }
  clock = try time.TimeOfDay.parse(word)
  clock.hour * 3600 + clock.minute * 60 + clock.second
}

// Reads a list of times with commas between them.
pub fn parse_times(text: Str) -> List<DaySeconds>? {
  spec parts = text.split(',').list()
  claim (result is not none)
    == (parts.size <= 24 and every part in parts { parse_time(part) is not none })
  claim if result is some(times) {
    times.size == parts.size and every i, part in parts { parse_time(part) == some(times[i]) }
  }

  words = text.split(',').list()
  if words.size > max_times { return none }
  var times = List<DaySeconds>()
  for word in words { times.push(try parse_time(word)) }
  times
}

// The first wanted time from one reading of a wall clock until just before another. Either reading
// may be outside the years 0000 to 9999, where nothing is wanted.
pub fn Timetable.first_in(self, from: Int, until: Int) -> LocalTime? {
  claim if result is some(first) { from <= first.seconds < until and @wants(first) }
  claim every local: LocalTime {
    if from <= local.seconds < until and @wants(local) {
      result is some(first) and first.seconds <= local.seconds
    }
  }

  first_day = max(from, calendar.first_second).floor_div(seconds_per_day)
  end_day = min(until, calendar.last_second + 1).ceil_div(seconds_per_day)
  for day in first_day..end_day {
    invariant every local: LocalTime {
      if from <= local.seconds < min(until, day * 86_400) { not @wants(local) }
    }

    if not @days.has(time.Date.from_day_number(day)) { continue }
    midnight = day * seconds_per_day
    if @times.filter(clock => from <= midnight + clock < until).min() is some(clock) {
      return LocalTime { seconds: midnight + clock }
    }
  }

  none
}
