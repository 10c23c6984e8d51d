// The local times that a caller wants: some times of day, on each of some dates.

import time
import ./calendar { LocalTime, seconds_per_day }
import ./days { Days }

const max_times = 24

// Seconds after midnight.
pub type DaySeconds = Int where 0 <= it < seconds_per_day

pub data Timetable { days: Days, times: List<DaySeconds> }

// Reads HH:MM or HH:MM:SS.
fn parse_time(word: Str) -> DaySeconds? {
  if word.size != 5 and word.size != 8 { return none }
  clock = try time.TimeOfDay.parse(word)
  clock.hour * 3600 + clock.minute * 60 + clock.second
}

// Reads a list of times with commas between them.
pub fn parse_times(text: Str) -> List<DaySeconds>? {
  words = text.split(',').list()
  if words.size > max_times { return none }
  var times = List<DaySeconds>()
  for word in words { times.push(try parse_time(word)) }
  times
}

// The first wanted time from one reading of a wall clock until just before another. Either reading
// may be outside the years 0000 to 9999, where nothing is wanted.
pub fn Timetable.first_in(self, from: Int, until: Int) -> LocalTime? {
  first_day = max(from, calendar.first_second).floor_div(seconds_per_day)
  end_day = min(until, calendar.last_second + 1).ceil_div(seconds_per_day)
  for day in first_day..end_day {
    if not @days.has(time.Date.from_day_number(day)) { continue }
    midnight = day * seconds_per_day
    if @times.filter(clock => from <= midnight + clock < until).min() is some(clock) {
      return LocalTime { seconds: midnight + clock }
    }
  }

  none
}
