// When in a year a rule takes effect, such as the last Sunday of March at 01:00 universal time.

import time { Day, Month }
import ./calendar { Offset, UnixSecond, seconds_per_day }

// A rule for early in 10000 can take effect while it's still 9999 somewhere.
pub const final_year = 10_000
pub type Year = Int where 0 <= it <= final_year

pub type Weekday = monday | tuesday | wednesday | thursday | friday | saturday | sunday

pub type DayRule =
  | fixed(Day)
  | last(Weekday)
  | on_or_after(Weekday, Day)   // This can run into the next month,
  | on_or_before(Weekday, Day)  // and this into the one before.

// Which clock a time is read from. Standard time is the wall clock without daylight saving.
pub type Basis = wall | standard | universal

// Seconds from the start of the day, which may reach into other days, as Japan's 25:00 once did.
pub type ClockTime = Int where -3_600_000 < it < 3_600_000

pub data Timing { month: Month, day: DayRule, at: ClockTime, basis: Basis }

// Days are numbered from 1970-01-01.
fn day_before_month(year: Year, month: Month) -> Int {
  // A Date stops at 9999, but the calendar repeats every 400 years.
  first = time.Date { year: year % 400, month, day: 1 }
  first.day_number() - 1 + year / 400 * calendar.days_in_400_years
}

// Day 0 was a Thursday. This names each weekday, so that it doesn't depend on Weekday's order.
spec fn falls_on(day: Int, weekday: Weekday) -> Bool {
  day.floor_mod(7) == match weekday {
    :thursday => 0
    :friday => 1
    :saturday => 2
    :sunday => 3
    :monday => 4
    :tuesday => 5
    :wednesday => 6
  }
}

fn weekday_from(earliest: Int, weekday: Weekday) -> Int {
  earliest + (Int(weekday) - 3 - earliest).floor_mod(7)
}

// Returns false if the timing counts from a day that the month doesn't have in this year.
pub fn Timing.exists_in(self, year: Year) -> Bool {
  match @day {
    :fixed(day) | :on_or_after(_, day) => day <= time.days_in_month(year, @month)
    :last(_) | :on_or_before(_, _) => true
  }
}

inline fn Timing.day_in(self, year: Year) -> Int {
  spec day_of_month = result - day_before_month(year, @month)
  spec length = time.days_in_month(year, @month)
  claim match @day {
    :fixed(day) => day_of_month == day
    :last(weekday) => falls_on(result, weekday) and day_of_month <= length < day_of_month + 7
    :on_or_after(weekday, day) =>
      falls_on(result, weekday) and day_of_month - 7 < day <= day_of_month
    :on_or_before(weekday, day) =>
      falls_on(result, weekday) and day_of_month <= min(day, length) < day_of_month + 7
  }

  before = day_before_month(year, @month)
  last_day = time.days_in_month(year, @month)
  match @day {
    :fixed(day) => before + day
    :last(weekday) => weekday_from(before + last_day - 6, weekday)
    :on_or_after(weekday, day) => weekday_from(before + day, weekday)
    :on_or_before(weekday, day) => weekday_from(before + min(day, last_day) - 6, weekday)
  }
}

// The Unix second, in a place with this standard offset and this much daylight saving until then.
// Loading the world's rules calls it millions of times, so it's inline, and so is `day_in`.
pub inline fn Timing.instant_in(self, year: Year, standard: Offset, saving: Offset) -> UnixSecond {
  // The timing's own clock then reads its day and its time.
  spec reading = @day_in(year) * 86_400 + @at
  claim match @basis {
    :wall => result + standard + saving == reading
    :standard => result + standard == reading
    :universal => result == reading
  }

  offset = match @basis {
    :wall => standard + saving
    :standard => standard
    :universal => 0
  }

  @day_in(year) * seconds_per_day + @at - offset
}
