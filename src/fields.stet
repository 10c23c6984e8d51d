// Reads the fields of a rules file, which are spelled as in the tz database.

import time { Day, Month }
import ./calendar { Offset }
import ./timing { Basis, ClockTime, DayRule, Timing, Weekday, Year }

// What's wrong with a line, in words for whoever wrote it.
pub data Problem { message: Text }

fn not_a(expected: Str, word: Str) -> Problem { Problem { message: "'{word}' isn't {expected}" } }

// Finds the one name that a word begins, in any case. So "Ap" is April, and "Ju" is nothing.
pub fn find_name(word: Str, names: [Str]) -> Int? {
  start = word.lower_ascii()
  if names.count(name => name.lower_ascii().starts_with(start)) != 1 { return none }
  names.find_where(name => name.lower_ascii().starts_with(start))
}

pub fn read_year(word: Str) -> Year {
  if word.bytes.parse_digits(10) is some(year) and year <= 9999 { return year }
  fail not_a("a year from 0 to 9999", word)
}

fn read_month(word: Str) -> Month {
  1 + (find_name(word, time.month_names) else fail not_a("a month", word))
}

fn parse_weekday(word: Str) -> Weekday? {
  Weekday.all[try find_name(word, Weekday.all.map(weekday => weekday.name))]
}

// The day has to be one that the month has in a leap year.
fn parse_day(word: Str, month: Month) -> Day? {
  day = try word.bytes.parse_digits(10)
  if 1 <= day <= time.days_in_month(2000, month) { day } else { none }
}

fn parse_day_rule(word: Str, month: Month) -> DayRule? {
  if word.lower_ascii().strip_prefix("last") is some(weekday) {
    :last(try parse_weekday(weekday))
  } else if word.cut_text(">=") is (weekday, some(day)) {
    :on_or_after(try parse_weekday(weekday), try parse_day(day, month))
  } else if word.cut_text("<=") is (weekday, some(day)) {
    :on_or_before(try parse_weekday(weekday), try parse_day(day, month))
  } else {
    :fixed(try parse_day(word, month))
  }
}

// Reads an amount such as 2, -0:30 or +5:41:16. A dash by itself is 0.
fn parse_seconds(word: Str) -> ClockTime? {
  if word == "-" { return 0 }
  parts = (word.strip_prefix("+") else word.trim_prefix("-")).split(':').list()
  if parts.size > 3 { return none }
  var seconds = 0
  for place, part in parts {
    number = try part.bytes.parse_digits(10)
    if number > (if place == 0 { 999 } else { 59 }) { return none }
    seconds += number * [3600, 60, 1][place]
  }

  ClockTime.of(if word.starts_with("-") { -seconds } else { seconds })
}

// Splits "2:00s" into "2:00" and "s". The suffix is empty if the word doesn't end with a letter.
fn cut_suffix(word: Str) -> (Str, Text) {
  end = if word.bytes.last() is some(last) and last.is_letter() { word.size - 1 } else { word.size }
  (word[..end], word[end..].lower_ascii())
}

fn parse_time(word: Str) -> (ClockTime, Basis)? {
  (amount, suffix) = cut_suffix(word)
  basis: Basis = match suffix {
    "" | "w" => :wall
    "s" => :standard
    "u" | "g" | "z" => :universal
    else => return none
  }

  (try parse_seconds(amount), basis)
}

// Reads the fields IN, ON and AT, as in `Mar lastSun 1:00u`.
pub fn read_timing(month_word: Str, day_word: Str, time_word: Str) -> Timing {
  month = read_month(month_word)
  day = parse_day_rule(day_word, month) else fail not_a("a day of that month", day_word)
  (at, basis) = parse_time(time_word) else fail not_a("a time", time_word)
  Timing { month, day, at, basis }
}

fn parse_offset(word: Str) -> Offset? { Offset.of(try parse_seconds(word)) }

pub fn read_offset(word: Str) -> Offset {
  parse_offset(word) else fail not_a("an offset of under 24 hours", word)
}

// What's added to standard time. It's negative in an Irish winter.
pub data Saving { seconds: Offset = 0, is_daylight: Bool = false }

pub fn read_saving(word: Str) -> Saving {
  (amount, suffix) = cut_suffix(word)
  if parse_offset(amount) is some(seconds) and suffix is "" | "s" | "d" {
    return Saving { seconds, is_daylight: if suffix == "" { seconds != 0 } else { suffix == "d" } }
  }

  fail not_a("a saving of under 24 hours", word)
}
