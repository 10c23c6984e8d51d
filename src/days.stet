// The dates that a caller wants, such as `mon-fri` or `1,lastfri`.

import time { Date, Day }

// Monday is 1, as it is for a Date.
type WeekdayNumber = Int where 1 <= it <= 7
const weekday_names: [Str; 7] = ["mon", "tue", "wed", "thu", "fri", "sat", "sun"]

// Which of a month's Mondays is meant, or of any other weekday.
type Ordinal = Int where 1 <= it <= 5

type Item =
  | daily
  | weekday(WeekdayNumber)
  | range(WeekdayNumber, WeekdayNumber)  // This wraps round from Sunday to Monday.
  | day(Day)
  | last_day
  | nth(Ordinal, WeekdayNumber)
  | last(WeekdayNumber)

spec fn name_of(weekday: WeekdayNumber) -> [u8] {
  match weekday {
    1 => "mon"
    2 => "tue"
    3 => "wed"
    4 => "thu"
    5 => "fri"
    6 => "sat"
    else => "sun"
  }
}

// Each item has just one spelling.
spec fn spelling(item: Item) -> [u8] {
  match item {
    :daily => "daily"
    :weekday(weekday) => name_of(weekday)
    :range(from, to) => name_of(from) + "-" + name_of(to)
    :day(day) => signed_decimal(day)
    :last_day => "last"
    :nth(ordinal, weekday) => signed_decimal(ordinal) + name_of(weekday)
    :last(weekday) => "last" + name_of(weekday)
  }
}

spec fn is_picked(date: Date, item: Item) -> Bool {
  today = time.weekday_of(date)
  length = time.month_length(date.year, date.month)
  match item {
    :daily => true
    :weekday(weekday) => today == weekday
    :range(from, to) => if from <= to { from <= today <= to } else { today >= from or today <= to }
    :day(day) => date.day == day
    :last_day => date.day == length
    :nth(ordinal, weekday) => today == weekday and 1 <= date.day - 7 * (ordinal - 1) <= 7
    :last(weekday) => today == weekday and date.day + 7 > length
  }
}

fn parse_weekday(word: Str) -> WeekdayNumber? {
  claim every weekday: WeekdayNumber {
    (result == some(weekday)) == (word.bytes == name_of(weekday))
  }

  1 + (try weekday_names.find(word))
}

fn Item.parse(word: Str) -> Item? {
  claim if result is some(item) { word.bytes == spelling(item) }
  claim every item: Item {
    if word.bytes == spelling(item) { result == some(item) }
  }

  if word == "daily" { return :daily }
  if word == "last" { return :last_day }
  if word.strip_prefix("last") is some(name) { return :last(try parse_weekday(name)) }
  if word.cut('-') is (from, some(to)) {
    return :range(try parse_weekday(from), try parse_weekday(to))
  }

  digit = (try word.get(0)).to_digit(10) else return :weekday(try parse_weekday(word))
  if digit == 0 { return none }
  if word.size <= 2 { return :day(try Day.of(try word.bytes.parse_digits(10))) }
  :nth(try Ordinal.of(digit), try parse_weekday(word[1..]))
}

fn Item.picks(self, date: Date) -> Bool {
  claim result == is_picked(date, self)

  days_left = time.days_in_month(date.year, date.month) - date.day
  match self {
    :daily => true
    :weekday(weekday) => date.weekday() == weekday
    :range(from, to) => (date.weekday() - from).floor_mod(7) <= (to - from).floor_mod(7)
    :day(day) => date.day == day
    :last_day => days_left == 0
    :nth(ordinal, weekday) => date.weekday() == weekday and date.day.ceil_div(7) == ordinal
    :last(weekday) => date.weekday() == weekday and days_left < 7
  }
}

pub type Days { items: List<Item> }

// Reads a list of items with commas between them.
pub fn Days.parse(text: Str) -> Days? {
  spec words = text.split(',').list()
  claim (result is not none) == every word in words { Item.parse(word) is not none }
  claim if result is some(days) {
    every item: Item {
      days.items.has(item) == any word in words { Item.parse(word) == some(item) }
    }
  }

  // Each item is kept once, so that a datagram full of the same one is no slower to answer.
  var items = List<Item>()
  for word in text.split(',') { items.push_unique(try Item.parse(word)) }
  Days { items }
}

pub fn Days.has(self, date: Date) -> Bool {
  claim result == any item in @items { is_picked(date, item) }

  @items.any(item => item.picks(date))
}
