// The dates that a caller wants, such as `mon-fri` or `1,lastfri`.

import time { Date, Day }

// Monday is 1, as it is for a Date.
type Weekday = Int where 1 <= it <= 7
const weekday_names: [Str; 7] = ["mon", "tue", "wed", "thu", "fri", "sat", "sun"]

// Which of a month's Mondays is meant, or of any other weekday.
type Ordinal = Int where 1 <= it <= 5

type Item =
  | daily
  | weekday(Weekday)
  | range(Weekday, Weekday)  // This wraps round from Sunday to Monday.
  | day(Day)
  | last_day
  | nth(Ordinal, Weekday)
  | last(Weekday)

fn parse_weekday(word: Str) -> Weekday? { 1 + (try weekday_names.find(word)) }

fn Item.parse(word: Str) -> Item? {
  if word == "daily" { return :daily }
  if word == "last" { return :last_day }
  if word.strip_prefix("last") is some(name) { return :last(try parse_weekday(name)) }
  if word.cut('-') is (from, some(to)) {
    return :range(try parse_weekday(from), try parse_weekday(to))
  }

  digit = (try word.get(0)).to_digit(10) else return :weekday(try parse_weekday(word))
  if digit == 0 { return none }
  if word.size <= 2 { return :day(try Day.of(try word.bytes.parse_digits(10))) }
  :nth(try Ordinal.of(digit), try parse_weekday(word[1..]))
}

fn Item.picks(self, date: Date) -> Bool {
  days_left = time.days_in_month(date.year, date.month) - date.day
  match self {
    :daily => true
    :weekday(weekday) => date.weekday() == weekday
    :range(from, to) => (date.weekday() - from).floor_mod(7) <= (to - from).floor_mod(7)
    :day(day) => date.day == day
    :last_day => days_left == 0
    :nth(ordinal, weekday) => date.weekday() == weekday and date.day.ceil_div(7) == ordinal
    :last(weekday) => date.weekday() == weekday and days_left < 7
  }
}

pub type Days { items: List<Item> }

// Reads a list of items with commas between them.
pub fn Days.parse(text: Str) -> Days? {
  // Each item is kept once, so that a datagram full of the same one is no slower to answer.
  var items = List<Item>()
  for word in text.split(',') { items.push_unique(try Item.parse(word)) }
  Days { items }
}

pub fn Days.has(self, date: Date) -> Bool { @items.any(item => item.picks(date)) }
