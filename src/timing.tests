fn on(month: Month, day: DayRule) -> Timing { Timing { month, day, at: 0, basis: :universal } }

fn date_of(year: Year, month: Month, day: DayRule) -> Text {
  "{time.Date.from_day_number(on(month, day).day_in(year))}"
}

test "each kind of day rule finds its date" {
  expect date_of(2027, 3, :last(:sunday)) == "2027-03-28"
  expect date_of(2027, 10, :last(:sunday)) == "2027-10-31"
  expect date_of(2032, 2, :last(:sunday)) == "2032-02-29"
  expect date_of(1918, 3, :last(:sunday)) == "1918-03-31"
  expect date_of(2027, 3, :on_or_after(:sunday, 8)) == "2027-03-14"
  expect date_of(2027, 3, :on_or_before(:saturday, 30)) == "2027-03-27"
  expect date_of(2027, 3, :fixed(21)) == "2027-03-21"
}

test "a weekday can fall in the next month or the year before" {
  expect date_of(2026, 10, :on_or_after(:sunday, 31)) == "2026-11-01"
  expect date_of(2027, 1, :on_or_before(:monday, 1)) == "2026-12-28"
}

test "February 29 can't be counted from in a common year, but can be a limit" {
  expect on(2, :fixed(29)).exists_in(2000)
  expect not on(2, each(:fixed(29), :on_or_after(:sunday, 29))).exists_in(2100)
  expect date_of(2026, 2, :on_or_before(:sunday, 29)) == "2026-02-22"
}

test "every month begins on the day after the one before it ends" {
  var expected = time.Date { year: 0, month: 1, day: 1 }.day_number() - 1
  for year in 0..=final_year {
    for month in 1..=12 {
      expect day_before_month(year, month) == expected
      expected += time.days_in_month(year, month)
    }
  }
}

test "a time is read from the wall clock, standard time or universal time" {
  timing = Timing { month: 1, day: :fixed(1), at: 7200, basis: :wall }
  expect timing.instant_in(1970, 3600, 1800) == 1800
  expect Timing { ..timing, basis: :standard }.instant_in(1970, 3600, 1800) == 3600
  expect Timing { ..timing, basis: :universal }.instant_in(1970, 3600, 1800) == 7200
}
