test "times are read with or without seconds, in any order" {
  expect parse_times("23:59:59,00:00,06:30,06:30:00") == [86_399, 0, 23_400, 23_400]
}

test "a list has up to 24 times, even if they're the same" {
  expect parse_times("06:30" + ",06:30".repeat(23))?.size == 24
  expect parse_times("06:30" + ",06:30".repeat(24)) is none
}

test "any other time is refused, alone or in a list" {
  bad = "6:30 6:30:00 06:3 0630 06 24:00 06:60 23:59:60 06:30: 06:30:00.0 06.30 +6:30 06:30Z é:30 ,"
  for word in bad.words().list() + [""] {
    expect [word + "", "12:00,{word}", "{word},12:00"].all(text => parse_times(text) is none)
  }
}

fn first(days: Str, times: Str, from: Int, until: Int) -> Text? {
  timetable = Timetable { days: try Days.parse(days), times: try parse_times(times) }
  timetable.first_in(from, until)?.format()
}

test "a search includes its first second, and leaves out its end" {
  expect first("daily", "00:02,00:01", 60, 61) == "1970-01-01T00:01:00"
  expect first("daily", "00:02,00:01", 0, 1000) == "1970-01-01T00:01:00"
  expect first("daily", "00:02,00:01", 61, 1000) == "1970-01-01T00:02:00"
  expect first("daily", "00:02,00:01", 61, 120) is none
  expect first("daily", "00:00,23:59:59", -1, 1) == "1969-12-31T23:59:59"
}

test "a search passes over the dates that aren't wanted" {
  expect first("5mon", "12:00", 0, 1 << 40) == "1970-03-30T12:00:00"
}

test "nothing is wanted outside the years 0000 to 9999" {
  expect first("daily", "00:00", -(1 << 40), 0) == "0000-01-01T00:00:00"
  expect first("daily", "23:59:59", calendar.last_second, 1 << 40) == "9999-12-31T23:59:59"
  expect first("daily", "00:00", calendar.last_second, 1 << 40) is none
}
