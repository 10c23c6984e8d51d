test "a name can be cut short, unless that makes it ambiguous" {
  expect ["Ja", "MAY", "o", "december"].map(word => read_month(word)) == [1, 5, 10, 12]
  expect read_month(each("", "Ju", "Ma", "Januaryy")) fails Problem { .. }
}

test "each form of day is read" {
  expect parse_day_rule("29", 2) == :fixed(29)
  expect parse_day_rule(each("lastSu", "LASTSUN"), 3) == :last(:sunday)
  expect parse_day_rule("F>=23", 3) == :on_or_after(:friday, 23)
  expect parse_day_rule("Saturday<=30", 3) == :on_or_before(:saturday, 30)
  expect parse_day_rule(each("0", "31", "last", "lastS", "Sun>=31", "Sun>8", ">=8", "-1"), 4)
    is none
}

test "a time has a sign, up to three parts and a clock" {
  expect parse_time("2") == (7200, :wall)
  expect parse_time("-") == (0, :wall)
  expect parse_time("-0:25:21w") == (-1521, :wall)
  expect parse_time("2:45s") == (9900, :standard)
  expect parse_time(each("25u", "25:00g", "25Z")) == (90_000, :universal)
  expect parse_time("999:59:59") == (3_599_999, :wall)
  expect parse_time("-999:59:59") == (-3_599_999, :wall)
  expect parse_time(each("", "s", "2x", "2:60", "2:", "1:2:3:4", "--2", "1000", "2:00.5", "é"))
    is none
}

test "a saving is daylight time if it isn't zero, unless it says otherwise" {
  expect read_saving("0") == Saving {}
  expect read_saving("-1") == Saving { seconds: -3600, is_daylight: true }
  expect read_saving("0:30s") == Saving { seconds: 1800, is_daylight: false }
  expect read_saving("0d") == Saving { seconds: 0, is_daylight: true }
  expect read_saving(each("1u", "24")) fails Problem { .. }
}

test "offsets and years are checked as they're read" {
  expect read_offset("-23:59:59") == -86_399
  expect read_offset("24") fails Problem { message: "'24' isn't an offset of under 24 hours" }
  expect read_offset("-24") fails Problem { .. }
  expect read_year("9999") == 9999
  expect read_year(each("10000", "-1", "min")) fails Problem { .. }
}

test "a plus sign can only stand once, before the digits of an amount that's in range" {
  word = each("+", "++1", "+-1", "-+1", "5:+30", "+s", "+1000")
  expect read_offset(each(word, "+24")) fails Problem { .. }
  expect read_saving(each(word, "+24")) fails Problem { .. }
  expect parse_time(word) is none
}

test "a year or a day has no plus sign" {
  expect read_year("+1970") fails Problem { .. }
  expect parse_day_rule(each("+1", "Sun>=+1"), 1) is none
}

test "no field can cause a panic" (month: Text, day: Text, at: Text) {
  _ = read_timing(each(month[..], "Feb"), each(day[..], "1"), at) catch Problem(_) { return }
}
