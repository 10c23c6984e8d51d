fn shown(instant: Instant, offset: Offset = 0) -> Text? { LocalTime.at(instant, offset)?.format() }

test "a local time is written in full, before 1970 too" {
  expect shown(0) == "1970-01-01T00:00:00"
  expect shown(-1) == "1969-12-31T23:59:59"
  expect shown(951_782_400, 20_700) == "2000-02-29T05:45:00"
}

test "local times run from year 0000 to 9999" {
  expect shown(first_second) == "0000-01-01T00:00:00"
  expect shown(last_second + 5, -5) == "9999-12-31T23:59:59"
  expect shown(first_second, -1) is none
  expect shown(last_second, 1) is none
}

test "a local time reads back as it was written" (local: LocalTime) {
  expect LocalTime.parse(local.format()) == local
}

test "every second of a day reads back, before 1970 too" {
  for seconds in -seconds_per_day..0 {
    expect LocalTime.parse(LocalTime { seconds }.format()) == LocalTime { seconds }
  }
}

test "only a real date and time, in the one form, is read" {
  expect LocalTime.parse(
    each(
      "",
      "2027-03-28",
      "2027-03-28T02:30",
      "2027-03-28T02:30:00Z",
      "2027-03-28T02:30:00.5",
      "2027-03-28T24:00:00",
      "2016-12-31T23:59:60",
      "2100-02-29T00:00:00",
    )
  ) is none
}

test "a time with any one character changed is refused, or read as what it then says" {
  good = "2027-03-28T02:30:00"
  for position in 0..good.size {
    for byte in u8(0)..128 {
      text = "{good[..position]}{Char(byte)}{good[position + 1..]}"
      if LocalTime.parse(text) is some(local) { expect local.format() == text }
    }
  }
}
