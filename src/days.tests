// The days of a month that are wanted.
fn picked(text: Str, year: time.Year, month: time.Month) -> List<Int> {
  days = Days.parse(text) else panic("these days are well written")
  first = Date { year, month, day: 1 }
  first.through(first.with_day(31)).filter(date => days.has(date)).map(date => date.day)
}

// February 2027 runs from a Monday to a Sunday.
test "weekdays are picked singly or in a range, which can wrap round" {
  expect picked("daily", 2027, 2).size == 28
  for i, name in ["mon", "tue", "wed", "thu", "fri", "sat", "sun"] {
    expect picked(name, 2027, 2) == [i + 1, i + 8, i + 15, i + 22]
  }

  expect picked("mon-fri", 2027, 2)[..6] == [1, 2, 3, 4, 5, 8]
  expect picked("fri-mon", 2027, 2)[..6] == [1, 5, 6, 7, 8, 12]
  expect picked("mon-mon", 2027, 2) == [1, 8, 15, 22]
  expect picked("tue-mon", 2027, 2).size == 28
}

test "a day that a month lacks picks nothing in it" {
  expect picked("1,29,30,31", 2027, 1) == [1, 29, 30, 31]
  expect picked("1,29,30,31", 2028, 2) == [1, 29]
  expect picked("29,5mon", 2027, 2) == []
  expect picked("5mon,5tue", 2028, 2) == [29]
}

test "the last day and the last weekday depend on the month's length" {
  expect [2027, 2028, 2100, 0].map(year => picked("last", year, 2)) == [[28], [29], [28], [29]]
  expect picked("last", 9999, 12) == [31]
  expect picked("lastmon,lastsun", 2027, 2) == [22, 28]
  expect picked("lastmon,lasttue", 2028, 2) == [28, 29]
}

test "a month's weekdays are counted from its first day" {
  expect picked("1sun,2mon,3sun,4mon", 2027, 2) == [7, 8, 21, 22]
  expect picked("1sat", 0, 1) == [1]
}

test "a date that several items pick is picked once" {
  expect picked("31,last,lastfri,5fri,31", 2028, 3) == [31]
}

test "anything else is refused, alone or in a list" {
  bad = """
    Mon DAILY lastFri monday mo 0 00 01 32 100 +1 -1 1-5 0mon 6mon 01mon 11mon 1last 1daily last1
    lastlast lastmon-fri 1mon-fri mon- -mon - mon-tue-wed mon-daily mon;tue , é 1é ١
    """
  for word in bad.words().list() + [""] {
    expect [word + "", "mon,{word}", "{word},1"].all(text => Days.parse(text) is none)
  }
}
