import time
import ./helpers { ask, busy_zone, sample_rules, zone_changing_at, zone_that_keeps_going_back }

fn shown(setting: Setting) -> Text {
  "{setting.offset} {setting.abbreviation}{if setting.is_daylight { " dst" } else { "" }}"
}

// Zone Z's first setting, and then each change with its universal time.
fn history(text: Str) -> List<Text> {
  zones = compile(text)
  zone = zones["Z"]
  var lines: List<Text> = [shown(zone.first.value)]
  for change in zone.changes {
    at = time.format(Moment.from_seconds(change.at)).replace(".000", "")
    lines.push("{at} {shown(change.setting.value)}")
  }

  lines
}

fn refusal(text: Str) -> Text {
  _ = compile(text) catch e { return "{e.line}: {e.message}" }
  "accepted"
}

test "each line ends by its own clocks" {
  expect history("""
    Zone Z -0:25:21 -    %z  1920
           1        1    A/B 1930 Mar lastSun 3:00
           1        0:30 %z  1940 Jun 2 3:00s
           -5       -    A/B 1950 Jun 2 3:00u
           0        -    %z
    """)
    == [
      "-1521 -002521",
      "1920-01-01T00:25:21Z 7200 B dst",
      "1930-03-30T01:00:00Z 5400 +0130 dst",
      "1940-06-02T02:00:00Z -18000 A",
      "1950-06-02T03:00:00Z 0 +00",
    ]
}

test offset_name {
  0      => "+00"
  -1     => "-000001"
  3599   => "+005959"
  3600   => "+01"
  -3900  => "-0105"
  86_399 => "+235959"
}

test "a new abbreviation is a change, and a line that alters nothing isn't" {
  expect history("Zone Z 0 - A 1980\n0 - A 1990\n0 - B") == ["0 A", "1990-01-01T00:00:00Z 0 B"]
}

// This is what Britain did, when its summer time became standard time.
test "a new daylight flag is a change by itself" {
  expect history("Zone Z 0 1 BST 1968 Oct 27\n1 - BST")
    == ["3600 BST dst", "1968-10-26T23:00:00Z 3600 BST"]
}

test "an abbreviation can have 16 bytes and no more, however it's put together" {
  expect history("Zone Z 0 - ABCDEFGHIJKLMNOP") == ["0 ABCDEFGHIJKLMNOP"]
  expect refusal(
    each(
      "Zone Z 0 - ABCDEFGHIJKLMN+01",
      "Zone Z 1 - ABCDEFGHIJKLMN%z",
      "Zone Z 0 1 A/ABCDEFGHIJKLMN+01",
      "Zone Z 0 R ABCDEFGHIJKLMN%s\nRule R 1970 only - Jan 1 0 0 +01",
    )
  ) == "1: 'ABCDEFGHIJKLMN+01' isn't 1 to 16 letters, digits and signs"
}

// Changes 20 times in the first minutes of 1970, and then once more at this universal time.
fn crowded_zone(last: Str) -> Text {
  zone_changing_at(List.filled_by(20, i => "1970 Jan 1 0:{i}u") + ["1970 Jan {last}u"])
}

test "a 21st change has to come two whole days after the first" {
  expect refusal(crowded_zone(each("1 1:00", "2 12:00", "2 23:59:59")))
    == "22: the clocks change over 20 times in two days"
  expect history(crowded_zone("3 0:00")).size == 1 + 21
}

test "a zone whose instants might not fit in a reply is refused" {
  expect compile(zone_that_keeps_going_back(21)) fails Mistake {
    line: 22,
    message: "the clocks change over 20 times in two days",
  }
}

// Changes at the first universal time, 47 times in the middle of the year, and then at the last.
fn busy_year(year: Int, offset: Int, first: Str, last: Str) -> Text {
  middle = List.filled_by(47, i => "{year} Jun 1 {i * 12}u")
  zone_changing_at(["{year} {first}u"] + middle + ["{year} {last}u"], i => "{offset} - A{i}")
}

test "a year's changes are counted from its first second to its last, in universal time" {
  year = each(0, 1969, 2027, 2028, 2100, 9999)
  offset = each(-12, 0, 12)
  expect refusal(busy_year(year, offset, "Jan 1 0", "Dec 31 23:59:59"))
    == "50: the clocks change over 48 times in the year {year}"
  expect refusal(busy_year(year, offset, "Jan 1 -0:00:01", "Dec 31 23:59:59")) == "accepted"
  expect refusal(busy_year(year, offset, "Jan 1 0", "Dec 31 24")) == "accepted"
}

test "a line that alters nothing doesn't count toward a year's changes" {
  expect refusal(busy_year(2027, 0, "Jan 1 0", "Dec 1 0").replace("A49", "A48")) == "accepted"
}

test "96 changes can come within weeks, if a new year divides them evenly" {
  start = each(-49, -48, -47)
  year = each(0, 2027)
  untils = List.filled_by(96, i => "{year} Jan 1 {(start + i) * 3}")
  expect refusal(zone_changing_at(untils)) == match start {
    -49 => "50: the clocks change over 48 times in the year {year - 1}"
    -47 => "97: the clocks change over 48 times in the year {year}"
    else => "accepted"
  }
}

test "a zone with 49 changes in a year is refused" {
  expect compile(busy_zone() + "R X 2030 only - Jun 9 2 0 W\n") fails Mistake {
    line: 49,
    message: "the clocks change over 48 times in the year 2030",
  }
}

test "a change that breaks both limits is refused for the two days, unless it alters nothing" {
  hours = List.filled_by(28, i => i * 24) + List.filled_by(21, i => 900 + i)
  rules = zone_changing_at(
    hours.map(hour => "2030 Jan 1 {hour}"),
    i => if hours.get(i) is some(hour) { "0 - A{hour}" } else { "0 - B" },
  )
  expect refusal(rules) == "50: the clocks change over 20 times in two days"
  expect ask(compile(rules.replace("- B", "- A920")), "local Z 1900000000")
    == ["ok 2030-03-17T17:46:40 0 A920 std", "end"]
}

test "only the half of a format that a zone comes to use is checked" {
  expect refusal("Zone A -5 1 EST/%s") == "1: '%s' isn't 1 to 16 letters, digits and signs"
  expect ask(compile("Zone A -5 - EST/%s"), "local A 0")
    == ["ok 1969-12-31T19:00:00 -18000 EST std", "end"]
}

test "a zone that can't be followed is refused" {
  expect refusal("Zone Z 0 - A 1990\n0 - B {each(1980, 1990)}\n0 - C")
    == "2: this line ends before it begins"
  expect refusal("Zone Z 23 1 A") == "1: the offset reaches 24 hours"
  expect refusal("Zone Z 0 - A%d") == "1: 'A%d' isn't 1 to 16 letters, digits and signs"
  expect refusal("Zone Z 0 - /B") == "1: '' isn't 1 to 16 letters, digits and signs"
}

fn caracas(first: Str, second: Str) -> Text {
  "Zone Caracas -4:00 - %z {first}\n-4:30 - %z {second}\n-4:00 - %z"
}

// The clocks go back half an hour, so each of these lines would still last a while.
test "an UNTIL has to be later than the one before, whichever clocks they're read on" {
  first = each("2007 Dec 9 3:00", "2007 Dec 9 3:00u")
  second = "2007 Dec {each("9 3:00", "9 2:45", "8 27:00", "Sun>=8 3s")}"
  expect refusal(caracas(first, second)) == "2: this line's UNTIL isn't later than the one before"
  expect refusal(caracas(first, "2007 Dec {each("9 3:00:01", "8 27:00:01")}")) == "accepted"
}

const rules_of_1973 = """
  Rule US 1973 only - Apr lastSun 2:00 1:00 D
  Rule US 1973 only - Oct lastSun 2:00 0    S

  """

test "a zone is on standard time until its first rule" {
  expect history("{rules_of_1973}Zone Z -5 US E%sT")
    == ["-18000 EST", "1973-04-29T07:00:00Z -14400 EDT dst", "1973-10-28T06:00:00Z -18000 EST"]
}

// 13:00 standard time is 11:00 universal time here, so B comes first.
test "until its first rule, a zone has the letters of the standard rule that's first on its clocks" {
  expect history("""
    Rule R 1970 only - Jan 1 12:00u 0 A
    Rule R 1970 only - Jan 1 13:00s 0 B
    Zone Z 2 R X%sT
    """)
    == ["7200 XBT", "1970-01-01T12:00:00Z 7200 XAT"]
}

test "a line that begins in summer has the saving from its first second" {
  expect history("{rules_of_1973}Zone Z -5 - EST 1973 Jul\n-5 US E%sT 1973 Aug\n-5 - EST")
    == ["-18000 EST", "1973-07-01T05:00:00Z -14400 EDT dst", "1973-08-01T04:00:00Z -18000 EST"]
}

test "a rule for the instant when its line ends is ignored" {
  expect history("{rules_of_1973}Zone Z -5 US E%sT 1973 Apr 29 {each("2:00", "3:00")}\n-3 - X")
    == ["-18000 EST", "1973-04-29T07:00:00Z -10800 X"]
}

// This is what Menominee, Michigan did.
test "moving a zone west as summer time begins is one change" {
  expect history("{rules_of_1973}Zone Z -5 - EST 1973 Apr 29 2:00\n-6 US C%sT")
    == ["-18000 EST", "1973-04-29T07:00:00Z -18000 CDT dst", "1973-10-28T07:00:00Z -21600 CST"]
}

test "a rule that's a second later than that is a change of its own" {
  expect history("{rules_of_1973}Zone Z -5 - EST 1973 Apr 29 1:59:59\n-6 US C%sT")[1..3]
    == ["1973-04-29T06:59:59Z -21600 CST", "1973-04-29T08:00:00Z -18000 CDT dst"]
}

test "a line that sets the clocks forward has a rule from its first second, and none from later" {
  expect history("{rules_of_1973}Zone Z -6 - CST 1973 Apr 29 1:00\n-5 US E%sT")[1]
    == "1973-04-29T07:00:00Z -14400 EDT dst"
  expect history("{rules_of_1973}Zone Z -6 - CST 1973 Apr 29 1:30\n-5 US E%sT")[1]
    == "1973-04-29T07:30:00Z -14400 EDT dst"
  expect history("{rules_of_1973}Zone Z -6 - CST 1973 Apr 29 0:59:59\n-5 US E%sT")[1..3]
    == ["1973-04-29T06:59:59Z -18000 EST", "1973-04-29T07:00:00Z -14400 EDT dst"]
}

test "rules with no last year run to the end of 9999" {
  zones = compile("""
    Rule R 9990 max - Jan 1 0:00u 1 D
    Rule R 9990 max - Jul 1 0:00u 0 S
    Zone Z -10 R %s
    """)

  // The rule for the first second of 10000 makes it 15:00 on the last day of 9999.
  expect zones["Z"].changes.size == 21
  expect zones["Z"].to_local(253_402_300_800)?.format() == "9999-12-31T15:00:00"
}

test "changes are kept up to a day after the end of 9999, and no later" {
  expect compile("Zone Z 0 - A 9999 Dec 31 47:59:59\n0 - B")["Z"].changes.map(change => change.at)
    == [253_402_387_199]
  expect history("Zone Z 0 - A 9999 Dec 31 48:00\n0 - B") == ["0 A"]
}

test "a zone whose rules are missing or don't fit is refused" {
  expect refusal("Zone Z 0 EU X") == "1: no rule is named EU"
  expect refusal("{rules_of_1973}Zone Z -5 US E%sT 1973 Apr 29 2:30\n0 - X")
    == "3: this line ends at a time that its rules skip"
  expect refusal(each("Rule R 1970 only - Jan 1 0 1 D\nZone Z 0 R E%sT", "\nZone Z 0 - E%sT"))
    == "2: 'E%sT' isn't 1 to 16 letters, digits and signs"
}

fn sample_with(text: Str, replacement: Str) -> Text {
  sample = sample_rules()
  expect sample.count(text) == 1
  sample.replace(text, replacement)
}

test "a misspelled name in a rule is refused, since no zone uses it" {
  expect refusal(sample_with("EU   1996 max - Mar", "Eu 1996 max - Mar"))
    == "4: no zone uses the rules named Eu"

  // Paris then has no letters for standard time, but its line isn't the one at fault.
  expect refusal(sample_with("EU   1996 max - Oct", "Eu 1996 max - Oct"))
    == "5: no zone uses the rules named Eu"
}

test "a misspelled name in a zone is reported as missing, though it also leaves a set unused" {
  expect refusal(sample_with("EU    CE%sT", "Eu CE%sT")) == "10: no rule is named Eu"
}

test "a set is used if a line names it, even if none of its rules takes effect" {
  new_york = "Zone America/New_York -5:00  US    E%sT\n"
  expect refusal(sample_with(new_york, "Zone Old -5:00 US EST 1990\n-5:00 - EST\n")) == "accepted"
  expect refusal(sample_with(new_york, "")) == "6: no zone uses the rules named US"
}

test "of several unused sets, the first in the file is reported, at its first line" {
  rules = ["M", "Y", "B", "Y", "N"].map(name => "Rule {name} 1970 only - Jan 1 0 0 -\n").join("")
  expect refusal("Zone Y 0 - X\nZone Z 0 - X 1960\n0 M X\n{rules}")
    == "5: no zone uses the rules named Y"
}

test "a link gives a zone another name, wherever it's written" {
  expect history("Link B Z\nLink A B\nZone A 1 - CET") == ["3600 CET"]
}

test "a link that leads nowhere or takes a name is refused" {
  expect refusal("Zone A 0 - X\nLink B Z") == "2: no zone is named B"
  expect refusal("Zone A 0 - X\nLink B Z\nLink Z B") == "2: this link leads in a circle"
  expect refusal("Link A B\nZone B 0 - X") == "2: B is already defined"
  expect refusal("Zone A 0 - X\nLink A") == "2: expected Link TARGET NAME"
}

test "a chain of links that leads nowhere is refused at the link that's wrong" {
  expect refusal("Link B C\nLink Typo B\nZone A 0 - X") == "2: no zone is named Typo"
  expect refusal("Link B C\nLink B B\nZone A 0 - X") == "2: this link leads in a circle"
}

test "lines are checked first, then missing sets, unused sets, zones and links" {
  lines = """
    Link Typo B
    Zone A 23 1 X
    Rule R 2000 only - Jan 1 0 0 -
    Zone C 0 Q X
    Zone D 1:60 - X
    """.lines()
  expect refusal(lines.join("\n")) == "5: '1:60' isn't an offset of under 24 hours"
  expect refusal(lines[..4].join("\n")) == "4: no rule is named Q"
  expect refusal(lines[..3].join("\n")) == "3: no zone uses the rules named R"
  expect refusal(lines[..2].join("\n")) == "2: the offset reaches 24 hours"
}

test "a file's bytes are checked before any of its lines" {
  expect load("Zone A 1:60 - X\n# \0\n") fails Mistake {
    line: 2,
    message: "this line has a zero byte",
  }
}
