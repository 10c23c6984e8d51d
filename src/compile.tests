import time

fn shown(setting: Setting) -> Text {
  "{setting.offset} {setting.abbreviation}{if setting.is_daylight { " dst" } else { "" }}"
}

// Zone Z's first setting, and then each change with its universal time.
fn history(text: Str) -> List<Text> {
  zones = compile(text)
  zone = zones["Z"]
  var lines: List<Text> = [shown(zone.first.value)]
  for change in zone.changes {
    at = time.format(Moment.from_seconds(change.at)).replace(".000", "")
    lines.push("{at} {shown(change.setting.value)}")
  }

  lines
}

fn refusal(text: Str) -> Text {
  _ = compile(text) catch e { return "{e.line}: {e.message}" }
  "accepted"
}

test "each line ends by its own clocks" {
  expect history("""
    Zone Z -0:25:21 -    %z  1920
           1        1    A/B 1930 Mar lastSun 3:00
           1        0:30 %z  1940 Jun 2 3:00s
           -5       -    A/B 1950 Jun 2 3:00u
           0        -    %z
    """)
    == [
      "-1521 -002521",
      "1920-01-01T00:25:21Z 7200 B dst",
      "1930-03-30T01:00:00Z 5400 +0130 dst",
      "1940-06-02T02:00:00Z -18000 A",
      "1950-06-02T03:00:00Z 0 +00",
    ]
}

test "a new abbreviation is a change, and a line that alters nothing isn't" {
  expect history("Zone Z 0 - A 1980\n0 - A 1990\n0 - B") == ["0 A", "1990-01-01T00:00:00Z 0 B"]
}

test "a zone that can't be followed is refused" {
  expect refusal("Zone Z 0 - A 1990\n0 - B {each(1980, 1990)}\n0 - C")
    == "2: this line ends before it begins"
  expect refusal("Zone Z 23 1 A") == "1: the offset reaches 24 hours"
  expect refusal("Zone Z 0 - A%d") == "1: 'A%d' isn't 1 to 16 letters, digits and signs"
  expect refusal("Zone Z 0 - /B") == "1: '' isn't 1 to 16 letters, digits and signs"
}
