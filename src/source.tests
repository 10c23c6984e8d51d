test "a zone continues for as long as its lines end, past comments and blank lines" {
  source = parse("# Nepal\r\nZ A 5:41:16 - LMT 1920 # local\r\n\r\n\t5:30 1 IST\r\nzone B 0 - UTC")
  expect source.zones.keys() == ["A", "B"]
  expect source.zones["A"].map(era => (era.line, era.standard)) == [(2, 20_476), (4, 19_800)]
}

fn refusal(text: Str) -> Text {
  _ = parse(text) catch e { return "{e.line}: {e.message}" }
  "accepted"
}

test "a mistake in a zone is reported with its line" {
  expect refusal("# nothing\n") == "1: the file has no zones"
  expect refusal("\nZone A 0 -") == "2: expected STDOFF RULES FORMAT [UNTIL]"
  expect refusal("Zone A 0 - X 2000 Jan 1 0 0") == "1: expected STDOFF RULES FORMAT [UNTIL]"
  expect refusal("Zone A 0 - X 2000\n") == "1: A needs a last line with no UNTIL"
  expect refusal("Zone A 0 - X 2001 Feb 29\n0 - X") == "1: 2001 has no February 29"
  expect refusal("Zone A 0 - X\nZone A 0 - X") == "2: A is already defined"
  expect refusal("Zone A 0 - X\n1 - Y") == "2: expected Zone"
  expect refusal("Zone \"A\" 0 - X") == "1: quoted fields aren't supported"
  expect refusal("Zone {"a".repeat(255)} 0 - X") == "accepted"
  expect refusal("Zone {"a".repeat(256)} 0 - X") == "1: a zone's name can have 255 bytes"
}
