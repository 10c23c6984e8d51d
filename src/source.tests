import time

test "a zone continues for as long as its lines end, past comments and blank lines" {
  source = parse("# Nepal\r\nZ A 5:41:16 - LMT 1920 # local\r\n\r\n\t5:30 1 IST\r\nzone B 0 - UTC")
  expect source.zones.keys() == ["A", "B"]
  expect source.zones["A"].map(era => (era.line, era.standard)) == [(2, 20_476), (4, 19_800)]
}

// These are the ones that `man zic` lists, apart from the line feed.
test "each kind of white space separates fields, and is ignored around them" {
  space = each(" ", "\t", "\r", "\u{b}", "\u{c}")
  expect parse("Zone A 0 - X\nLink A B{space}\n").links.keys() == ["B"]
  text = " Zone A 0 - X \n \nLink A B\n"
  expect parse(text.replace(" ", space)) == parse(text)
}

fn refusal(text: Str) -> Text {
  _ = parse(text) catch e { return "{e.line}: {e.message}" }
  "accepted"
}

test "a mistake in a zone is reported with its line" {
  expect refusal("# nothing\n") == "1: the file has no zones"
  expect refusal("\nZone A 0 -") == "2: expected STDOFF RULES FORMAT [UNTIL]"
  expect refusal("Zone A 0 - X 2000 Jan 1 0 0") == "1: expected STDOFF RULES FORMAT [UNTIL]"
  expect refusal("Zone A 0 - X 2000\n") == "1: A needs a last line with no UNTIL"
  expect refusal("Zone A 0 - X 2001 Feb 29\n0 - X") == "1: 2001 has no February 29"
  expect refusal("Zone A 0 - X\nZone A 0 - X") == "2: A is already defined"
  expect refusal("Zone A 0 - X\n1 - Y") == "2: expected Rule, Zone or Link"
  expect refusal("Zone \"A\" 0 - X") == "1: quoted fields aren't supported"
  expect refusal("Zone {"a".repeat(255)} 0 - X") == "accepted"
  expect refusal("Zone {"a".repeat(256)} 0 - X") == "1: a zone's name can have 255 bytes"
}

test "a zone that isn't finished is refused at its own last line" {
  expect refusal("Zone A 0 - X 1990\n0 - Y 2000\n\n# The end\n")
    == "2: A needs a last line with no UNTIL"
}

test "a rule holds for a range of years, for one, or from then on" {
  rules = parse("""
    Rule R 1981 1995 - Sep lastSun 1:00u 0 -
    R    R 1996 o    - O   27      1u    0 S
    R    R 1997 ma   - Mar Su>=8   2     1 D
    Zone A 0 - X
    """).rule_sets["R"]
  expect rules.map(rule => (rule.from, rule.to)) == [(1981, 1995), (1996, 1996), (1997, final_year)]
  expect rules.map(rule => rule.letters) == ["", "S", "D"]
}

test "a mistake in a rule is reported with its line" {
  expect refusal(each("Rule R 1990 only - Jan 1 0 0", "Rule R 1990 only odd Jan 1 0 0 S"))
    == "1: expected Rule NAME FROM TO - IN ON AT SAVE LETTERS"
  expect refusal("Rule {each("0", "1", "9", "+R", "-R")} 1990 only - Jan 1 0 0 S")
    == "1: a rule's name can't begin with a digit or a sign"
  expect refusal("Rule R 1990 1989 - Jan 1 0 0 S") == "1: this rule ends before it begins"
  expect refusal("Rule R 2000 2004 - Feb 29 0 0 S") == "1: 2001 has no February 29"
  expect refusal("Rule R {each("2001 only", "2000 2001")} - Feb 29 0 0 S")
    == "1: 2001 has no February 29"
}

test "an amount means the same in every field, with either sign or none" (
  hours: time.Hour,
  minutes: time.MinuteOrSecond,
  seconds: time.MinuteOrSecond,
) {
  (sign, factor) = each(("", 1), ("-", -1), ("+", 1))
  (word, size) = each(
    ("{sign}{hours}", hours * 3600),
    ("{sign}{hours.zero_pad(2)}:{minutes.zero_pad(2)}", hours * 3600 + minutes * 60),
    ("{sign}{hours}:{minutes}:{seconds}", hours * 3600 + minutes * 60 + seconds),
  )
  amount = factor * size
  saving = Saving { seconds: amount, is_daylight: amount != 0 }
  parsed =
    parse("R R 1970 o - Jan 1 {word}u {word} -\nZ A {word} {word} X 1970 Jan 1 {word}\n0 R X")
  rule = parsed.rule_sets["R"][0]
  era = parsed.zones["A"][0]
  expect rule.timing.at == amount and rule.saving == saving
  expect era.standard == amount and era.savings == :fixed(saving)
  expect era.until?.timing.at == amount
}
