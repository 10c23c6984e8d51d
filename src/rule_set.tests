fn set_of(rules: Str) -> RuleSet {
  RuleSet(source.parse("{rules}\nZone Z 0 - X").rule_sets["R"])
}

// Each turn's rule, and its hour counted from the start of 1970.
fn hours(rules: Str, standard: Offset) -> List<(Int, Int)> {
  set_of(rules).turns(standard, none).map(turn => (turn.rule, turn.at / 3600))
}

test "rules take effect in each of their years, in whatever order they're written" {
  expect hours("Rule R 1970 1971 - Jan 2 2:00 0 S\nRule R 1970 1971 - Jan 1 2:00 1 D", 0)
    == [(1, 2), (0, 25), (1, 8762), (0, 8785)]
}

test "the order of rules on different clocks depends on the zone" {
  rules = "Rule R 1970 only - Jan 1 12:00u 0 A\nRule R 1970 only - Jan 1 12:00s 0 B"
  expect hours(rules, 7200) == [(1, 10), (0, 12)]
  expect hours(rules, -7200) == [(0, 12), (1, 14)]
}

test "a rule that spills into the next year takes its turn there" {
  expect hours("Rule R 1969 only - Dec 31 30:00 0 A\nRule R 1970 only - Jan 1 1:00 0 B", 0)
    == [(1, 1), (0, 6)]
}

test "two rules for one instant are refused, and so is one for a time that was just skipped" {
  expect hours(
    "Rule R 1970 only - Jan 1 2 1 A\nRule R 1970 only - Jan 1 {each("2", "2u", "2:30", "3")} 0 B",
    0,
  ) fails Mistake { line: 2, message: "this rule clashes with the one on line 1" }
  expect hours("Rule R 1970 only - Jan 1 2 -1 A\nRule R 1970 only - Jan 1 2 0 B", 0) fails Mistake {
    line: 2,
    ..,
  }
}

test "the first standard rule is the earliest, and not the first that's written" {
  set = set_of(
    "Rule R 1990 max - Jan 1 0 0 A\nRule R 1970 only - Jan 1 0 1 B\nRule R 1980 only - Jan 1 0 0 C"
  )
  expect set.first_standard_rule(0)?.letters == "C"
}

test "which standard rule is first depends on the saving before it" {
  rules = "Rule R 1970 only - Oct 1 1:30s 0 A\nRule R 1970 only - Oct 1 2:00 0 B"
  expect set_of(rules).first_standard_rule(0)?.letters == "A"
  expect set_of("{rules}\nRule R 1970 only - Apr 1 0 1 D").first_standard_rule(0)?.letters == "B"
}
