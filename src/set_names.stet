// Matches the sets of rules that a file defines with those that its zones name.

part of compile

// Refuses a set of rules that's missing or unused, since either is what a misspelled name leaves.
// One in a zone's line can leave both, so missing sets come first.
fn check_set_names(parsed: Source) fails Mistake {
  proved require parsed.is_whole_but(none)
  claim succeeds == every name: Text { is_used(parsed, name) == parsed.rule_sets.has(name) }
  claim if fails mistake {
    (any _, eras in parsed.zones { eras.any(era => era.line == mistake.line) })
      or any _, rules in parsed.rule_sets { rules[0].line == mistake.line }
  }

  var used = Set<Text>()
  for _, eras in parsed.zones {
    invariant every name in used { is_used(parsed, name) and parsed.rule_sets.has(name) }
    invariant every each, done in parsed.zones {
      _rest.has(each) or every era in done {
        if era.savings is :ruled(name) { used.has(name) }
      }
    }

    for era in eras {
      invariant every name in used { is_used(parsed, name) and parsed.rule_sets.has(name) }

      :ruled(name) = era.savings else continue
      if not parsed.rule_sets.has(name) {
        fail Mistake { line: era.line, message: "no rule is named {name}" }
      }

      used.add(name)
    }
  }

  for name, rules in parsed.rule_sets {
    if not used.has(name) {
      fail Mistake { line: rules[0].line, message: "no zone uses the rules named {name}" }
    }
  }
}

// Whether a line of some zone names this set of rules.
spec fn is_used(parsed: Source, name: Text) -> Bool {
  any _, eras in parsed.zones {
    any era in eras { era.savings == :ruled(name) }
  }
}
