// Puts the rules that share a name in the order in which they take effect.

import ./calendar { Offset }
import ./fields { Saving }
import ./schedule { Basis, Year }
import ./source { Mistake, Rule, Until }

// A rule's position in its set, and one of the years in which it applies.
type Occurrence { rule: Size, year: Year }

// There's a queue for each Basis. Rules that are read from the same clock come in the same order in
// every zone, but how the queues interleave depends on the zone's offset.
pub type RuleSet { pub readonly rules: List<Rule>, queues: List<List<Occurrence>> }

fn instant_of(rules: [Rule], occurrence: Occurrence, standard: Offset, saving: Offset) -> Int {
  rules[occurrence.rule].schedule.instant_in(occurrence.year, standard, saving)
}

pub fn RuleSet.new(take rules: List<Rule>) -> RuleSet {
  var queues = Basis.all.map(_ => List<Occurrence>())
  for position, rule in rules {
    for year in rule.from..=rule.to {
      queues[Int(rule.schedule.basis)].push(Occurrence { rule: position, year })
    }
  }

  for edit queue in queues {
    queue.sort_by_int(occurrence => instant_of(rules, occurrence, 0, 0))
  }

  RuleSet { rules, queues }
}

// The rule that returns to standard time first. Its letters also name the time before any rule.
pub fn RuleSet.first_standard_rule(self) -> Rule? {
  @rules
    .filter(rule => rule.saving == Saving {})
    .min_by(rule => rule.schedule.instant_in(rule.from, 0, 0))
}

// A rule's position in its set, and a Unix second in which it takes effect.
pub data Firing { rule: Size, at: Int }

// The earliest firing that isn't done yet, if the saving stays as it is. `done` has a count for
// each queue.
fn RuleSet.next_firing(self, done: [Int], standard: Offset, saving: Offset) -> Firing? {
  var earliest: Firing? = none
  for basis, queue in @queues {
    occurrence = queue.get(done[basis]) else continue
    at = instant_of(@rules, occurrence, standard, saving)
    if earliest is some(firing) and firing.at <= at { continue }
    earliest = Firing { rule: occurrence.rule, at }
  }

  earliest
}

// Each time that a rule takes effect before `until`, in a zone with this standard offset.
pub fn RuleSet.firings(self, standard: Offset, until: Until?) -> List<Firing> fails Mistake {
  var firings = List<Firing>(), done = @queues.map(_ => 0), saving: Offset = 0
  while @next_firing(done, standard, saving) is some(firing) {
    if until is some(end) and firing.at >= end.instant(standard, saving) { break }
    rule = @rules[firing.rule]
    done[Int(rule.schedule.basis)] += 1

    // The next rule has to come later, by the clocks both before and after this one.
    for either in [saving, rule.saving.seconds] {
      if @next_firing(done, standard, either) is some(next) and next.at <= firing.at {
        message = "this rule clashes with the one on line {rule.line}"
        fail Mistake { line: @rules[next.rule].line, message }
      }
    }

    firings.push(firing)
    saving = rule.saving.seconds
  }

  firings
}
