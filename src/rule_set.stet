// Puts the rules that share a name in the order in which they take effect.

part proofs/queues

import ./calendar { Offset, UnixSecond }
import ./fields { Saving }
import ./timing { Basis, Year }
import ./source { Mistake, Rule, Until }

// A rule's position in its set, and one of the years in which it applies.
type Occurrence { rule: Size, year: Year }

// There's a queue for each Basis. Rules that are read from the same clock come in the same order in
// every zone, but how the queues interleave depends on the zone's offset.
pub type RuleSet { pub readonly rules: List<Rule>, queues: List<List<Occurrence>> }
  claim @queues.size == Basis.all.size
  claim every basis, queue in @queues { is_queue_of(@rules, basis, queue) }

pub spec fn applies(rules: [Rule], rule: Int, year: Int) -> Bool {
  0 <= rule < rules.size and rules[rule].from <= year <= rules[rule].to
}

fn instant_of(
  rules: [Rule],
  occurrence: Occurrence,
  standard: Offset,
  saving: Offset,
) -> UnixSecond {
  rules[occurrence.rule].timing.instant_in(occurrence.year, standard, saving)
}

fn queue_of(rules: [Rule], basis: Basis) -> List<Occurrence> {
  claim is_queue_of(rules, Int(basis), result)
  claim never panics

  var queue = List<Occurrence>()
  for position, rule in rules {
    invariant every each: Occurrence {
      queue.has(each) == (belongs(rules, Int(basis), each) and each.rule < position)
    }

    invariant every i in 0..queue.size {
      every j in i + 1..queue.size { queue[i] != queue[j] }
    }

    if rule.timing.basis != basis { continue }
    for year in rule.from..rule.to + 1 {
      invariant every each: Occurrence {
        queue.has(each)
          == (belongs(rules, Int(basis), each)
            and (each.rule < position or (each.rule == position and each.year < year)))
      }

      invariant every i in 0..queue.size {
        every j in i + 1..queue.size { queue[i] != queue[j] }
      }

      queue.push(Occurrence { rule: position, year })
    }
  }

  queue.sort_by_int(occurrence => instant_of(rules, occurrence, 0, 0))
  queue
}

pub fn RuleSet.new(take rules: List<Rule>) -> RuleSet {
  claim result.rules == old rules

  queues = Basis.all.map(basis => queue_of(rules, basis))
  RuleSet { rules, queues }
}

// A rule's position in its set, one of its years, and the Unix second when it then takes effect.
pub data Firing { rule: Size, year: Year, at: UnixSecond }

// The earliest firing that isn't done yet, if the saving stays as it is. `done` has a count for
// each queue.
fn RuleSet.next_firing(self, done: [Size], standard: Offset, saving: Offset) -> Firing? {
  proved require done.size == @queues.size
  claim if result is some(firing) {
    any basis, queue in @queues {
      done[basis] < queue.size
        and queue[done[basis]] == Occurrence { rule: firing.rule, year: firing.year }
        and firing.at == instant_of(@rules, queue[done[basis]], standard, saving)
    }
  }

  claim every basis, queue in @queues {
    if done[basis] < queue.size {
      result is some(firing)
        and firing.at <= instant_of(@rules, queue[done[basis]], standard, saving)
    }
  }

  claim never panics

  var earliest: Firing? = none
  for basis, queue in @queues {
    occurrence = queue.get(done[basis]) else continue
    at = instant_of(@rules, occurrence, standard, saving)
    if earliest is some(firing) and firing.at <= at { continue }
    earliest = Firing { rule: occurrence.rule, year: occurrence.year, at }
  }

  earliest
}

// The saving once the first `count` firings have taken effect.
pub spec fn saving_after(rules: [Rule], firings: [Firing], count: Int) -> Offset {
  firing = firings.get(count - 1) else return 0
  rule = rules.get(firing.rule) else return 0
  rule.saving.seconds
}

// Whether a rule's turn for a year is among the first `count` firings.
spec fn has_fired(firings: [Firing], count: Int, each: Occurrence) -> Bool {
  any i, firing in firings {
    i < count and firing.rule == each.rule and firing.year == each.year
  }
}

// Whether any rule that's still to come, after the first `count` firings, is due before an instant.
spec fn is_any_due(
  rules: [Rule],
  standard: Offset,
  firings: [Firing],
  count: Int,
  before: Int,
) -> Bool {
  saving = saving_after(rules, firings, count)
  any each: Occurrence {
    applies(rules, each.rule, each.year)
      and not has_fired(firings, count, each)
      and rules[each.rule].timing.instant_in(each.year, standard, saving) < before
  }
}

// Whether each firing is the next that's due, on the clocks that the one before it left.
pub spec fn is_each_in_turn(rules: [Rule], standard: Offset, firings: [Firing]) -> Bool {
  every i, firing in firings {
    saving = saving_after(rules, firings, i)
    applies(rules, firing.rule, firing.year)
      and firing.at == rules[firing.rule].timing.instant_in(firing.year, standard, saving)
      and not has_fired(firings, i, Occurrence { rule: firing.rule, year: firing.year })
      and not is_any_due(rules, standard, firings, i, firing.at)
  }
}

pub spec fn is_in_order(firings: [Firing]) -> Bool {
  every i in 0..firings.size {
    every j in i + 1..firings.size { firings[i].at < firings[j].at }
  }
}

// When an era ends, on the clocks that the first `count` firings left.
pub spec fn end_after(
  rules: [Rule],
  standard: Offset,
  firings: [Firing],
  count: Int,
  end: Until,
) -> Int {
  end.timing.instant_in(end.year, standard, saving_after(rules, firings, count))
}

// Whether the firings stop at `until`, and no sooner. If there's none, no rule is left over.
pub spec fn stops_at(rules: [Rule], standard: Offset, firings: [Firing], until: Until?) -> Bool {
  end = until else return every each: Occurrence {
    if applies(rules, each.rule, each.year) { has_fired(firings, firings.size, each) }
  }

  last_end = end_after(rules, standard, firings, firings.size, end)
  not is_any_due(rules, standard, firings, firings.size, last_end)
    and every i, firing in firings { firing.at < end_after(rules, standard, firings, i, end) }
}

// Each time that a rule takes effect before `until`, in a zone with this standard offset.
pub fn RuleSet.firings(self, standard: Offset, until: Until?) -> List<Firing> fails Mistake {
  // Each rule takes effect once in each of its years, at the time that it gives, and in order.
  claim if succeeds { is_in_order(result) }
  claim if succeeds { is_each_in_turn(@rules, standard, result) }
  claim if succeeds { stops_at(@rules, standard, result, until) }
  claim if fails mistake { @rules.any(rule => rule.line == mistake.line) }
  claim never panics
  claim terminates

  var firings = List<Firing>(), done: List<Size> = @queues.map(_ => 0), saving: Offset = 0
  while @next_firing(done, standard, saving) is some(firing) {
    invariant @has_done(done, firings)
    invariant saving == saving_after(@rules, firings, firings.size)
    invariant is_in_order(firings) and is_each_in_turn(@rules, standard, firings)
    invariant if @next_firing(done, standard, saving) is some(next) {
      every each in firings { each.at < next.at }
    }

    invariant if until is some(end) {
      every i, each in firings { each.at < end_after(@rules, standard, firings, i, end) }
    }

    decreases (@queues[0].size - done[0])
      + (@queues[1].size - done[1])
      + (@queues[2].size - done[2])

    proof nothing_is_due_sooner(self, done, firings, standard, firing.at)
    if until is some(end) and firing.at >= end.instant(standard, saving) { break }
    rule = @rules[firing.rule]
    done[Int(rule.timing.basis)] += 1

    // The next rule has to come later, by the clocks both before and after this one.
    for either in [saving, rule.saving.seconds] {
      if @next_firing(done, standard, either) is some(next) and next.at <= firing.at {
        message = "this rule clashes with the one on line {rule.line}"
        fail Mistake { line: @rules[next.rule].line, message }
      }
    }

    spec earlier = firings
    firings.push(firing)
    prove every i in 0..=earlier.size {
      saving_after(@rules, firings, i) == saving_after(@rules, earlier, i)
    }

    saving = rule.saving.seconds
  }

  firings
}

// A record, so that a claim about any of them covers a list of any length.
spec data Turns { firings: List<Firing> }

// Whether these are the rules' first turns, and they all have a saving until the last, which is
// `last`'s.
spec fn Turns.lead_to(self, last: Rule, rules: [Rule], standard: Offset) -> Bool {
  @firings.size > 0 and is_each_in_turn(rules, standard, @firings) and every i, firing in @firings {
    rule = rules[firing.rule]
    if i == @firings.size - 1 { rule == last } else { rule.saving != Saving {} }
  }
}

// The rule that first puts a zone with this standard offset on standard time. Its letters also name
// the time before any rule.
pub fn RuleSet.first_standard_rule(self, standard: Offset) -> Rule? {
  claim if result is some(first) {
    first.saving == Saving {} and any turns: Turns { turns.lead_to(first, @rules, standard) }
  }

  claim if result is none {
    every each: Occurrence {
      if applies(@rules, each.rule, each.year) { @rules[each.rule].saving != Saving {} }
    }
  }

  claim never panics
  claim terminates

  spec var firings = List<Firing>()
  var done: List<Size> = @queues.map(_ => 0), saving: Offset = 0
  while @next_firing(done, standard, saving) is some(firing) {
    invariant @has_done(done, firings)
    invariant saving == saving_after(@rules, firings, firings.size)
    invariant is_each_in_turn(@rules, standard, firings)
    invariant every each in firings { @rules[each.rule].saving != Saving {} }
    decreases (@queues[0].size - done[0])
      + (@queues[1].size - done[1])
      + (@queues[2].size - done[2])

    proof nothing_is_due_sooner(self, done, firings, standard, firing.at)
    spec earlier = firings
    spec firings += [firing]
    prove every i in 0..=earlier.size {
      saving_after(@rules, firings, i) == saving_after(@rules, earlier, i)
    }

    prove is_each_in_turn(@rules, standard, firings)
    rule = @rules[firing.rule]
    if rule.saving == Saving {} { return rule }

    done[Int(rule.timing.basis)] += 1
    saving = rule.saving.seconds
  }

  none
}
