// Puts the rules that share a name in the order in which they take effect.

part proofs/queues

import ./calendar { Offset, UnixSecond }
import ./fields { Saving }
import ./timing { Basis, Year }
import ./source { Mistake, Rule, Until }

// A rule's position in its set, and one of the years in which it applies.
type Occurrence { rule: Size, year: Year }

// There's a queue for each Basis. Rules that are read from the same clock come in the same order in
// every zone, but how the queues interleave depends on the zone's offset.
pub type RuleSet { pub readonly rules: List<Rule>, queues: List<List<Occurrence>> }
  claim @queues.size == Basis.all.size
  claim every basis, queue in @queues { is_queue_of(@rules, basis, queue) }

pub spec fn applies(rules: [Rule], rule: Int, year: Int) -> Bool {
  0 <= rule < rules.size and rules[rule].from <= year <= rules[rule].to
}

fn instant_of(
  rules: [Rule],
  occurrence: Occurrence,
  standard: Offset,
  saving: Offset,
) -> UnixSecond {
  rules[occurrence.rule].timing.instant_in(occurrence.year, standard, saving)
}

fn queue_of(rules: [Rule], basis: Basis) -> List<Occurrence> {
  claim is_queue_of(rules, Int(basis), result)
  claim never panics

  var queue = List<Occurrence>()
  for position, rule in rules {
    invariant every each: Occurrence {
      queue.has(each) == (belongs(rules, Int(basis), each) and each.rule < position)
    }

    invariant every i in 0..queue.size {
      every j in i + 1..queue.size { queue[i] != queue[j] }
    }

    if rule.timing.basis != basis { continue }
    for year in rule.from..rule.to + 1 {
      invariant every each: Occurrence {
        queue.has(each)
          == (belongs(rules, Int(basis), each)
            and (each.rule < position or (each.rule == position and each.year < year)))
      }

      invariant every i in 0..queue.size {
        every j in i + 1..queue.size { queue[i] != queue[j] }
      }

      queue.push(Occurrence { rule: position, year })
    }
  }

  queue.sort_by_int(occurrence => instant_of(rules, occurrence, 0, 0))
  queue
}

pub fn RuleSet.new(take rules: List<Rule>) -> RuleSet {
  claim result.rules == old rules

  queues = Basis.all.map(basis => queue_of(rules, basis))
  RuleSet { rules, queues }
}

// A rule has one turn in each of its years. This is its position in its set, the year, and the Unix
// second when it then takes effect.
pub data Turn { rule: Size, year: Year, at: UnixSecond }

// The earliest turn that isn't done yet, if the saving stays as it is. `done` has a count for each
// queue.
fn RuleSet.next_turn(self, done: [Size], standard: Offset, saving: Offset) -> Turn? {
  proved require done.size == @queues.size
  claim if result is some(turn) {
    any basis, queue in @queues {
      done[basis] < queue.size
        and queue[done[basis]] == Occurrence { rule: turn.rule, year: turn.year }
        and turn.at == instant_of(@rules, queue[done[basis]], standard, saving)
    }
  }

  claim every basis, queue in @queues {
    if done[basis] < queue.size {
      result is some(turn) and turn.at <= instant_of(@rules, queue[done[basis]], standard, saving)
    }
  }

  claim never panics

  var earliest: Turn? = none
  for basis, queue in @queues {
    occurrence = queue.get(done[basis]) else continue
    at = instant_of(@rules, occurrence, standard, saving)
    if earliest is some(turn) and turn.at <= at { continue }
    earliest = Turn { rule: occurrence.rule, year: occurrence.year, at }
  }

  earliest
}

// The saving once the first `count` turns have taken effect.
pub spec fn saving_after(rules: [Rule], turns: [Turn], count: Int) -> Offset {
  turn = turns.get(count - 1) else return 0
  rule = rules.get(turn.rule) else return 0
  rule.saving.seconds
}

// Whether a rule's turn for a year is among the first `count` turns.
spec fn has_had_turn(turns: [Turn], count: Int, each: Occurrence) -> Bool {
  any i, turn in turns {
    i < count and turn.rule == each.rule and turn.year == each.year
  }
}

// Whether any rule that's still to come, after the first `count` turns, is due before an instant.
spec fn is_any_due(
  rules: [Rule],
  standard: Offset,
  turns: [Turn],
  count: Int,
  before: Int,
) -> Bool {
  saving = saving_after(rules, turns, count)
  any each: Occurrence {
    applies(rules, each.rule, each.year)
      and not has_had_turn(turns, count, each)
      and rules[each.rule].timing.instant_in(each.year, standard, saving) < before
  }
}

// Whether each turn is the earliest that's left, on the clocks that the one before it left.
pub spec fn is_each_the_next(rules: [Rule], standard: Offset, turns: [Turn]) -> Bool {
  every i, turn in turns {
    saving = saving_after(rules, turns, i)
    applies(rules, turn.rule, turn.year)
      and turn.at == rules[turn.rule].timing.instant_in(turn.year, standard, saving)
      and not has_had_turn(turns, i, Occurrence { rule: turn.rule, year: turn.year })
      and not is_any_due(rules, standard, turns, i, turn.at)
  }
}

pub spec fn is_in_order(turns: [Turn]) -> Bool {
  every i in 0..turns.size {
    every j in i + 1..turns.size { turns[i].at < turns[j].at }
  }
}

// When an era ends, on the clocks that the first `count` turns left.
pub spec fn end_after(
  rules: [Rule],
  standard: Offset,
  turns: [Turn],
  count: Int,
  end: Until,
) -> Int {
  end.timing.instant_in(end.year, standard, saving_after(rules, turns, count))
}

// Whether the turns stop at `until`, and no sooner. If there's none, no rule is left over.
pub spec fn stops_at(rules: [Rule], standard: Offset, turns: [Turn], until: Until?) -> Bool {
  end = until else return every each: Occurrence {
    if applies(rules, each.rule, each.year) { has_had_turn(turns, turns.size, each) }
  }

  last_end = end_after(rules, standard, turns, turns.size, end)
  not is_any_due(rules, standard, turns, turns.size, last_end)
    and every i, turn in turns { turn.at < end_after(rules, standard, turns, i, end) }
}

// Each time that a rule takes effect before `until`, in a zone with this standard offset.
pub fn RuleSet.turns(self, standard: Offset, until: Until?) -> List<Turn> fails Mistake {
  // Each rule takes effect once in each of its years, at the time that it gives, and in order.
  claim if succeeds { is_in_order(result) }
  claim if succeeds { is_each_the_next(@rules, standard, result) }
  claim if succeeds { stops_at(@rules, standard, result, until) }
  claim if fails mistake { @rules.any(rule => rule.line == mistake.line) }
  claim never panics
  claim terminates

  var turns = List<Turn>(), done: List<Size> = @queues.map(_ => 0), saving: Offset = 0
  while @next_turn(done, standard, saving) is some(turn) {
    invariant @has_done(done, turns)
    invariant saving == saving_after(@rules, turns, turns.size)
    invariant is_in_order(turns) and is_each_the_next(@rules, standard, turns)
    invariant if @next_turn(done, standard, saving) is some(next) {
      every each in turns { each.at < next.at }
    }

    invariant if until is some(end) {
      every i, each in turns { each.at < end_after(@rules, standard, turns, i, end) }
    }

    decreases (@queues[0].size - done[0])
      + (@queues[1].size - done[1])
      + (@queues[2].size - done[2])

    proof nothing_is_due_sooner(self, done, turns, standard, turn.at)
    if until is some(end) and turn.at >= end.instant(standard, saving) { break }
    rule = @rules[turn.rule]
    done[Int(rule.timing.basis)] += 1

    // The next rule has to come later, by the clocks both before and after this one.
    for either in [saving, rule.saving.seconds] {
      if @next_turn(done, standard, either) is some(next) and next.at <= turn.at {
        message = "this rule clashes with the one on line {rule.line}"
        fail Mistake { line: @rules[next.rule].line, message }
      }
    }

    spec earlier = turns
    turns.push(turn)
    prove every i in 0..=earlier.size {
      saving_after(@rules, turns, i) == saving_after(@rules, earlier, i)
    }

    saving = rule.saving.seconds
  }

  turns
}

// A record, so that a claim about any of them covers a list of any length.
spec data FirstTurns { turns: List<Turn> }

// Whether these are the rules' first turns, and they all have a saving until the last, which is
// `last`'s.
spec fn FirstTurns.lead_to(self, last: Rule, rules: [Rule], standard: Offset) -> Bool {
  @turns.size > 0 and is_each_the_next(rules, standard, @turns) and every i, turn in @turns {
    rule = rules[turn.rule]
    if i == @turns.size - 1 { rule == last } else { rule.saving != Saving {} }
  }
}

// The rule that first puts a zone with this standard offset on standard time. Its letters also name
// the time before any rule.
pub fn RuleSet.first_standard_rule(self, standard: Offset) -> Rule? {
  claim if result is some(first) {
    first.saving == Saving {}
      and any opening: FirstTurns { opening.lead_to(first, @rules, standard) }
  }

  claim if result is none {
    every each: Occurrence {
      if applies(@rules, each.rule, each.year) { @rules[each.rule].saving != Saving {} }
    }
  }

  claim never panics
  claim terminates

  spec var turns = List<Turn>()
  var done: List<Size> = @queues.map(_ => 0), saving: Offset = 0
  while @next_turn(done, standard, saving) is some(turn) {
    invariant @has_done(done, turns)
    invariant saving == saving_after(@rules, turns, turns.size)
    invariant is_each_the_next(@rules, standard, turns)
    invariant every each in turns { @rules[each.rule].saving != Saving {} }
    decreases (@queues[0].size - done[0])
      + (@queues[1].size - done[1])
      + (@queues[2].size - done[2])

    proof nothing_is_due_sooner(self, done, turns, standard, turn.at)
    spec earlier = turns
    spec turns += [turn]
    prove every i in 0..=earlier.size {
      saving_after(@rules, turns, i) == saving_after(@rules, earlier, i)
    }

    prove is_each_the_next(@rules, standard, turns)
    rule = @rules[turn.rule]
    if rule.saving == Saving {} { return rule }

    done[Int(rule.timing.basis)] += 1
    saving = rule.saving.seconds
  }

  none
}
