// Why merging the three queues gives each rule its turn.

part of rule_set

spec fn belongs(rules: [Rule], basis: Int, each: Occurrence) -> Bool {
  applies(rules, each.rule, each.year) and Int(rules[each.rule].timing.basis) == basis
}

// Whether a queue has each occurrence of the rules with this basis once, in order, and no others.
spec fn is_queue_of(rules: [Rule], basis: Int, queue: [Occurrence]) -> Bool {
  (every each in queue { belongs(rules, basis, each) })
    and (every each: Occurrence {
      if belongs(rules, basis, each) { queue.has(each) }
    })
    and every i in 0..queue.size {
      every j in i + 1..queue.size {
        queue[i] != queue[j]
          and instant_of(rules, queue[i], 0, 0) <= instant_of(rules, queue[j], 0, 0)
      }
    }
}

// Whether the turns are those at the front of each queue, as many as `done` says.
spec fn RuleSet.has_done(self, done: [Size], turns: [Turn]) -> Bool {
  done.size == @queues.size and every basis, queue in @queues {
    done[basis] <= queue.size
      and every k, each in queue { has_had_turn(turns, turns.size, each) == (k < done[basis]) }
  }
}

// It's enough to look at the next occurrence in each queue.
proof fn nothing_is_due_sooner(
  set: RuleSet,
  done: [Size],
  turns: [Turn],
  standard: Offset,
  at: Int,
) {
  require set.has_done(done, turns)

  spec saving = saving_after(set.rules, turns, turns.size)

  require every basis, queue in set.queues {
    if done[basis] < queue.size {
      at <= instant_of(set.rules, queue[done[basis]], standard, saving)
    }
  }

  claim not is_any_due(set.rules, standard, turns, turns.size, at)

  prove every each: Occurrence {
    if applies(set.rules, each.rule, each.year) and not has_had_turn(turns, turns.size, each) {
      at <= instant_of(set.rules, each, standard, saving)
    }
  } by {
    basis = Int(set.rules[each.rule].timing.basis)
    queue = set.queues[basis]
    prove queue.has(each)
    if queue.find(each) is some(k) {
      prove k >= done[basis]
      prove instant_of(set.rules, queue[done[basis]], 0, 0) <= instant_of(set.rules, each, 0, 0)
      prove instant_of(set.rules, queue[done[basis]], standard, saving)
        <= instant_of(set.rules, each, standard, saving)
    }
  }
}
