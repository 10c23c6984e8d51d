// What a rules file means, for the claims in compile.stet. None of this runs.

part of compile

// Whether a setting is an era's standard time plus this saving.
spec fn is_set_to(setting: Setting, era: Era, saving: Saving, letters: Text?) -> Bool {
  setting.offset == era.standard + saving.seconds
    and setting.is_daylight == saving.is_daylight
    and setting.abbreviation == spell(era.format, setting.offset, saving.is_daylight, letters)
}

// Whether a setting is the one that an era has after the first `count` turns of its rules.
spec fn is_set_after(setting: Setting, era: Era, set: RuleSet, turns: [Turn], count: Int) -> Bool {
  turn = turns.get(count - 1)
    else return is_set_to(setting, era, Saving {}, set.first_standard_rule(era.standard)?.letters)
  set.rules.get(turn.rule) is some(rule) and is_set_to(setting, era, rule.saving, rule.letters)
}

// Whether a turn's time had come when the era began, in universal time or on the wall clock.
spec fn was_reached(start: Start, era: Era, set: RuleSet, turns: [Turn], i: Int) -> Bool {
  turn = turns.get(i) else return false
  wall_time = turn.at + era.standard + rule_set.saving_after(set.rules, turns, i)
  turn.at <= start.at or wall_time <= start.at + start.offset_before
}

// The setting of the latest change at or before an instant, if there is one.
spec fn latest(changes: [Change], instant: Int, otherwise: Setting) -> Setting {
  i = changes.find_last_where(change => change.at <= instant) else return otherwise
  changes[i].setting.value
}

spec fn Span.setting_at(self, instant: Int) -> Setting { latest(@changes, instant, @first.value) }

spec fn Span.covers(self, start: Start?, instant: Int) -> Bool {
  (if start is some(opening) { opening.at <= instant }) and if @end is some(end) { instant < end }
}

// Whether a turn has taken effect by an instant in the era. One that's due as the era ends never
// does.
spec fn Span.has_had(
  self,
  era: Era,
  set: RuleSet,
  start: Start?,
  turns: [Turn],
  i: Int,
  instant: Int,
) -> Bool {
  turn = turns.get(i) else return false
  (if @end is some(end) { turn.at < end })
    and (turn.at <= instant
      or (start is some(opening) and every j in 0..=i { was_reached(opening, era, set, turns, j) }))
}

// Whether these are the times at which an era's rules take effect, and at each instant the span
// has the setting of the latest one so far.
spec fn Span.obeys(self, era: Era, set: RuleSet, start: Start?, turns: [Turn]) -> Bool {
  rule_set.is_in_order(turns)
    and rule_set.is_each_the_next(set.rules, era.standard, turns)
    and rule_set.stops_at(set.rules, era.standard, turns, era.until)
    and (if era.until is some(until) {
      @end is some(end)
        and end == rule_set.end_after(set.rules, era.standard, turns, turns.size, until)
    })
    and every instant: Int {
      every count in 0..=turns.size {
        if @covers(start, instant)
            and (count == 0 or @has_had(era, set, start, turns, count - 1, instant))
            and not @has_had(era, set, start, turns, count, instant) {
          is_set_after(@setting_at(instant), era, set, turns, count)
        }
      }
    }
}

// Whether a span is what one line of a zone says.
spec fn Span.is_for(self, era: Era, rule_sets: RuleSets, start: Start?) -> Bool {
  (@end is none) == (era.until is none) and match era.savings {
    :fixed(saving) => @changes.is_empty()
      and is_set_to(@first.value, era, saving, none)
      and if era.until is some(until) {
        @end == some(until.timing.instant_in(until.year, era.standard, saving.seconds))
      }
    :ruled(name) => rule_sets.get(name) is some(set)
      and any turns: List<Turn> { @obeys(era, set, start, turns) }
  }
}

// Each line begins when the one before it ends. The first has always been in force.
spec fn start_of(spans: [Span], i: Int) -> Start? {
  before = try spans.get(i - 1)
  at = try before.end
  Start { at, offset_before: before.setting_at(at).offset }
}

// Whether each span is what its line says, and the zone has its setting for as long as it lasts.
spec fn is_joined_from(zone: Timeline, spans: [Span], eras: [Era], rule_sets: RuleSets) -> Bool {
  spans.size <= eras.size and every i, span in spans {
    start = start_of(spans, i)
    span.is_for(eras[i], rule_sets, start)
      and (if start is some(opening) and span.end is some(end) { opening.at < end })
      and every instant: Instant {
        if span.covers(start, instant) { zone.setting_at(instant) == span.setting_at(instant) }
      }
  }
}

// Whether a timeline is what a zone's lines say, at every instant.
spec fn is_as_written(zone: Timeline, eras: [Era], rule_sets: RuleSets) -> Bool {
  opaque

  any spans: List<Span> {
    spans.size == eras.size and is_joined_from(zone, spans, eras, rule_sets)
  }
}

// Whether each UNTIL names a later date and time than the one before. At an offset of 0, every
// clock reads the same.
spec fn ends_in_order(eras: [Era]) -> Bool {
  every i in 1..eras.size {
    if eras[i - 1].until is some(before) and eras[i].until is some(until) {
      before.timing.instant_in(before.year, 0, 0) < until.timing.instant_in(until.year, 0, 0)
    }
  }
}
