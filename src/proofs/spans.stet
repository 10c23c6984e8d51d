// Why the spans that compile.stet builds are the ones that meaning.stet describes.

part of compile

// Whether the changes are in order, after the era's start and before its end.
spec fn Span.fits(self, era: Era, start: Start?) -> Bool {
  timeline.is_in_order(@changes)
    and (@end is none) == (era.until is none)
    and every change in @changes {
      (if start is some(opening) { opening.at < change.at })
        and (if @end is some(end) { change.at < end })
    }
}

// Whether the first `included` turns are those that the era begins with, and each change is one
// of the next.
spec fn is_split_at(
  included: Int,
  changes: [Change],
  era: Era,
  set: RuleSet,
  start: Start?,
  turns: [Turn],
) -> Bool {
  0 <= included <= turns.size - changes.size
    and (every j in 0..included {
      start is some(opening) and was_reached(opening, era, set, turns, j)
    })
    and (if start is some(opening) and changes.size > 0 {
      not was_reached(opening, era, set, turns, included)
    })
    and every k, change in changes {
      change.at == turns[included + k].at
        and is_set_after(change.setting.value, era, set, turns, included + k + 1)
    }
}

spec fn Span.is_built_from(self, era: Era, set: RuleSet, start: Start?, turns: [Turn]) -> Bool {
  included = turns.size - @changes.size
  is_split_at(included, @changes, era, set, start, turns)
    and is_set_after(@first.value, era, set, turns, included)
}

// Adding a line leaves the earlier ones as they were.
proof fn joins_one_more(
  before: Timeline,
  zone: Timeline,
  spans: [Span],
  span: Span,
  eras: [Era],
  rule_sets: RuleSets,
  start: Start,
) {
  require 0 < spans.size < eras.size and is_joined_from(before, spans, eras, rule_sets)
  require start_of(spans, spans.size) == some(start)
  require every each in spans { each.end is some(end) and end <= start.at }
  require span.is_for(eras[spans.size], rule_sets, start)
  require if span.end is some(end) { start.at < end }
  require every instant: Instant {
    zone.setting_at(instant)
      == if instant < start.at { before.setting_at(instant) } else { span.setting_at(instant) }
  }

  claim is_joined_from(zone, spans + [span], eras, rule_sets)

  prove every i in 0..=spans.size { start_of(spans + [span], i) == start_of(spans, i) }
}

proof fn joined_spans_are_as_written(
  zone: Timeline,
  spans: [Span],
  eras: [Era],
  rule_sets: RuleSets,
) {
  require spans.size == eras.size <= Size.max_items()
    and is_joined_from(zone, spans, eras, rule_sets)
  claim is_as_written(zone, eras, rule_sets) by { unfold is_as_written(zone, eras, rule_sets) }
}
