// Why the spans that compile.stet builds are the ones that meaning.stet describes.

part of compile

// Whether the changes are in order, after the era's start and before its end.
spec fn Span.fits(self, era: Era, start: Start?) -> Bool {
  timeline.is_in_order(@changes)
    and (@end is none) == (era.until is none)
    and every change in @changes {
      (if start is some(opening) { opening.at < change.at })
        and (if @end is some(end) { change.at < end })
    }
}

// Whether the first `included` firings are those that the era begins with, and each change is one
// of the next.
spec fn is_split_at(
  included: Int,
  changes: [Change],
  era: Era,
  set: RuleSet,
  start: Start?,
  firings: [Firing],
) -> Bool {
  0 <= included <= firings.size - changes.size
    and (every j in 0..included {
      start is some(opening) and was_reached(opening, era, set, firings, j)
    })
    and (if start is some(opening) and changes.size > 0 {
      not was_reached(opening, era, set, firings, included)
    })
    and every k, change in changes {
      change.at == firings[included + k].at
        and is_set_after(change.setting.value, era, set, firings, included + k + 1)
    }
}

spec fn Span.is_built_from(self, era: Era, set: RuleSet, start: Start?, firings: [Firing]) -> Bool {
  included = firings.size - @changes.size
  is_split_at(included, @changes, era, set, start, firings)
    and is_set_after(@first.value, era, set, firings, included)
}

// `kept` is the firings that come before the span's end.
proof fn a_built_span_obeys(
  span: Span,
  era: Era,
  set: RuleSet,
  start: Start?,
  firings: [Firing],
  kept: [Firing],
) {
  require rule_set.is_in_order(firings)
  require kept.size <= firings.size and kept == firings[..kept.size]
  require every i, firing in firings {
    (i < kept.size) == if span.end is some(end) { firing.at < end } else { true }
  }

  require span.is_built_from(era, set, start, kept)
  claim every instant: Int {
    every count in 0..=firings.size {
      if span.covers(start, instant)
          and (count == 0 or span.has_had(era, set, start, firings, count - 1, instant))
          and not span.has_had(era, set, start, firings, count, instant) {
        is_set_after(span.setting_at(instant), era, set, firings, count)
      }
    }
  }
}
