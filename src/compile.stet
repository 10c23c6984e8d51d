// Turns a rules file into a timeline for each zone, with every change to the end of 9999.
//
// `load` takes a file through these steps in order, and refuses it at the first mistake:
// 1. `intact.text_of` checks its bytes.
// 2. `source.parse` reads its lines.
// 3. `check_set_names`, in set_names.stet, looks for missing sets of rules, and then unused ones.
// 4. `compile_zone` follows each zone's lines and rules, within the limits in timeline.stet.
// 5. `add_links`, in links.stet, follows each link to its zone.

part set_names, links, meaning, proofs/spans

import ./calendar { Instant, Offset, UnixSecond }
import ./fields { Saving }
import ./intact
import ./rule_set { RuleSet, Turn }
import ./source { Era, Link, Mistake, Source }
import ./timeline { Abbreviation, Change, Setting, Timeline, max_abbreviation_size }

// A link shares its zone's timeline.
pub type Zones = Map<Text, Frozen<Timeline>>

pub fn load(file: [u8]) -> Zones fails Mistake { compile(intact.text_of(file)) }

// Takes a file's text through steps 2 to 5.
pub fn compile(text: Str) -> Zones fails Mistake {
  // Every file is either compiled, or refused with one of its lines.
  claim never panics
  claim terminates
  claim if fails mistake { 1 <= mistake.line <= max(text.lines().size, 1) }

  // A file is never served in part.
  claim if succeeds {
    source.parse(text) returns parsed and every name: Text {
      result.has(name) == (parsed.zones.has(name) or parsed.links.has(name))
    }
  }

  // No rule is lost under a name that no zone has for it.
  claim if succeeds and source.parse(text) returns parsed {
    every name, _ in parsed.rule_sets { is_used(parsed, name) }
  }

  // Each zone's lines move on through the calendar, as they're written.
  claim if succeeds and source.parse(text) returns parsed {
    every _, eras in parsed.zones { ends_in_order(eras) }
  }

  // At every instant, a zone has the setting that its lines and rules say, and so do its links.
  claim if succeeds and source.parse(text) returns parsed {
    every name, eras in parsed.zones {
      is_as_written(result[name].value, eras, rule_sets_of(parsed))
    }
  }

  claim if succeeds and source.parse(text) returns parsed {
    every name, link in parsed.links {
      result.has(link.target) and result[name] == result[link.target]
    }
  }

  parsed = source.parse(text)
  check_set_names(parsed)
  rule_sets = rule_sets_of(parsed)
  var zones: Zones = Map()
  for name, eras in parsed.zones {
    invariant every each: Text {
      zones.has(each) == (parsed.zones.has(each) and not _rest.has(each))
    }

    invariant every each, zone in zones { is_as_written(zone.value, parsed.zones[each], rule_sets) }
    invariant every each, _ in zones { ends_in_order(parsed.zones[each]) }

    zones[name] = Frozen.of(compile_zone(eras, rule_sets))
  }

  add_links(edit zones, parsed)
  prove every name, eras in parsed.zones { is_as_written(zones[name].value, eras, rule_sets) }
  zones
}

fn mistake(era: Era, message: Str) -> Mistake { Mistake { line: era.line, message } }

// Writes an offset as +01, +0545 or -002521, whichever is shortest.
fn offset_name(offset: Offset) -> Text {
  seconds = offset.abs()
  var name = "{if offset < 0 { "-" } else { "+" }}{(seconds / 3600).zero_pad(2)}"
  if seconds % 3600 != 0 { name.add((seconds / 60 % 60).zero_pad(2)) }
  if seconds % 60 != 0 { name.add((seconds % 60).zero_pad(2)) }
  name
}

// With no letters, a %s in the format stays as it is, and is refused.
fn spell(format: Str, offset: Offset, is_daylight: Bool, letters: Text?) -> Text {
  match format.cut('/') {
    (standard, some(daylight)) => if is_daylight { daylight } else { standard }
    (_, none) => format.replace("%z", offset_name(offset)).replace("%s", letters else "%s")
  }
}

fn setting_of(era: Era, saving: Saving, letters: Text?) -> Frozen<Setting> {
  claim if succeeds { is_set_to(result.value, era, saving, letters) }
  claim if fails mistake { mistake.line == era.line }

  offset =
    Offset.of(era.standard + saving.seconds) else fail mistake(era, "the offset reaches 24 hours")
  spelled = spell(era.format, offset, saving.is_daylight, letters)
  abbreviation = Abbreviation.of(spelled) else fail mistake(
    era,
    "'{spelled}' isn't 1 to {max_abbreviation_size} letters, digits and signs",
  )
  Frozen.of(Setting { offset, abbreviation, is_daylight: saving.is_daylight })
}

// What the clocks do during one era.
type Span { first: Frozen<Setting>, changes: List<Change> = [], end: UnixSecond? }

// When an era begins, and the offset that the era before it ended with.
type Start { at: UnixSecond, offset_before: Offset }

// Whether a rule has already taken effect when an era begins at this offset. If the era sets the
// clocks back, that includes a rule whose time they had already reached. So a place that moves one
// zone west as summer time begins leaves its clocks alone, and doesn't change them twice.
fn Start.includes(self, turn_at: Int, offset: Int) -> Bool {
  turn_at <= @at + max(@offset_before - offset, 0)
}

// Returns none after a zone's last era.
fn Span.next_start(self) -> Start? {
  last = @changes.last()?.setting.offset else @first.offset
  Start { at: try @end, offset_before: last }
}

// What the clocks do as these turns take effect.
fn span_through(era: Era, set: RuleSet, start: Start?, turns: [Turn], end: UnixSecond?) -> Span {
  proved require every turn in turns { turn.rule < set.rules.size }
  claim if succeeds {
    result.end == end and result.is_built_from(era, set, start, turns)
  }

  claim if fails mistake { mistake.line == era.line }

  var saving = Saving {}, letters: Text? = set.first_standard_rule(era.standard)?.letters
  var changes = List<Change>(), settings = Map<Size, Frozen<Setting>>()
  for i, turn in turns {
    spec included = i - changes.size

    invariant included >= 0 and is_split_at(included, changes, era, set, start, turns)
    invariant if included == 0 {
      saving == Saving {} and letters == set.first_standard_rule(era.standard)?.letters
    } else {
      saving == set.rules[turns[included - 1].rule].saving
        and letters == some(set.rules[turns[included - 1].rule].letters)
    }

    invariant every position, setting in settings {
      position < set.rules.size
        and is_set_to(setting.value, era, set.rules[position].saving, set.rules[position].letters)
    }

    rule = set.rules[turn.rule]
    if changes.is_empty()
        and start is some(opening)
        and opening.includes(turn.at, era.standard + saving.seconds) {
      saving = rule.saving
      letters = rule.letters
    } else {
      setting =
        settings.get_or_insert_by(turn.rule, () => setting_of(era, rule.saving, rule.letters))
      changes.push(Change { at: turn.at, setting })
    }
  }

  Span { first: setting_of(era, saving, letters), changes, end }
}

fn ruled_span(era: Era, set: RuleSet, start: Start?) -> Span {
  claim if succeeds { result.fits(era, start) }
  claim if succeeds {
    any turns: List<Turn> { result.obeys(era, set, start, turns) }
  }

  claim if fails mistake {
    mistake.line == era.line or set.rules.any(rule => rule.line == mistake.line)
  }

  turns = set.turns(era.standard, era.until)
  last_saving = if turns.last() is some(last) { set.rules[last.rule].saving.seconds } else { 0 }
  end = era.until?.instant(era.standard, last_saving)

  // The last rule may have moved the clocks forward to the era's end, or even over it.
  var count = turns.size
  if end is some(at) and turns.last() is some(last) and last.at >= at {
    if last.at > at {
      fail mistake(era, "this line ends at a time that its rules skip")
    }

    count -= 1
  }

  span = span_through(era, set, start, turns[..count], end)
  prove span.obeys(era, set, start, turns)
  span
}

type RuleSets = Map<Text, RuleSet>

fn rule_sets_of(parsed: Source) -> RuleSets {
  claim every name: Text { result.has(name) == parsed.rule_sets.has(name) }
  claim every name, set in result { parsed.rule_sets.get(name) == some(set.rules) }

  var rule_sets: RuleSets = Map()
  for name, rules in parsed.rule_sets { rule_sets[name] = RuleSet(rules) }
  rule_sets
}

fn span_of(era: Era, rule_sets: RuleSets, start: Start?) -> Span {
  proved require if era.savings is :ruled(name) { rule_sets.has(name) }
  claim if succeeds {
    result.is_for(era, rule_sets, start) and result.fits(era, start)
  }

  match era.savings {
    :fixed(saving) => Span {
      first: setting_of(era, saving, none),
      end: era.until?.instant(era.standard, saving.seconds),
    }
    :ruled(name) => ruled_span(era, rule_sets[name], start)
  }
}

// Leaves out a change that alters nothing, or that's after the last instant.
fn record(edit zone: Timeline, era: Era, take change: Change) {
  proved require every earlier in zone.changes { earlier.at < change.at }
  claim zone.changes == old zone.changes or zone.changes == old zone.changes + [old change]
  claim if succeeds {
    every instant: Instant {
      zone.setting_at(instant)
        == if instant < (old change).at {
          (old zone).setting_at(instant)
        } else {
          (old change).setting.value
        }
    }
  }

  claim if fails mistake { mistake.line == era.line }

  if change.at > calendar.last_instant or change.setting.value == zone.setting_at(change.at) {
    return
  }

  zone.add(change) catch e { fail mistake(era, e.message) }
}

fn record_all(edit zone: Timeline, era: Era, take changes: List<Change>) {
  proved require timeline.is_in_order(changes)
  proved require every earlier in zone.changes {
    every change in changes { earlier.at < change.at }
  }

  claim every each in zone.changes { (old zone.changes).has(each) or (old changes).has(each) }
  claim if succeeds {
    every instant: Instant {
      zone.setting_at(instant) == latest(old changes, instant, (old zone).setting_at(instant))
    }
  }

  claim if fails mistake { mistake.line == era.line }
  claim never panics

  for change in take changes { record(edit zone, era, change) }
}

fn compile_zone(eras: [Era], rule_sets: RuleSets) -> Timeline {
  proved require source.is_chained(eras, false)
  proved require every era in eras {
    if era.savings is :ruled(name) { rule_sets.has(name) }
  }

  claim if succeeds {
    is_as_written(result, eras, rule_sets) and ends_in_order(eras)
  }

  claim if fails mistake {
    eras.any(era => era.line == mistake.line)
      or any _, set in rule_sets { set.rules.any(rule => rule.line == mistake.line) }
  }

  claim never panics

  opening = span_of(eras[0], rule_sets, none)
  spec var spans: List<Span> = [opening]
  var next_start = opening.next_start(), zone = Timeline(opening.first)
  record_all(edit zone, eras[0], opening.changes)
  for i in 1..eras.size {
    invariant spans.size == i and is_joined_from(zone, spans, eras, rule_sets)
    invariant ends_in_order(eras[..i])
    invariant next_start == start_of(spans, i) and (next_start is none) == (i == eras.size)
    invariant if next_start is some(start) {
      (every change in zone.changes { change.at < start.at })
        and every each in spans { each.end is some(end) and end <= start.at }
    }

    era = eras[i]
    start = next_start else panic("an era that's continued has an end")
    span = span_of(era, rule_sets, start)
    if span.end is some(end) and end <= start.at {
      fail mistake(era, "this line ends before it begins")
    }

    // If the clocks go back as a line begins, it can last a while even with a copied UNTIL.
    if era.until is some(until) and eras[i - 1].until is some(last) and not until.is_after(last) {
      fail mistake(era, "this line's UNTIL isn't later than the one before")
    }

    spec before = zone
    spec whole = span
    next_start = span.next_start()
    record(edit zone, era, Change { at: start.at, setting: span.first })
    record_all(edit zone, era, span.changes)
    proof joins_one_more(before, zone, spans, whole, eras, rule_sets, start)
    spec spans += [whole]
  }

  proof joined_spans_are_as_written(zone, spans, eras, rule_sets)
  zone
}
