// Turns a rules file into a timeline for each zone, with every change to the end of 9999.

import ./calendar { Offset }
import ./fields { Saving }
import ./rule_set { RuleSet }
import ./source { Era, Mistake }
import ./timeline { Change, Setting, Timeline }

// A local time can recur once for each change within a day of it, and one reply lists them all.
const max_changes_in_two_days = 20

const max_abbreviation_size = 16
const abbreviation_bytes = ascii_set_where(c => c.is_letter() or c.is_digit() or c is '+' | '-')

fn mistake(era: Era, message: Str) -> Mistake { Mistake { line: era.line, message } }

// Writes an offset as +01, +0545 or -002521, whichever is shortest.
fn offset_name(offset: Offset) -> Text {
  seconds = offset.abs()
  var name = "{if offset < 0 { "-" } else { "+" }}{(seconds / 3600).zero_pad(2)}"
  if seconds % 3600 != 0 { name.add((seconds / 60 % 60).zero_pad(2)) }
  if seconds % 60 != 0 { name.add((seconds % 60).zero_pad(2)) }
  name
}

// With no letters, a %s in the format stays as it is, and is refused.
fn setting_of(era: Era, saving: Saving, letters: Str?) -> Frozen<Setting> {
  offset =
    Offset.of(era.standard + saving.seconds) else fail mistake(era, "the offset reaches 24 hours")
  abbreviation: Text = match era.format.cut('/') {
    (standard, some(daylight)) => if saving.is_daylight { daylight } else { standard }
    (_, none) => era.format.replace("%z", offset_name(offset)).replace("%s", letters else "%s")
  }

  if not 1 <= abbreviation.size <= max_abbreviation_size
      or not abbreviation.bytes.all(byte => abbreviation_bytes.has(byte)) {
    fail mistake(
      era,
      "'{abbreviation}' isn't 1 to {max_abbreviation_size} letters, digits and signs",
    )
  }

  Frozen.of(Setting { offset, abbreviation, is_daylight: saving.is_daylight })
}

// What the clocks do during one era.
type Span { first: Frozen<Setting>, changes: List<Change> = [], end: Int? }

// When an era begins, and the offset that the era before it ended with.
type Start { at: Int, offset_before: Offset }

// Whether a rule has already taken effect when an era begins at this offset. If the era sets the
// clocks back, that includes a rule whose time they had already reached. So a place that moves one
// zone west as summer time begins leaves its clocks alone, and doesn't change them twice.
fn Start.includes(self, firing_at: Int, offset: Int) -> Bool {
  firing_at <= @at + max(@offset_before - offset, 0)
}

fn ruled_span(era: Era, set: RuleSet, start: Start?) -> Span {
  var firings = set.firings(era.standard, era.until)
  last_saving = if firings.last() is some(last) { set.rules[last.rule].saving.seconds } else { 0 }
  end = era.until?.instant(era.standard, last_saving)

  // The last rule may have moved the clocks forward to the era's end, or even over it.
  if end is some(at) and firings.last() is some(last) and last.at >= at {
    if last.at > at {
      fail mistake(era, "this line ends at a time that its rules skip")
    }

    _ = firings.pop()
  }

  var saving = Saving {}, letters: Text? = set.first_standard_rule()?.letters
  var changes = List<Change>(), settings = Map<Size, Frozen<Setting>>()
  for firing in firings {
    rule = set.rules[firing.rule]
    if changes.is_empty()
        and start is some(opening)
        and opening.includes(firing.at, era.standard + saving.seconds) {
      saving = rule.saving
      letters = rule.letters
    } else {
      setting =
        settings.get_or_insert_by(firing.rule, () => setting_of(era, rule.saving, rule.letters))
      changes.push(Change { at: firing.at, setting })
    }
  }

  Span { first: setting_of(era, saving, letters), changes, end }
}

type RuleSets = Map<Text, RuleSet>

fn span_of(era: Era, rule_sets: RuleSets, start: Start?) -> Span {
  match era.savings {
    :fixed(saving) => Span {
      first: setting_of(era, saving, none),
      end: era.until?.instant(era.standard, saving.seconds),
    }
    :ruled(name) => {
      set = rule_sets.get(name) else fail mistake(era, "no rule is named {name}")
      ruled_span(era, set, start)
    }
  }
}

// Leaves out a change that alters nothing, or that's after the last instant.
fn record(edit zone: Timeline, era: Era, take change: Change) {
  if change.at > calendar.last_instant or change.setting.value == zone.setting_at(change.at) {
    return
  }

  if zone.changes.get(zone.changes.size - max_changes_in_two_days) is some(earlier)
      and change.at - earlier.at < 2 * calendar.seconds_per_day {
    fail mistake(era, "the clocks change over {max_changes_in_two_days} times in two days")
  }

  if not zone.add(change) { panic("changes are recorded in order") }
}

fn compile_zone(eras: [Era], rule_sets: RuleSets) -> Timeline {
  var span = span_of(eras[0], rule_sets, none), zone = Timeline(span.first)
  for change in span.changes { record(edit zone, eras[0], change) }
  for era in eras[1..] {
    at = span.end else panic("an era that's continued has an end")
    span = span_of(era, rule_sets, Start { at, offset_before: zone.setting_at(at).offset })
    if span.end is some(end) and end <= at { fail mistake(era, "this line ends before it begins") }
    record(edit zone, era, Change { at, setting: span.first })
    for change in span.changes { record(edit zone, era, change) }
  }

  zone
}

// A link shares its zone's timeline.
pub type Zones = Map<Text, Frozen<Timeline>>

pub fn compile(text: Str) -> Zones fails Mistake {
  parsed = source.parse(text)
  var rule_sets: RuleSets = Map(), zones: Zones = Map()
  for name, rules in parsed.rule_sets { rule_sets[name] = RuleSet(rules) }
  for name, eras in parsed.zones { zones[name] = Frozen.of(compile_zone(eras, rule_sets)) }
  for name, link in parsed.links { zones[name] = zones[parsed.follow(link)] }
  zones
}
