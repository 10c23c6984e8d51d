// Turns a rules file into a timeline for each zone, with every change to the end of 9999.

import ./calendar { Offset }
import ./fields { Saving }
import ./source { Era, Mistake }
import ./timeline { Change, Setting, Timeline }

const max_abbreviation_size = 16
const abbreviation_bytes = ascii_set_where(c => c.is_letter() or c.is_digit() or c is '+' | '-')

fn mistake(era: Era, message: Str) -> Mistake { Mistake { line: era.line, message } }

// Writes an offset as +01, +0545 or -002521, whichever is shortest.
fn offset_name(offset: Offset) -> Text {
  seconds = offset.abs()
  var name = "{if offset < 0 { "-" } else { "+" }}{(seconds / 3600).zero_pad(2)}"
  if seconds % 3600 != 0 { name.add((seconds / 60 % 60).zero_pad(2)) }
  if seconds % 60 != 0 { name.add((seconds % 60).zero_pad(2)) }
  name
}

fn setting_of(era: Era, saving: Saving) -> Frozen<Setting> {
  offset =
    Offset.of(era.standard + saving.seconds) else fail mistake(era, "the offset reaches 24 hours")
  abbreviation: Text = match era.format.cut('/') {
    (standard, some(daylight)) => if saving.is_daylight { daylight } else { standard }
    (_, none) => era.format.replace("%z", offset_name(offset))
  }

  if not 1 <= abbreviation.size <= max_abbreviation_size
      or not abbreviation.bytes.all(byte => abbreviation_bytes.has(byte)) {
    fail mistake(
      era,
      "'{abbreviation}' isn't 1 to {max_abbreviation_size} letters, digits and signs",
    )
  }

  Frozen.of(Setting { offset, abbreviation, is_daylight: saving.is_daylight })
}

// An era ends by its own clocks, so that depends on the saving that's in force by then.
fn end_of(era: Era, saving: Saving) -> Int? {
  until = try era.until
  until.schedule.instant_in(until.year, era.standard, saving.seconds)
}

// What the clocks do during one era.
type Span { first: Frozen<Setting>, end: Int? }

fn span_of(era: Era) -> Span {
  Span { first: setting_of(era, era.saving), end: end_of(era, era.saving) }
}

// Leaves out a change that alters nothing, or that's after the last instant.
fn record(edit zone: Timeline, take change: Change) {
  if change.at > calendar.last_instant or change.setting.value == zone.setting_at(change.at) {
    return
  }

  if not zone.add(change) { panic("changes are recorded in order") }
}

fn compile_zone(eras: [Era]) -> Timeline {
  var span = span_of(eras[0]), zone = Timeline(span.first)
  for era in eras[1..] {
    start = span.end else panic("an era that's continued has an end")
    span = span_of(era)
    if span.end is some(end) and end <= start {
      fail mistake(era, "this line ends before it begins")
    }

    record(edit zone, Change { at: start, setting: span.first })
  }

  zone
}

pub type Zones = Map<Text, Timeline>

pub fn compile(text: Str) -> Zones fails Mistake {
  var zones: Zones = Map()
  for name, eras in source.parse(text).zones { zones[name] = compile_zone(eras) }
  zones
}
