// What several files of tests share.
import time
import ./calendar { Offset }
import ./compile { Zones }
import ./intact
import ./protocol
import ./timeline { Change, Setting, Timeline }

const sample_file: [u8] = embed "../zones.txt"

pub fn sample_rules() -> Text { intact.text_of(sample_file) }

// Sends a padded request under a tag, and returns the lines of the reply without that tag.
pub fn ask(zones: Zones, request: Str) -> List<Text> {
  reply = protocol.reply_to(zones, "1 {request}".pad_end(300)) else panic("a request is answered")
  expect reply.starts_with("1 ")
  reply[2..].lines().map(line => "{line}")
}

pub fn setting(offset: Offset) -> Frozen<Setting> {
  Frozen.of(Setting { offset, abbreviation: "X", is_daylight: false })
}

// Starts at offset 0. Each pair is a change's instant and its new offset.
pub fn timeline_of(changes: [(Int, Offset)]) -> Timeline {
  var zone = Timeline(setting(0))
  for (at, offset) in changes { zone.add(Change { at, setting: setting(offset) }) }
  zone
}

// Each line differs from the one before in its abbreviation alone.
pub fn numbered(line: Int) -> Text { "0 - A{line}" }

// A rules file with one zone, Z, which has a line for each UNTIL and then a last one. `clocks`
// gives the STDOFF, RULES and FORMAT of each line, counting from 0.
pub fn zone_changing_at(untils: [Text], clocks: fn(Int) -> Text = numbered) -> Text {
  var text = "Zone Z "
  for i, until in untils { text.add("{clocks(i)} {until}\n") }
  text + "{clocks(untils.size)}\n"
}

// Sets the clocks back by a minute each minute, with every field of a reply at its longest.
pub fn zone_that_keeps_going_back(changes: Int) -> Text {
  untils = List.filled_by(changes, i => "9000 Jan 1 0:{i}u")
  zone_changing_at(untils, i => "-23:{i} - ABCDEFGHIJKLMNOP")
}

// Skips an hour from 02:00 on the first two days of every month, which takes 48 changes a year.
pub fn busy_zone() -> Text {
  var text = ""
  for month in time.month_names {
    for day in [1, 2] {
      text.add("R X 0 max - {month} {day} 2 1 D\nR X 0 max - {month} {day} 5 0 S\n")
    }
  }

  text + "Z A 0 X A%sT\n"
}
