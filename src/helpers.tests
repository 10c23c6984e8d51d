// What several files of tests share.
import ./calendar { Offset }
import ./compile { Zones }
import ./protocol
import ./timeline { Change, Setting, Timeline }

// Sends a padded request under a tag, and returns the lines of the reply without that tag.
pub fn ask(zones: Zones, request: Str) -> List<Text> {
  reply = protocol.reply_to(zones, "1 {request}".pad_end(300)) else panic("a request is answered")
  expect reply.starts_with("1 ")
  reply[2..].lines().map(line => "{line}")
}

pub fn setting(offset: Offset) -> Frozen<Setting> {
  Frozen.of(Setting { offset, abbreviation: "X", is_daylight: false })
}

// Starts at offset 0. Each pair is a change's instant and its new offset.
pub fn timeline_of(changes: [(Int, Offset)]) -> Timeline {
  var zone = Timeline(setting(0))
  for (at, offset) in changes { zone.add(Change { at, setting: setting(offset) }) }
  zone
}

// Each line differs from the one before in its abbreviation alone.
pub fn numbered(line: Int) -> Text { "0 - A{line}" }

// A rules file with one zone, Z, which has a line for each UNTIL and then a last one. `clocks`
// gives the STDOFF, RULES and FORMAT of each line, counting from 0.
pub fn zone_changing_at(untils: [Text], clocks: fn(Int) -> Text = numbered) -> Text {
  var text = "Zone Z "
  for i, until in untils { text.add("{clocks(i)} {until}\n") }
  text + "{clocks(untils.size)}\n"
}
