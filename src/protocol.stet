// Reads a request from a datagram, and writes its reply. README.md describes both.

import ./calendar { Instant, LocalTime, Offset }

pub const max_datagram_size = 1200
const max_tag_size = 16

pub type Zones = Map<Text, Offset>

type Command = local

table Refusal  | code: Str {
  bad_request  | "bad-request"
  unknown_zone | "unknown-zone"
  bad_time     | "bad-time"
  out_of_range | "out-of-range"
}

// The tag is the caller's own word, which lets it match a reply to its request.
fn is_tag(word: Str) -> Bool {
  word.size <= max_tag_size and word.bytes.all(byte => byte.is_letter() or byte.is_digit())
}

fn read_instant(word: Str) -> Instant fails Refusal {
  seconds = word.to_int() else fail :bad_time
  Instant.of(seconds) else fail :out_of_range
}

fn answer(zones: Zones, command: Command, arguments: [Str]) -> Text fails Refusal {
  [name, time] = arguments else fail :bad_request
  offset = zones.get(name) else fail :unknown_zone
  match command {
    :local => {
      local = LocalTime.at(read_instant(time), offset) else fail :out_of_range
      "ok {local.format()} {offset}\n"
    }
  }
}

// Returns none unless the datagram begins with a tag and a command. No reply begins that way, so a
// forged sender can't set two servers answering each other forever.
pub fn reply_to(zones: Zones, datagram: [u8]) -> Text? {
  words = (try datagram.utf8()).words().list()
  [tag, verb, ..] = words[..] else return none
  if not is_tag(tag) { return none }
  command = try Command.from_name(verb)
  body = answer(zones, command, words[2..]) catch refusal { "error {refusal.code}\n" }
  "{tag} {body}"
}
