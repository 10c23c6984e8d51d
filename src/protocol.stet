// Reads a request from a datagram, and writes its reply. README.md describes both.

part wire, proofs/replies

import ./calendar { Instant, LocalTime }
import ./compile { Zones }
import ./days { Days }
import ./schedule { IfRepeated, IfSkipped, Schedule }
import ./timeline { Setting, Timeline }
import ./timetable { Timetable }

pub const max_datagram_size = 1200
const max_tag_size = 16

// A sender's address can be forged, so a reply is at most this many times its request's size.
const max_growth = 3

// Callers pad their requests with spaces to this many bytes.
const padded_size = 300

// The most that a caller can ask for, so that a reply is within what a padded request allows. A
// firing's line is longer than a change's, so fewer fit.
const max_listed_changes = 20
const max_listed_firings = 14
const default_count = 2

type ChangeCount = Int where 0 <= it <= max_listed_changes
type FiringCount = Int where 0 <= it <= max_listed_firings

type Command = local | utc | next

table Refusal     | code: Str {
  bad_request     | "bad-request"
  unknown_command | "unknown-command"
  unknown_zone    | "unknown-zone"
  bad_days        | "bad-days"
  bad_time        | "bad-time"
  bad_count       | "bad-count"
  out_of_range    | "out-of-range"
}

// The tag is the caller's own word, which lets it match a reply to its request.
fn is_tag(word: Str) -> Bool {
  word.size <= max_tag_size and word.bytes.all(byte => byte.is_letter() or byte.is_digit())
}

fn describe(setting: Setting) -> Text {
  claim result + "\n" == setting_text(setting) and result.size <= 27

  "{setting.offset} {setting.abbreviation} {if setting.is_daylight { "dst" } else { "std" }}"
}

fn line(instant: Int, setting: Setting) -> Text {
  claim result == line_text(instant, setting)
  claim if -99_999_999_999 <= instant <= 999_999_999_999 { result.size <= 41 }

  "{instant} {describe(setting)}\n"
}

fn write_local(zone: Timeline, instant: Instant, count: ChangeCount) -> Text fails Refusal {
  claim if succeeds { result == local_text(zone, instant, count) }
  claim if fails refusal { refusal is :out_of_range and zone.to_local(instant) is none }
  claim if succeeds { fits_after_any_tag(result) }

  local = zone.to_local(instant) else fail :out_of_range
  upcoming = zone.upcoming(instant, count)
  var text = "ok {local.format()} {describe(zone.setting_at(instant))}\n"
  spec heading = text
  prove heading == "ok " + local.format() + " " + setting_text(zone.setting_at(instant))
  for i, change in upcoming.changes {
    invariant text
      == heading + upcoming.changes[..i].flat_map(each => line_text(each.at, each.setting.value))
    invariant text.size <= 51 + 41 * i

    text.add(line(change.at, change.setting.value))
  }

  text.add(if upcoming.has_more { "more\n" } else { "end\n" })
  text
}

fn write_utc(zone: Timeline, local: LocalTime) -> Text {
  claim result == utc_text(zone, local)
  claim fits_after_any_tag(result)

  match zone.to_universal(local) {
    :occurs(instants) => {
      var text = if instants.size == 1 { "unique\n" } else { "repeated\n" }
      for i, instant in instants {
        invariant text.size <= 9 + 41 * i

        text.add(line(instant, zone.setting_at(instant)))
      }

      text
    }
    :skipped(gap) => "skipped {gap.seconds}\n{line(gap.change.at, gap.change.setting.value)}"
  }
}

fn firing_line(zone: Timeline, instant: Instant) -> Text {
  proved require zone.to_local(instant) is not none
  claim result == firing_text(zone, instant) and result.size <= 61

  local = zone.to_local(instant) else panic("a firing is never out of range")
  "{instant} {local.format()} {describe(zone.setting_at(instant))}\n"
}

fn write_next(zone: Timeline, schedule: Schedule, after: Instant, count: FiringCount) -> Text {
  claim result == next_text(zone, schedule, after, count)
  claim fits_after_any_tag(result)

  due = schedule.due(zone, after, count)
  var text = "due\n"
  for i, instant in due.firings {
    invariant text == "due\n" + due.firings[..i].flat_map(each => firing_text(zone, each))
    invariant text.size <= 4 + 61 * i

    text.add(firing_line(zone, instant))
  }

  text.add(if due.has_more { "more\n" } else { "end\n" })
  text
}

fn read_zone(zones: Zones, name: Str) -> read Timeline fails Refusal {
  (zones.get(name) else fail :unknown_zone).value
}

fn read_instant(word: Str) -> Instant fails Refusal {
  seconds = word.to_int() else fail :bad_time
  Instant.of(seconds) else fail :out_of_range
}

fn read_count(word: Str?, limit: Size) -> Size fails Refusal {
  count = (word else return default_count).to_int() else fail :bad_count
  if not 0 <= count <= limit { fail :bad_count }
  count
}

// Each command reads its words, and then has its answer written. The first check to fail decides
// the error, so moving a check changes what callers are told.

fn answer_local(zones: Zones, arguments: [Str]) -> Text fails Refusal {
  spec expected = local_answer(zones, arguments)
  claim if succeeds { result == expected and fits_after_any_tag(result) }
  claim if fails refusal { expected == "error " + refusal.code + "\n" }

  if arguments.size < 2 { fail :bad_request }
  zone = read_zone(zones, arguments[0])
  if arguments.size > 3 { fail :bad_request }
  instant = read_instant(arguments[1])
  count = read_count(arguments.get(2), max_listed_changes)
  write_local(zone, instant, count)
}

fn answer_utc(zones: Zones, arguments: [Str]) -> Text fails Refusal {
  spec expected = utc_answer(zones, arguments)
  claim if succeeds { result == expected and fits_after_any_tag(result) }
  claim if fails refusal { expected == "error " + refusal.code + "\n" }

  if arguments.size < 2 { fail :bad_request }
  zone = read_zone(zones, arguments[0])
  if arguments.size > 2 { fail :bad_request }
  local = LocalTime.parse(arguments[1]) else fail :bad_time
  write_utc(zone, local)
}

fn answer_next(zones: Zones, arguments: [Str]) -> Text fails Refusal {
  spec expected = next_answer(zones, arguments)
  claim if succeeds { result == expected and fits_after_any_tag(result) }
  claim if fails refusal { expected == "error " + refusal.code + "\n" }

  if not 4 <= arguments.size <= 7 { fail :bad_request }
  zone = read_zone(zones, arguments[0])
  after = read_instant(arguments[1])
  if zone.to_local(after) is none { fail :out_of_range }
  days = Days.parse(arguments[2]) else fail :bad_days
  times = timetable.parse_times(arguments[3]) else fail :bad_time
  count = read_count(arguments.get(4), max_listed_firings)
  if_skipped = IfSkipped.from_name(arguments.get(5) else "jump") else fail :bad_request
  if_repeated = IfRepeated.from_name(arguments.get(6) else "first") else fail :bad_request
  schedule = Schedule { timetable: Timetable { days, times }, if_skipped, if_repeated }
  write_next(zone, schedule, after, count)
}

// Answers the words that follow a request's tag.
fn answer(zones: Zones, words: [Str]) -> Text fails Refusal {
  spec expected = answer_text(zones, words)
  claim if succeeds { result == expected }
  claim if fails refusal { expected == "error " + refusal.code + "\n" }
  claim if succeeds { fits_after_any_tag(result) }

  [verb, ..] = words else fail :bad_request
  command = Command.from_name(verb) else fail :unknown_command
  match command {
    :local => answer_local(zones, words[1..])
    :utc => answer_utc(zones, words[1..])
    :next => answer_next(zones, words[1..])
  }
}

fn has_command(words: [Str]) -> Bool {
  words.get(1) is some(verb) and Command.from_name(verb) is not none
}

fn is_padded(datagram: [u8]) -> Bool { datagram.size >= padded_size and datagram.ends_with(" ") }

// Returns none if the datagram isn't text that begins with a tag, or if a reply could feed a flood.
pub fn reply_to(zones: Zones, datagram: [u8]) -> Text? {
  claim never panics
  claim terminates
  claim if result is some(reply) { reply.size <= 3 * datagram.size and reply.size <= 900 }

  // Every request is answered if it has a command or is padded. Nothing else is.
  claim (result is not none)
    == (datagram.utf8() is some(text) and is_owed_a_reply(datagram, text.words().list()))

  // It gets its whole answer, or else the least size that will do, which is never over 300.
  claim if result is some(reply) and datagram.utf8() is some(text) {
    words = text.words().list()
    full_reply(zones, words).size <= 900 and reply == reply_text(zones, words, datagram.size)
  }

  words = (try datagram.utf8()).words().list()
  [tag, ..] = words[..] else return none
  if not is_tag(tag) { return none }

  // Anything else may be a reply, from a server like this one or from some other service. If it
  // were answered, a forged sender could set the two trading errors forever.
  if not has_command(words) and not is_padded(datagram) { return none }

  body = answer(zones, words[1..]) catch refusal { "error {refusal.code}\n" }
  reply = "{tag} {body}"
  if reply.size <= max_growth * datagram.size { return reply }
  "{tag} pad {reply.size.ceil_div(max_growth)}\n"
}

// Whatever local time a caller is given, asking for it back lists the instant that it began with.
pub proof fn a_round_trip_keeps_the_second(
  zones: Zones,
  there: Str,
  back: Str,
  name: Str,
  instant: Instant,
  local: LocalTime,
) {
  spec out = there.words().list()
  spec home = back.words().list()

  require there.size >= 300 and begins_with_tag(out)
  require out.size == 4 or (out.size == 5 and out[4].to_int() is some(count) and 0 <= count <= 20)
  require out[1] == "local" and out[2] == name and out[3].to_int() == some(instant)
  require back.size >= 300 and begins_with_tag(home) and home.size == 4
  require home[1] == "utc" and home[2] == name and home[3] == local.format()
  require zones.get(name) is some(zone) and zone.to_local(instant) == some(local)

  claim reply_to(zones, there) is some(reply)
    and reply.bytes.starts_with(out[0] + " ok " + home[3] + " ")
  claim reply_to(zones, back) is some(reply)
    and reply.bytes.contains("\n" + line_text(instant, zones[name].setting_at(instant)))

  calendar.a_written_time_reads_back(local)
  instant_is_listed(home[0] + " ", zones[name].value, instant, local)
}

// A caller that pads its request is told what's wrong, whatever it has put in place of a command.
pub proof fn a_wrong_command_is_reported(zones: Zones, request: Str) {
  spec words = request.words().list()

  require request.size >= 300 and request.bytes.ends_with(" ") and begins_with_tag(words)

  claim if words.size == 1 {
    reply_to(zones, request) is some(reply) and reply == words[0] + " error bad-request\n"
  }

  claim if words.size > 1 and not is_command(words[1]) {
    reply_to(zones, request) is some(reply) and reply == words[0] + " error unknown-command\n"
  }
}

// Another service's words don't keep an exchange going, unless they hold a command or are padded as
// a caller's are.
pub proof fn only_a_command_or_padding_is_answered(zones: Zones, datagram: [u8]) {
  claim if reply_to(zones, datagram) is not none {
    (datagram.size >= 300 and datagram[datagram.size - 1] == ' ')
      or (datagram.utf8() is some(text)
        and text.words().list().get(1) is some(verb)
        and is_command(verb))
  }
}

// So a forged sender can't set two servers answering each other forever.
pub proof fn no_reply_is_answered(zones: Zones, other_zones: Zones, datagram: Str) {
  claim if reply_to(zones, datagram) is some(reply) { reply_to(other_zones, reply) is none }

  if reply_to(zones, datagram) is some(reply) {
    words = datagram.words().list()
    body = reply.bytes[words[0].size + 1..]
    answer_has_no_command_or_padding(zones, words[1..])
    prove reply == words[0] + " " + body and has_no_command_or_padding(body)
    second_word_begins(words[0], body)
  }
}
