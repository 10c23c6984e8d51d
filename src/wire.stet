// The protocol as README.md gives it, for the claims in protocol.stet. None of this runs.

part of protocol

spec fn begins_with_tag(words: [Str]) -> Bool {
  words.size >= 1
    and words[0].size <= 16
    and (every byte in words[0].bytes { byte is '0'..='9' | 'A'..='Z' | 'a'..='z' })
}

spec fn is_command(word: Str) -> Bool { word == "local" or word == "utc" or word == "next" }

spec fn is_owed_a_reply(datagram: [u8], words: [Str]) -> Bool {
  begins_with_tag(words)
    and ((words.size >= 2 and is_command(words[1]))
      or (datagram.size >= 300 and datagram.ends_with(" ")))
}

spec fn setting_text(setting: Setting) -> [u8] {
  signed_decimal(setting.offset)
    + " "
    + setting.abbreviation
    + if setting.is_daylight { " dst\n" } else { " std\n" }
}

spec fn line_text(instant: Int, setting: Setting) -> [u8] {
  signed_decimal(instant) + " " + setting_text(setting)
}

spec fn local_text(zone: Timeline, instant: Instant, count: Size) -> [u8] {
  local = zone.to_local(instant) else return "error out-of-range\n"
  upcoming = zone.upcoming(instant, count)
  "ok "
    + local.format()
    + " "
    + setting_text(zone.setting_at(instant))
    + upcoming.changes.flat_map(change => line_text(change.at, change.setting.value))
    + if upcoming.has_more { "more\n" } else { "end\n" }
}

spec fn utc_text(zone: Timeline, local: LocalTime) -> [u8] {
  match zone.to_universal(local) {
    :occurs(instants) => (if instants.size > 1 { "repeated\n" } else { "unique\n" })
      + instants.flat_map(instant => line_text(instant, zone.setting_at(instant)))
    :skipped(gap) => "skipped "
      + signed_decimal(gap.seconds)
      + "\n"
      + line_text(gap.change.at, gap.change.setting.value)
  }
}

spec fn firing_text(zone: Timeline, instant: Instant) -> [u8] {
  local = zone.to_local(instant) else return []  // No firing is out of range.
  signed_decimal(instant) + " " + local.format() + " " + setting_text(zone.setting_at(instant))
}

spec fn next_text(zone: Timeline, schedule: Schedule, after: Instant, count: Size) -> [u8] {
  due = schedule.due(zone, after, count)
  "due\n"
    + due.firings.flat_map(instant => firing_text(zone, instant))
    + if due.has_more { "more\n" } else { "end\n" }
}

spec fn local_answer(zones: Zones, arguments: [Str]) -> [u8] {
  if arguments.size < 2 { return "error bad-request\n" }
  zone = zones.get(arguments[0]) else return "error unknown-zone\n"
  if arguments.size > 3 { return "error bad-request\n" }
  seconds = arguments[1].to_int() else return "error bad-time\n"
  instant = Instant.of(seconds) else return "error out-of-range\n"
  count = (if arguments.size == 3 { arguments[2].to_int() } else { some(2) })
    else return "error bad-count\n"
  if 0 <= count <= 20 { local_text(zone.value, instant, count) } else { "error bad-count\n" }
}

spec fn utc_answer(zones: Zones, arguments: [Str]) -> [u8] {
  if arguments.size < 2 { return "error bad-request\n" }
  zone = zones.get(arguments[0]) else return "error unknown-zone\n"
  if arguments.size > 2 { return "error bad-request\n" }
  local = LocalTime.parse(arguments[1]) else return "error bad-time\n"
  utc_text(zone.value, local)
}

spec fn next_answer(zones: Zones, arguments: [Str]) -> [u8] {
  if arguments.size < 4 or arguments.size > 7 { return "error bad-request\n" }
  zone = zones.get(arguments[0]) else return "error unknown-zone\n"
  seconds = arguments[1].to_int() else return "error bad-time\n"
  after = Instant.of(seconds) else return "error out-of-range\n"
  if zone.to_local(after) is none { return "error out-of-range\n" }
  days = Days.parse(arguments[2]) else return "error bad-days\n"
  times = timetable.parse_times(arguments[3]) else return "error bad-time\n"
  count = (if arguments.size > 4 { arguments[4].to_int() } else { some(2) })
    else return "error bad-count\n"
  if count < 0 or count > 14 { return "error bad-count\n" }
  if_skipped: IfSkipped = match arguments.get(5) {
    none | some("jump") => :jump
    some("drop") => :drop
    else => return "error bad-request\n"
  }

  if_repeated: IfRepeated = match arguments.get(6) {
    none | some("first") => :first
    some("last") => :last
    some("both") => :both
    else => return "error bad-request\n"
  }

  schedule = Schedule { timetable: Timetable { days, times }, if_skipped, if_repeated }
  next_text(zone.value, schedule, after, count)
}

// What follows the tag in the reply to a request that's long enough.
spec fn answer_text(zones: Zones, words: [Str]) -> [u8] {
  if words.size == 0 { return "error bad-request\n" }
  match words[0] {
    "local" => local_answer(zones, words[1..])
    "utc" => utc_answer(zones, words[1..])
    "next" => next_answer(zones, words[1..])
    else => "error unknown-command\n"
  }
}

// With a tag of 16 bytes and a space, 883 bytes make 900, which a request of 300 bytes allows.
spec fn fits_after_any_tag(text: [u8]) -> Bool { text.size <= 883 }

spec fn full_reply(zones: Zones, words: [Str]) -> [u8] {
  require begins_with_tag(words)

  words[0] + " " + answer_text(zones, words[1..])
}

spec fn reply_text(zones: Zones, words: [Str], request_size: Int) -> [u8] {
  require begins_with_tag(words)

  full = full_reply(zones, words)
  if full.size <= 3 * request_size { return full }
  words[0] + " pad " + signed_decimal(full.size.ceil_div(3)) + "\n"
}
