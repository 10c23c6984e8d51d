// The steps that lead from wire.stet's layout to what a caller finds in a reply.

part of protocol

proof fn line_is_listed(heading: [u8], zone: Timeline, instants: [Instant], instant: Instant) {
  require instants.has(instant) and heading.size > 0 and heading[heading.size - 1] == '\n'
  claim (heading + instants.flat_map(each => line_text(each, zone.setting_at(each)))).contains(
    "\n" + line_text(instant, zone.setting_at(instant))
  )

  line = line_text(instants[0], zone.setting_at(instants[0]))
  rest = instants[1..].flat_map(each => line_text(each, zone.setting_at(each)))
  prove instants.flat_map(each => line_text(each, zone.setting_at(each))) == line + rest
  if instants[0] != instant { line_is_listed(heading + line, zone, instants[1..], instant) }
}

proof fn instant_is_listed(prefix: [u8], zone: Timeline, instant: Instant, local: LocalTime) {
  require zone.to_local(instant) == some(local)
  claim (prefix + utc_text(zone, local)).contains(
    "\n" + line_text(instant, zone.setting_at(instant))
  )

  if zone.to_universal(local) is :occurs(instants) {
    heading = prefix + if instants.size > 1 { "repeated\n" } else { "unique\n" }
    line_is_listed(heading, zone, instants, instant)
  }
}

// Whether text begins with two letters that none of `local`, `utc` and `next` begins with.
spec fn begins_with_no_command(text: [u8]) -> Bool {
  text.size >= 2
    and text[0] is 'a'..='z'
    and text[1] is 'a'..='z'
    and text[0] != 'l'
    and text[0] != 'n'
    and text[1] != 't'
}

proof fn second_word_begins(tag: [u8], body: [u8]) {
  require tag.size > 0 and every byte in tag { byte is '0'..='9' | 'A'..='Z' | 'a'..='z' }
  require begins_with_no_command(body)

  spec words = (tag + " " + body).word_list()
  claim words.size >= 2 and begins_with_no_command(words[1])
}

proof fn tag_is_first_word(tag: [u8], body: [u8]) {
  require tag.size > 0 and every byte in tag { byte is '0'..='9' | 'A'..='Z' | 'a'..='z' }

  spec words = (tag + " " + body).word_list()
  claim words.size >= 1 and words[0] == tag
}

proof fn list_reads_as_reply(heading: [u8], lines: [u8], has_more: Bool) {
  require heading.ends_with("\n") and (lines.size == 0 or lines.ends_with("\n"))
  claim is_rest_of_reply(
    " " + ("ok " + heading + lines + if has_more { "more\n" } else { "end\n" })
  )
}

proof fn local_reads_as_reply(zone: Timeline, instant: Instant, count: Size) {
  claim is_rest_of_reply(" " + local_text(zone, instant, count))

  if zone.to_local(instant) is some(local) {
    upcoming = zone.upcoming(instant, count)
    changes = upcoming.changes
    lines = changes.flat_map(each => line_text(each.at, each.setting.value))
    if changes.last() is some(last) {
      prove lines
        == changes[..changes.size - 1].flat_map(each => line_text(each.at, each.setting.value))
          + line_text(last.at, last.setting.value)
    }

    heading = local.format() + " " + setting_text(zone.setting_at(instant))
    list_reads_as_reply(heading, lines, upcoming.has_more)
  }
}

proof fn due_reads_as_reply(zone: Timeline, alarm: Alarm, after: Instant, count: Size) {
  claim is_rest_of_reply(" " + due_text(zone, alarm, after, count))

  due = alarm.due(zone, after, count)
  lines = due.firings.flat_map(each => firing_text(zone, each))
  if due.firings.last() is some(last) {
    prove lines
      == due.firings[..due.firings.size - 1].flat_map(each => firing_text(zone, each))
        + firing_text(zone, last)
  }
}

proof fn utc_reads_as_reply(zone: Timeline, local: LocalTime) {
  claim is_rest_of_reply(" " + utc_text(zone, local))

  if zone.to_universal(local) is :occurs(instants) {
    last = instants[instants.size - 1]
    prove instants.flat_map(each => line_text(each, zone.setting_at(each)))
      == instants[..instants.size - 1].flat_map(each => line_text(each, zone.setting_at(each)))
        + line_text(last, zone.setting_at(last))
  }
}

proof fn next_reads_as_reply(zones: Zones, arguments: [Str]) {
  claim is_rest_of_reply(" " + next_text(zones, arguments))

  if arguments.size > 0 and zones.get(arguments[0]) is some(zone) {
    prove every alarm: Alarm, after: Instant, count: Size {
      is_rest_of_reply(" " + due_text(zone.value, alarm, after, count))
    } by {
      due_reads_as_reply(zone.value, alarm, after, count)
    }
  }
}

proof fn answer_reads_as_reply(zones: Zones, words: [Str]) {
  claim is_rest_of_reply(" " + answer_text(zones, words))

  if words.size >= 1 and words[0] == "next" {
    next_reads_as_reply(zones, words[1..])
  } else if words.size >= 3 and zones.get(words[1]) is some(zone) {
    if LocalTime.parse(words[2]) is some(local) { utc_reads_as_reply(zone.value, local) }
    asked = if words.size == 4 { words[3].to_int() } else { some(2) }
    if words[2].to_int() is some(seconds)
        and Instant.of(seconds) is some(instant)
        and asked is some(count)
        and 0 <= count <= 20 {
      local_reads_as_reply(zone.value, instant, count)
    }
  }
}
