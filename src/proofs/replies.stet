// The steps that lead from wire.stet's layout to what a caller finds in a reply.

part of protocol

proof fn line_is_listed(heading: [u8], zone: Timeline, instants: [Instant], instant: Instant) {
  require instants.has(instant) and heading.size > 0 and heading[heading.size - 1] == '\n'
  claim (heading + instants.flat_map(each => line_text(each, zone.setting_at(each)))).contains(
    "\n" + line_text(instant, zone.setting_at(instant))
  )

  line = line_text(instants[0], zone.setting_at(instants[0]))
  rest = instants[1..].flat_map(each => line_text(each, zone.setting_at(each)))
  prove instants.flat_map(each => line_text(each, zone.setting_at(each))) == line + rest
  if instants[0] != instant { line_is_listed(heading + line, zone, instants[1..], instant) }
}

proof fn instant_is_listed(prefix: [u8], zone: Timeline, instant: Instant, local: LocalTime) {
  require zone.to_local(instant) == some(local)
  claim (prefix + utc_text(zone, local)).contains(
    "\n" + line_text(instant, zone.setting_at(instant))
  )

  if zone.to_universal(local) is :occurs(instants) {
    heading = prefix + if instants.size > 1 { "repeated\n" } else { "unique\n" }
    line_is_listed(heading, zone, instants, instant)
  }
}

// Whether text begins with two letters that none of `local`, `utc` and `next` begins with.
spec fn begins_with_no_command(text: [u8]) -> Bool {
  text.size >= 2
    and text[0] is 'a'..='z'
    and text[1] is 'a'..='z'
    and text[0] != 'l'
    and text[0] != 'n'
    and text[1] != 't'
}

proof fn second_word_begins(tag: [u8], body: [u8]) {
  require tag.size > 0 and every byte in tag { byte is '0'..='9' | 'A'..='Z' | 'a'..='z' }
  require begins_with_no_command(body)

  spec words = (tag + " " + body).word_list()
  claim words.size >= 2 and begins_with_no_command(words[1])
}

// This is about what follows a tag. Text that ends in a line feed isn't padded.
spec fn has_no_command_or_padding(body: [u8]) -> Bool {
  begins_with_no_command(body) and body.ends_with("\n")
}

proof fn utc_has_no_command_or_padding(zone: Timeline, local: LocalTime) {
  claim has_no_command_or_padding(utc_text(zone, local))
}

proof fn answer_has_no_command_or_padding(zones: Zones, words: [Str]) {
  claim has_no_command_or_padding(answer_text(zones, words))

  if words.size >= 3
      and zones.get(words[1]) is some(zone)
      and LocalTime.parse(words[2]) is some(local) {
    utc_has_no_command_or_padding(zone.value, local)
  }
}
