import ./helpers { busy_zone, sample_rules, zone_that_keeps_going_back }
import ./timeline { Change }

// Paris, with just the two changes of 2027.
fn paris_only() -> Zones {
  winter = Frozen.of(Setting { offset: 3600, abbreviation: "CET", is_daylight: false })
  summer = Frozen.of(Setting { offset: 7200, abbreviation: "CEST", is_daylight: true })
  var paris = Timeline(winter)
  paris.add(Change { at: 1_806_195_600, setting: summer })
  paris.add(Change { at: 1_824_944_400, setting: winter })
  Map.of_pairs([("Europe/Paris", Frozen.of(paris))])
}

fn ask_paris(request: Str) -> Text? { reply_to(paris_only(), request.pad_end(300)) }

fn ask_about(rules: Str, request: Str) -> Text? {
  reply_to(compile.compile(rules), request.pad_end(300))
}

fn ask_sample(request: Str) -> Text? { ask_about(sample_rules(), request) }

// --- `local` and `utc` ---

test "an instant is converted to local time, with the next two changes" {
  expect ask_paris("a1 local Europe/Paris 1800000000") == """
    a1 ok 2027-01-15T09:00:00 3600 CET std
    1806195600 7200 CEST dst
    1824944400 3600 CET std
    end

    """
}

test "a caller chooses how many changes it gets" {
  expect ask_paris(" 7\tlocal  Europe/Paris -3601 0\r\n")
    == "7 ok 1969-12-31T23:59:59 3600 CET std\nmore\n"
  expect ask_paris("7 local Europe/Paris 1806195600 20")
    == "7 ok 2027-03-28T03:00:00 7200 CEST dst\n1824944400 3600 CET std\nend\n"
}

test "a local time is unique, repeated or skipped" {
  expect ask_paris("1 utc Europe/Paris 2027-01-15T09:00:00")
    == "1 unique\n1800000000 3600 CET std\n"
  expect ask_paris("2 utc Europe/Paris 2027-10-31T02:30:00")
    == "2 repeated\n1824942600 7200 CEST dst\n1824946200 3600 CET std\n"
  expect ask_paris("3 utc Europe/Paris 2027-03-28T02:30:00")
    == "3 skipped 3600\n1806195600 7200 CEST dst\n"
}

test "the first and last local times convert both ways" {
  expect ask_paris("1 utc Europe/Paris 0000-01-01T00:00:00")
    == "1 unique\n-62167222800 3600 CET std\n"
  expect ask_paris("1 local Europe/Paris -62167222800 0")
    == "1 ok 0000-01-01T00:00:00 3600 CET std\nmore\n"
  expect ask_paris("1 local Europe/Paris -62167222801") == "1 error out-of-range\n"
  expect ask_paris("1 utc Europe/Paris 9999-12-31T23:59:59")
    == "1 unique\n253402297199 3600 CET std\n"
  expect ask_paris("1 local Europe/Paris 253402297199")
    == "1 ok 9999-12-31T23:59:59 3600 CET std\nend\n"
  expect ask_paris("1 local Europe/Paris 253402297200") == "1 error out-of-range\n"
}

// --- `local` and `utc`, with unusual rules ---

test "a zone west of Greenwich is told of a change on the last evening of 9999" {
  rules = "Zone Z -10 - A 9999 Dec 31 22:00\n-9 - B"
  expect ask_about(rules, "1 local Z 253402329599")
    == "1 ok 9999-12-31T21:59:59 -36000 A std\n253402329600 -32400 B std\nend\n"
  expect ask_about(rules, "1 utc Z 9999-12-31T22:30:00")
    == "1 skipped 3600\n253402329600 -32400 B std\n"
}

test "a listed change can be outside the years, and those after it can still be had" {
  late = "Zone Z 0 - A 9999 Dec 31 25\n1 - B 9999 Dec 31 30\n0 - C"
  expect ask_about(late, "1 local Z 0 1")?.lines()[1..] == ["253402304400 3600 B std", "more"]
  expect ask_about(late, "1 local Z 253402304400") == "1 error out-of-range\n"
  expect ask_about(late, "1 local Z 0 20")?.ends_with("\n253402318800 0 C std\nend\n") == true

  early = "Zone Z 0 - A 0 Jan 1 0:30\n-1 - B 1970\n0 - C"
  expect ask_about(early, "1 local Z -62167219200 1")?.lines()[1..]
    == ["-62167217400 -3600 B std", "more"]
  expect ask_about(early, "1 local Z -62167217400") == "1 error out-of-range\n"
  expect ask_about(early, "1 local Z -62167219200 20")?.ends_with("\n3600 0 C std\nend\n") == true
}

test "a line that sets the clocks back holds until its own UNTIL" {
  rules = "Zone Caracas -4:00 - %z 2007 Dec 9 3:00\n-4:30 - %z 2016 May 1 2:30\n-4:00 - %z"
  expect ask_about(rules, "1 local Caracas 1262304000")
    == "1 ok 2009-12-31T19:30:00 -16200 -0430 std\n1462086000 -14400 -04 std\nend\n"
}

// This is what Samoa did.
test "a whole day can be skipped" {
  rules = "Zone Z -11 1 %z 2011 Dec 29 24:00\n13 1 %z"
  expect ask_about(rules, "1 utc Z 2011-12-29T23:59:59") == "1 unique\n1325239199 -36000 -10 dst\n"
  expect ask_about(rules, "1 utc Z 2011-12-30T{each("00:00:00", "23:59:59")}")
    == "1 skipped 86400\n1325239200 50400 +14 dst\n"
  expect ask_about(rules, "1 utc Z 2011-12-31T00:00:00") == "1 unique\n1325239200 50400 +14 dst\n"
}

test "the clocks can jump by almost two days, either way" {
  expect ask_about(
    "Zone Z -23:59:59 - A 1970 Jan 1 0u\n23:59:59 - B",
    "1 utc Z 1970-01-01T00:00:00",
  ) == "1 skipped 172798\n0 86399 B std\n"
  expect ask_about(
    "Zone Z 23:59:59 - A 1970 Jan 1 0u\n-23:59:59 - B",
    "1 utc Z 1970-01-01T00:00:00",
  ) == "1 repeated\n-86399 86399 A std\n86399 -86399 B std\n"
}

test "an offset or a saving can have a plus sign" {
  rules = "Zone A +5:30 - IST\nZone B +1 +1:00 %z"
  expect ask_about(rules, "1 local A 1800000000") == "1 ok 2027-01-15T13:30:00 19800 IST std\nend\n"
  expect ask_about(rules, "1 local B 1800000000") == "1 ok 2027-01-15T10:00:00 7200 +02 dst\nend\n"
}

test "plus signs in a rule change no answer" {
  rules = sample_rules().replace("1:00u 1:00 S", "+1:00u +1:00 S")
  request = "1 local Europe/Paris 1800000000 20"
  expect rules.has('+') and ask_about(rules, request) == ask_sample(request)
}

// --- `next` ---

test "a weekday schedule carries on over the weekend of a clock change" {
  expect ask_sample("1 next Europe/Paris 1806039000 mon-fri 22:00,06:30 3") == """
    1 due
    1806094800 2027-03-26T22:00:00 3600 CET std
    1806294600 2027-03-29T06:30:00 7200 CEST dst
    1806350400 2027-03-29T22:00:00 7200 CEST dst
    more

    """
}

test "skipped times fire once at the jump, or are dropped" {
  expect ask_sample("2 next Europe/Paris 1806148800 daily 02:15,02:45,03:00") == """
    2 due
    1806195600 2027-03-28T03:00:00 7200 CEST dst
    1806279300 2027-03-29T02:15:00 7200 CEST dst
    more

    """
  expect ask_sample("2 next Europe/Paris 1806148800 sun 02:30 1 drop") == """
    2 due
    1806798600 2027-04-04T02:30:00 7200 CEST dst
    more

    """
}

test "a repeated hour fires in the order of its instants" {
  expect ask_sample("3 next Europe/Paris 1824897600 sat-mon 02:15,02:45 4 jump both") == """
    3 due
    1824941700 2027-10-31T02:15:00 7200 CEST dst
    1824943500 2027-10-31T02:45:00 7200 CEST dst
    1824945300 2027-10-31T02:15:00 3600 CET std
    1824947100 2027-10-31T02:45:00 3600 CET std
    more

    """
}

test "a restart in a repeated hour neither repeats a firing nor loses one" {
  expect ask_sample("4 next Europe/Paris 1824944400 daily 02:30 1") == """
    4 due
    1825032600 2027-11-01T02:30:00 3600 CET std
    more

    """
  expect ask_sample("4 next Europe/Paris 1824944400 daily 02:30 1 jump last") == """
    4 due
    1824946200 2027-10-31T02:30:00 3600 CET std
    more

    """
}

test "days of the month are passed over where they're missing, and fire once where they overlap" {
  expect ask_sample("5 next America/New_York 1832716800 31,1mon,lastfri 12:00:30 6") == """
    5 due
    1832950830 2028-01-31T12:00:30 -18000 EST std
    1833555630 2028-02-07T12:00:30 -18000 EST std
    1835110830 2028-02-25T12:00:30 -18000 EST std
    1835974830 2028-03-06T12:00:30 -18000 EST std
    1838131230 2028-03-31T12:00:30 -14400 EDT dst
    1838390430 2028-04-03T12:00:30 -14400 EDT dst
    more

    """
}

test "a whole skipped Friday fires once, as Saturday begins" {
  rules = sample_rules() + "Zone Isle -10 - %z 2011 Dec 30\n14 - %z\n"
  expect ask_about(rules, "6 next Isle 1325116800 fri 08:00,20:00") == """
    6 due
    1325239200 2011-12-31T00:00:00 50400 +14 std
    1325786400 2012-01-06T08:00:00 50400 +14 std
    more

    """
}

test "firings end with the calendar" {
  expect ask_sample("7 next UTC 253402128000 last,30 23:59:59") == """
    7 due
    253402214399 9999-12-30T23:59:59 0 UTC std
    253402300799 9999-12-31T23:59:59 0 UTC std
    end

    """
  expect ask_sample("7 next UTC 253402128000 last,30 23:59:59 1")
    == "7 due\n253402214399 9999-12-30T23:59:59 0 UTC std\nmore\n"
  expect ask_sample("7 next UTC 253402300798 daily 23:59:59 0") == "7 due\nmore\n"
  expect ask_sample("7 next UTC 253402300799 daily 23:59:59 0") == "7 due\nend\n"
}

test "a schedule that never fires is answered in a zone with 48 changes a year" {
  expect ask_about(busy_zone(), "1 next A 1800000000 1,2 02:30 1 drop") == "1 due\nend\n"
}

// --- The words after a command, and their errors ---

test "an instant or a count can have a plus sign or a leading zero" {
  expect ask_sample("3 local Europe/Paris +1800000000 01")
    == "3 ok 2027-01-15T09:00:00 3600 CET std\n1806195600 7200 CEST dst\nmore\n"
  expect ask_sample("3 next UTC 0 daily 06:30 +1")
    == "3 due\n23400 1970-01-01T06:30:00 0 UTC std\nmore\n"
}

test "a zone's case matters" {
  expect ask_sample("4 local europe/paris 0") == "4 error unknown-zone\n"
}

test "a bad request is told what's wrong with it" {
  expect ask_paris("1 local") == "1 error bad-request\n"
  expect ask_paris("1 local Europe/Paris 0 1 2") == "1 error bad-request\n"
  expect ask_paris("1 local Europe/Paris 0 {each("21", "-1", "few")}") == "1 error bad-count\n"
  expect ask_paris("1 utc Europe/Paris 2027-01-15T09:00:00 2") == "1 error bad-request\n"
  expect ask_paris("1 utc Europe/Paris 2027-02-29T09:00:00") == "1 error bad-time\n"
  expect ask_paris("1 local Mars/Gale 0") == "1 error unknown-zone\n"
  expect ask_paris("1 local Europe/Paris noon") == "1 error bad-time\n"
  expect ask_paris("1 local Europe/Paris 253402300799") == "1 error out-of-range\n"
  expect ask_paris("1 local Europe/Paris -9223372036854775808") == "1 error out-of-range\n"
}

test "local and utc look up the zone before they object to extra words" {
  expect ask_sample("1 local Mars") == "1 error bad-request\n"
  expect ask_sample(each("1 local Mars x x x", "1 utc Mars x x")) == "1 error unknown-zone\n"
  expect ask_sample("1 local UTC x x x") == "1 error bad-request\n"
}

test "a bad count comes before a local year past 9999, unless the instant is over a day past it" {
  expect ask_sample("2 local Europe/Paris 253402387199 x") == "2 error bad-count\n"
  expect ask_sample("2 local Europe/Paris 253402387200 x") == "2 error out-of-range\n"
}

test "an instant that's too large for 64 bits is a bad time" {
  expect ask_sample("4 local UTC 9223372036854775807") == "4 error out-of-range\n"
  expect ask_sample("4 local UTC 9223372036854775808") == "4 error bad-time\n"
}

test "a bad schedule is told what's wrong with it" {
  expect ask_sample("8 next UTC 0 daily") == "8 error bad-request\n"
  expect ask_sample("8 next UTC 0 mon, 24:00") == "8 error bad-days\n"
  expect ask_sample("8 next UTC 0 daily 6:30") == "8 error bad-time\n"
  expect ask_sample("8 next UTC 0 daily 06:30 15") == "8 error bad-count\n"
  expect ask_sample("8 next UTC 0 daily 06:30 2 first") == "8 error bad-request\n"
  expect reply_to(compile.compile("Zone UTC 0 - UTC"), "8 next UTC 0 daily 06:30 14")
    == "8 pad 177\n"
}

test "the number of words decides a schedule's error, and then the leftmost bad word" {
  expect ask_paris("1 next{each("", " Mars x x", " Mars x x x x x x x")}")
    == "1 error bad-request\n"
  expect ask_paris("1 next Mars x x x x x x") == "1 error unknown-zone\n"
  expect ask_paris("1 next Europe/Paris x x x x x x") == "1 error bad-time\n"
  expect ask_paris(
    "1 next Europe/Paris {each("253402297200", "-62167222801", "999999999999")} x x x x x"
  ) == "1 error out-of-range\n"
  expect ask_paris("1 next Europe/Paris 0 x x x x x") == "1 error bad-days\n"
  expect ask_paris("1 next Europe/Paris 0 1 x x x x") == "1 error bad-time\n"
  expect ask_paris("1 next Europe/Paris 0 1 06:30 {each("-1", "15", "21", "jump")} x x")
    == "1 error bad-count\n"
  expect ask_paris("1 next Europe/Paris 0 1 06:30 2 {each("Jump first", "drop jump")}")
    == "1 error bad-request\n"
}

// --- A wrong command, or none ---

test "a mistyped command is told so, and can then be asked as it was meant" {
  expect ask_sample("1 nxet Europe/Paris 1806039000 mon-fri 22:00 1") == "1 error unknown-command\n"
  expect ask_sample("1 next Europe/Paris 1806039000 mon-fri 22:00 1")
    == "1 due\n1806094800 2027-03-26T22:00:00 3600 CET std\nmore\n"
}

test "a command is matched exactly" {
  expect ask_paris("Hall2 {each("LOCAL ", "loc ", "local")}Europe/Paris 1800000000")
    == "Hall2 error unknown-command\n"
}

test "the command is judged before anything that follows it" {
  expect ask_paris(
    each("3 météo Nowhere soon", "3 Europe/Paris 1800000000", " 3\tx local UTC 0\r\n")
  ) == "3 error unknown-command\n"
  expect ask_paris("GET / HTTP/1.1") == "GET error unknown-command\n"
}

test "a reply's word is a wrong command like any other" {
  verb = each("ok", "unique", "repeated", "skipped", "due", "pad", "error")
  request = "Hall2 {verb} Europe/Paris 1800000000{each("", "\n", "\r\n")}"
  expect ask_paris(request) == "Hall2 error unknown-command\n"
  expect reply_to(paris_only(), request) is none
  expect ask_paris("1 {verb}{each("", " 8", " bad-request\n")}") == "1 error unknown-command\n"
}

test "a tag alone is a bad request, as a command alone is" {
  expect ask_paris(each("4", " 4\r\n", "4 local")) == "4 error bad-request\n"
  expect ask_paris("local") == "local error bad-request\n"
}

// --- Padding ---

test "a good command needs no padding" {
  zones = compile.compile("Zone UTC 0 - UTC")
  expect reply_to(zones, "4 local UTC 0") == "4 ok 1970-01-01T00:00:00 0 UTC std\nend\n"
  expect reply_to(zones, "4 local Nowhere 0") == "4 error unknown-zone\n"
}

test "a request that's too short for its reply is told the least size that will do" {
  request = "1 local Europe/Paris 0"
  expect reply_to(paris_only(), request) == "1 pad 31\n"
  expect reply_to(paris_only(), request.pad_end(30)) == "1 pad 31\n"
  expect reply_to(paris_only(), request.pad_end(31)) == ask_paris(request)
  expect reply_to(paris_only(), "1 utc") == "1 pad 7\n"
}

test "300 bytes are enough for the longest replies" {
  zones = compile.compile(zone_that_keeps_going_back(20))
  tag = "t".repeat(16)
  changes = reply_to(zones, "{tag} local Z 0 20".pad_end(300)) else ""
  expect changes.size == 892 and changes.ends_with("end\n")
  instants = reply_to(zones, "{tag} utc Z 8999-12-31T00:59:30".pad_end(300)) else ""
  expect instants.starts_with("{tag} repeated\n") and instants.lines().size == 1 + 21
}

test "300 bytes are enough for the longest list of firings" {
  request = "{"t".repeat(16)} next Z -62000000000 daily 06:30 14"
  reply = ask_about("Zone Z -23 - ABCDEFGHIJKLMNOP", request) else ""
  expect reply.size == 880 and reply.ends_with("more\n")
}

// --- Which datagrams get no reply ---

test "a datagram that isn't text, or doesn't begin with a tag, gets no reply" {
  expect ask_paris(each("", "?", "? local UTC 0", "a-b time", "abcdefghijklmnopq time")) is none
  expect reply_to(paris_only(), "") is none
  expect reply_to(paris_only(), concat(["6 time", [u8(0xff)], " ".repeat(each(0, 293))])) is none
  expect ask_paris("{"x".repeat(17)} local Europe/Paris 0") is none
  expect reply_to(paris_only(), [0xff, ' ', 'l']) is none
}

test "a wrong command is answered only if it has 300 bytes and ends in a space" {
  expect reply_to(paris_only(), "5 time".pad_end(each(300, 1200))) == "5 error unknown-command\n"
  expect reply_to(paris_only(), "5 time".pad_end(each(6, 7, 8, 299))) is none
  expect reply_to(paris_only(), "5 time".pad_end(299) + each("\n", "\t", "x", " \n")) is none
  expect reply_to(paris_only(), "5 time".pad_start(300)) is none
  expect reply_to(paris_only(), "5 t") is none
}

test "a tag alone gets no reply unless it's padded" {
  expect reply_to(paris_only(), "4".pad_end(each(1, 2, 3, 4, 5, 6, 7, 299))) is none
  for tag in [" 4", "4\n", "42", "421", "42\n", "421\n", "4210", "Hall2", "local"] {
    expect reply_to(paris_only(), tag) is none
  }
}

test "no kind of answer or error is itself answered" {
  tag = each("1", "local", "utc", "next", "error", "abcdefghijklmnop")
  request = each(
    "local Europe/Paris 0 0",
    "local Europe/Paris 0 1",
    "local Europe/Paris 0 20",
    "utc Europe/Paris 2027-01-15T09:00:00",
    "utc Europe/Paris 2027-07-15T09:00:00",
    "utc Europe/Paris 2027-10-31T02:30:00",
    "utc Europe/Paris 2027-03-28T02:30:00",
    "next Europe/Paris 0 daily 06:30",
    "next Europe/Paris 0 daily 06:30 0",
    "next Europe/Paris 253402297199 daily 06:30",
    "local",
    "utc",
    "next",
    "nxet",
    "local Mars 0",
    "next Europe/Paris 0 x x",
    "local Europe/Paris x",
    "local Europe/Paris 0 x",
    "local Europe/Paris 999999999999",
  )

  // A request that isn't padded may be told to pad, but a wrong command would get no reply.
  size = if request == "nxet" { 300 } else { each(0, 300) }
  reply =
    reply_to(paris_only(), "{tag} {request}".pad_end(size)) else panic("a request is answered")
  expect reply_to(paris_only(), reply) is none
}
