fn sample_zones() -> Zones { Map.of_pairs([("Asia/Kathmandu", 20_700)]) }

fn ask(request: Str) -> Text? { reply_to(sample_zones(), request) }

test "an instant is converted to local time" {
  expect ask("a1 local Asia/Kathmandu 0") == "a1 ok 1970-01-01T05:45:00 20700\n"
  expect ask(" 7\tlocal  Asia/Kathmandu -20701\r\n") == "7 ok 1969-12-31T23:59:59 20700\n"
}

test "a bad request is told what's wrong with it" {
  expect ask("1 local") == "1 error bad-request\n"
  expect ask("1 local Mars/Gale 0") == "1 error unknown-zone\n"
  expect ask("1 local Asia/Kathmandu noon") == "1 error bad-time\n"
  expect ask("1 local Asia/Kathmandu 253402300799") == "1 error out-of-range\n"
  expect ask("1 local Asia/Kathmandu -9223372036854775808") == "1 error out-of-range\n"
}

test "a datagram that isn't a request gets no reply" {
  expect ask(each("", "1", "1 error bad-request\n", "GET / HTTP/1.1", "? local UTC 0")) is none
  expect ask("{"x".repeat(17)} local Asia/Kathmandu 0") is none
  expect reply_to(sample_zones(), [0xff, ' ', 'l']) is none
}
