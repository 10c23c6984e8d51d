// These tests run the real main on a simulated network and clock.
import tasks
import server/scenarios {
  CommandResult, checkpoint, run_command, send_sigterm, udp_connect_to, write_bytes,
}
import ./helpers { zone_changing_at }

with scenarios

const arguments: [Str; 4] = ["--rules", "zones.txt", "--listen", "127.0.0.1:8090"]

fn with_server(scenario: fn()) {
  scenarios.run(main, settings: arguments, files: [("zones.txt", "Zone UTC 0 - UTC\n")], scenario)
}

// Sends one datagram, and returns the reply, which is empty if none comes within a second.
fn ask(client: Str, request: Str) -> Text {
  udp_connect_to(client, 8090)
  write_bytes(client, request, 1s).bytes().utf8_lossy()
}

test "the server ignores noise and oversized datagrams, and answers the next request" {
  with_server(() => {
    expect ask("display", "\0\0\0") == ""
    expect ask("display", "1 local UTC 60".pad_end(1201)) == ""
    expect ask("display", "2 local UTC 60".pad_end(1200))
      == "2 ok 1970-01-01T00:01:00 0 UTC std\nend\n"
  })
}

test "the server says that a command is wrong, and doesn't answer if that comes back to it" {
  with_server(() => {
    reply = ask("display", "1 nxet UTC 0 daily 06:30".pad_end(1200))
    expect reply == "1 error unknown-command\n"
    expect ask("display", reply) == ""
  })
}

// Each of these services answers any datagram, so it would answer a reply too.
test "the server doesn't answer a daytime service, an error or a prompt" {
  said = each("Wed Jan  6 15:25:42 2027\r\n", "ERROR\r\n", "Unknown command\r\n> ")
  with_server(() => { expect ask("service", said) == "" })
}

test "callers that ask at once each get their own answer" {
  with_server(() => {
    replies = simulate(
      only: [],
      () => tasks.map_index(3, i => ask("display-{i}", "{i} local UTC {i}".pad_end(300))),
    )
    for i, reply in replies {
      expect reply == "{i} ok 1970-01-01T00:00:0{i} 0 UTC std\nend\n"
    }
  })
}

test "SIGTERM stops the server cleanly" {
  with_server(() => {
    since = checkpoint()
    send_sigterm()
    expect since.exit_codes() == [0] and checkpoint().at - since.at < 1000
  })
}

test "a server whose socket fails exits with 1, and says so" {
  files: [(Str, [u8]); 1] = [("zones.txt", "Zone UTC 0 - UTC\n")]
  scenarios.run(main, autostart: false, files: files, () => {
    Udp.receive.answer_next(each(:closed, :malformed))
    run = run_command("--rules zones.txt --listen 127.0.0.1:8090")
    expect (run.exit_code, run.stderr) == (1, "local-time: the socket failed\n")
  })
}

test "a missing or mistaken rules file stops the server before it listens" {
  files: [(Str, [u8]); 1] = [("bad.txt", "Zone A 0 - UTC\nZone B 1:60 - X\n")]
  scenarios.run(main, autostart: false, files: files, () => {
    expect run_command("--rules bad.txt --listen 127.0.0.1:8090") == CommandResult {
      exit_code: 2,
      stderr: "local-time: bad.txt:2: '1:60' isn't an offset of under 24 hours\n",
    }

    expect run_command("--rules gone.txt --listen 127.0.0.1:8090") == CommandResult {
      exit_code: 2,
      stderr: "local-time: \"gone.txt\": no such file or folder\n",
    }
  })
}

// What the server says as it refuses to start with this file. Its address is taken, so that it
// exits even if it accepts the file.
fn refusal_of(rules: [u8]) -> Text {
  files: [(Str, [u8]); 2] = [("zones.txt", "Zone UTC 0 - UTC\n"), ("bad.txt", rules)]
  var said = ""
  scenarios.run(main, settings: arguments, files: files, () => {
    run = run_command("--rules bad.txt --listen 127.0.0.1:8090")
    said = if run.exit_code == 2 { run.stderr } else { "accepted" }
  })

  said
}

// The whole line goes on with an UNTIL of 1891.
test "a rules file that was cut off in a line is refused" {
  expect refusal_of("Zone UTC 0 - UTC\nZone Europe/Paris 0:9:21 - LMT")
    == "local-time: bad.txt:2: this line has no line feed, so the file may be cut off\n"
}

// A crash can leave a block of a file like that.
test "a rules file in which zeros have replaced some lines is refused" {
  expect refusal_of("Zone UTC 0 - UTC\n# Fra{"\0".repeat(40)}\nLink UTC Zulu\n")
    == "local-time: bad.txt:2: this line has a zero byte\n"
}

test "a rules file that isn't UTF-8 is refused with its line" {
  expect refusal_of(concat(["Zone UTC 0 - UTC # é\n# Z", [u8(0xfc)], "rich\nLink UTC Zulu\n"]))
    == "local-time: bad.txt:2: this line isn't UTF-8\n"
}

test "unused rules, an UNTIL out of order and too many changes each stop the server" {
  crowded = zone_changing_at(List.filled_by(49, i => "2030 Jan 1 {i * 12}"))
  (rules, reason) = each(
    ("Z A 0 - X\nR Eu 1996 o - Mar 1 0 1 S\n", "2: no zone uses the rules named Eu"),
    ("Z A 1 - X 2007\n0 - Y 2007\n1 - X\n", "2: this line's UNTIL isn't later than the one before"),
    (crowded, "50: the clocks change over 48 times in the year 2030"),
  )
  expect refusal_of(rules) == "local-time: bad.txt:{reason}\n"
}

test "a byte that can't be in the text is refused with its line, wherever it is" {
  lines = ["Z A 0 - X\n", "\n", "#é\r\n", "L A B\n"]
  row = each(0..lines.size)
  var file = concat([lines[..row].join("")])
  position = file.size + each(0..lines[row].size)
  file.extend(lines[row..].join(""))
  file[position] = each(u8(0), 0xe9, 0xff)
  expect refusal_of(file).starts_with("local-time: bad.txt:{row + 1}: ")
}

test "a server whose address is taken exits with 1, and leaves the first one running" {
  with_server(() => {
    expect run_command("--rules zones.txt --listen 127.0.0.1:8090") == CommandResult {
      exit_code: 1,
      stderr: "local-time: \"127.0.0.1:8090\": can't listen on port 8090: the address is already in use\n",
    }

    expect ask("display", "1 local UTC 0".pad_end(300)).starts_with("1 ok ")
  })
}
