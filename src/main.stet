// local-time --rules FILE --listen HOST:PORT
//
// A UDP server that converts between universal and local time. It keeps nothing between requests,
// so a caller whose request or reply is lost just asks again.

import cli
import io
import net
import serving
import system
import tasks
import ./compile { Zones }
import ./protocol

// Nothing else is ever sent.
claim never uses Udp except [Udp.listen, Udp.receive, handle_datagram]

// Rules only come from a text file as `man zic` defines one: whole lines, with no zero bytes.
claim before compile.compile(text) {
  (text.size == 0 or text[text.size - 1] == '\n') and not text.bytes.has(0)
}

data Options is cli.Cli {
  rules: cli.File,      // the zone rules, in the source format of the tz database
  listen: net.Address,  // where callers send their requests
}

data Datagram { sender: net.Peer, bytes: List<u8> }

fn next_datagram(socket: net.Socket) -> tasks.Next<Datagram> {
  var bytes = List<u8>()
  match Udp.receive(socket, edit bytes, protocol.max_datagram_size) {
    :ok(_, sender) => :ok(Datagram { sender, bytes })
    :refused | :timed_out => :not_yet
    :closed | :canceled | :malformed => :done
  }
}

fn handle_datagram(socket: net.Socket, zones: Zones, datagram: Datagram) {
  // Whoever is named as the sender gets one reply at most, and not a much larger one.
  claim Udp.reply.calls.size <= 1
  claim before Udp.reply(_, to, bytes) {
    to == datagram.sender and bytes.size <= 3 * datagram.bytes.size
  }

  // If there's a reply, it's sent as it is.
  claim (Udp.reply.calls.size == 1) == (protocol.reply_to(zones, datagram.bytes) is not none)
  claim before Udp.reply(_, _, bytes) {
    protocol.reply_to(zones, datagram.bytes) is some(reply) and bytes == reply.bytes
  }

  reply = protocol.reply_to(zones, datagram.bytes) else return

  // To the caller, a reply that can't be sent is the same as one that the network lost.
  _ = Udp.reply(socket, datagram.sender, reply)
}

// Returns true if it was canceled, and false if the socket failed.
fn serve(socket: net.Socket, zones: Zones) -> Bool {
  tasks.workers<Datagram>(
    limits: tasks.request_limits,
    () => next_datagram(socket),
    datagram => handle_datagram(socket, zones, datagram),
  )
  tasks.is_canceled()
}

// The exit code is 2 for a bad option or rules file, and 1 for any other failure.
fn main() -> u8 {
  Options { rules, listen } = cli.read<Options>("local-time") catch e { return cli.report(e) }
  file = io.read(rules.path()) catch e { return io.report(2, "local-time: {e}") }
  zones = compile.load(file) catch e {
    return io.report(2, "local-time: {rules}:{e.line}: {system.unquoted_line(e.message)}")
  }

  _serving = serving.begin()
  socket = net.listen_udp(listen.host, listen.port) catch e {
    return io.report(1, "local-time: {e}")
  }

  Console.line("listening on {listen}")
  was_told_to_stop =
    tasks.cancel_when(() => serve(socket, zones), () => { _ = Signal.wait_for_term() })
  if was_told_to_stop { 0 } else { io.report(1, "local-time: the socket failed") }
}
