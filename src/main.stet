// clockbridge --listen HOST:PORT [--max-delay 250ms]
//
// A UDP server that translates timestamps between drifting device clocks.

must only panic explicitly

import cli
import io
import net
import serving
import tasks
import ./protocol
import ./registry { Registry }
import ./units { MaxDelay, Nanos }

type DelayOption = Duration where 1ms <= it <= 60s, "has to be from 1ms to 60s"

data Options is cli.Cli {
  listen: net.Address,             // where requests arrive
  max_delay: DelayOption = 250ms,  // the longest that a reading should take to get here
}

fn nanos_since(start: MonotonicTime) -> Nanos {
  Nanos.of(i128((Clock.monotonic() - start).micros()) * 1000) else panic("uptime is under 73 years")
}

// Answers one datagram at a time, since no request waits for anything. Returns true if it was
// canceled, and false if the socket failed.
fn serve(socket: net.Socket, max_delay: MaxDelay) -> Bool {
  start = Clock.monotonic()
  var registry = Registry.new(max_delay), datagram = List<u8>()
  loop {
    datagram.clear()
    match Udp.receive(socket, edit datagram, protocol.max_request_size) {
      :ok(_, sender) => {
        reply = protocol.answer(edit registry, datagram, nanos_since(start)) else continue
        _ = Udp.reply(socket, sender, reply)  // A client that hears nothing asks again.
      }
      :refused | :timed_out => {}
      :closed | :canceled | :malformed => return tasks.is_canceled()
    }
  }
}

fn main() -> u8 {
  Options { listen, max_delay } = cli.read<Options>("clockbridge") catch e { return cli.report(e) }
  _serving = serving.begin()
  socket = net.listen_udp(listen.host, listen.port) catch e {
    return io.report(1, "clockbridge: {e}")
  }

  port = net.LocalPort.of_socket(socket) else panic("an open UDP socket has a port")
  Console.line("listening on {listen.line_with_port(port)}")
  was_told_to_stop = tasks.cancel_when(
    () => serve(socket, max_delay.micros() * 1000),
    () => { _ = Signal.wait_for_term() },
  )
  if was_told_to_stop { 0 } else { io.report(1, "clockbridge: the socket failed") }
}
