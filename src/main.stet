// clockbridge --listen HOST:PORT
//
// A UDP server that translates timestamps between drifting device clocks.

import cli
import io
import net
import serving
import tasks
import ./protocol
import ./registry { Registry }

data Options is cli.Cli {
  listen: net.Address,  // where requests arrive
}

// Answers one datagram at a time, since no request waits for anything. Returns true if it was
// canceled, and false if the socket failed.
fn serve(socket: net.Socket) -> Bool {
  var registry = Registry.new(), datagram = List<u8>()
  loop {
    datagram.clear()
    match Udp.receive(socket, edit datagram, protocol.max_request_size) {
      :ok(_, sender) => {
        reply = protocol.answer(edit registry, datagram) else continue
        _ = Udp.reply(socket, sender, reply)  // A client that hears nothing asks again.
      }
      :refused | :timed_out => {}
      :closed | :canceled | :malformed => return tasks.is_canceled()
    }
  }
}

fn main() -> u8 {
  Options { listen } = cli.read<Options>("clockbridge") catch e { return cli.report(e) }
  _serving = serving.begin()
  socket = net.listen_udp(listen.host, listen.port) catch e {
    return io.report(1, "clockbridge: {e}")
  }

  Console.line("listening on {listen}")
  was_told_to_stop = tasks.cancel_when(() => serve(socket), () => { _ = Signal.wait_for_term() })
  if was_told_to_stop { 0 } else { io.report(1, "clockbridge: the socket failed") }
}
