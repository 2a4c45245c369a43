// relay --listen HOST:PORT [--hold 2s]

import cli
import net
import serving
import tasks
import ./intake

// Relays sensors' events to a collector, in counter order and without duplicates.
data Options is cli.Cli {
  listen: net.Address,  // where the sensors send their datagrams
  hold: Duration = 2s,  // how long an event may wait for earlier counters
}

// The exit code is 2 for a bad option, and 1 for any other failure.
fn main() {
  options = cli.read<Options>("relay")
  _serving = serving.begin()
  socket = net.listen_udp(options.listen.host, options.listen.port)
  port = LocalPort.of_socket(socket) else panic("a listening socket has a port")
  Console.line("listening on {options.listen.line_with_port(port)}")
  tasks.cancel_when(() => intake.run(socket, options.hold), () => { _ = Signal.wait_for_term() })
}
