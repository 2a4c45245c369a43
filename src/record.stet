// The growers' record, on standard output: a line for each thing that didn't reach the collector,
// and for each sensor that goes quiet, comes back or is forgotten.
import addr
import net
import tasks
import ./event { Event, SensorName }
import ./printer { Printer }
import ./vitals { Change }

pub type Cause =
  | gap           // it didn't arrive before the hold ended
  | backlog       // too many events were already waiting for the collector
  | unconfirmed   // it was sent, but the collector didn't say that it was stored
  | out_of_order  // after earlier losses, the collector couldn't have followed its counter
  | shutdown      // the relay stopped before it could be sent

// The first lines, and the only ones without a time.
pub fn listening(address: LogLine) { Printer.push(Clock.now(), "listening on {address}") }

pub fn status_on(address: LogLine) { Printer.push(Clock.now(), "status on {address}") }

pub fn missing(sensor: SensorName, counters: [u8], cause: Cause) {
  write("missing {sensor} {counters.map(counter => "{counter}").join(",")} {cause.name}")
}

// The sender is the last repeater that handled the datagram.
pub fn dropped(event: Event, reason: Str, sender: net.Peer) {
  write("dropped {event.sensor} {event.counter} {reason} from {endpoint_of(sender)}")
}

pub fn malformed(sender: net.Peer) { write("malformed from {endpoint_of(sender)}") }

pub fn changed(sensor: SensorName, change: Change) { write("{change.name} {sensor}") }

pub fn forgotten(sensor: SensorName) { write("forgotten {sensor}") }

pub fn endpoint_of(sender: net.Peer) -> addr.Endpoint {
  sender.endpoint() else panic("a UDP sender has an address")
}

fn write(line: Str) {
  // A burst of lines mustn't be blamed on the reader, so the printer gets to run first. For a file
  // it never waits, and so makes room for all of them.
  if Printer.needs_yield() { _ = tasks.sleep(0s) }
  now = Clock.now()
  Printer.push(now, "{now} {line}")
}
