// Checks the built relay while its record's reader is stalled.
import net
import streams
import tasks
import time
import ./harness { Relay, confirm, host }

// The reader takes nothing while the relay reads 150,000 malformed datagrams, and then catches up.
fn check_stalled_reader(port: net.Port, collector_port: net.Port) {
  listener = net.listen(host, collector_port)
  var relay = Relay.start(port, collector_port), requests = streams.LineReader.new(1024)
  relay.send("fern 0 x")
  :ok(collector) = tasks.limit_waits(30s, () => Net.accept(listener)) else panic("no connection")
  confirm(collector, edit requests, "fern 0 x")
  for number in 1..=1500 {
    sent_at = Clock.monotonic()
    for _ in 0..100 { relay.send("hello") }

    // Waiting for this one also keeps the socket's buffer from overflowing.
    relay.send("fern {number % 256} x")
    confirm(collector, edit requests, "fern {number % 256} x")
    if Clock.monotonic() - sent_at > 3s { panic("reading {number} was held up") }
  }

  stall_end = Clock.now()
  var count = 0, record = relay.next_record() else panic("the record is empty")
  while record.contains(" malformed ") {
    if time.parse(record.cut(' ').0) is not some(at) or at > stall_end {
      panic("the time is wrong: {record}")
    }

    count += 1
    record = relay.next_record() else panic("the record ended after {count} lines")
  }

  if count < 100_000 or count > 110_000 or record.cut(' ').1 != "unrecorded {150_000 - count}" {
    panic("got {count} lines, and then {record}")
  }

  relay.send("hello")
  relay.expect_record(" malformed ")
  relay.stop()
}

fn main() {
  (port, collector_port) = harness.ports()
  check_stalled_reader(port, collector_port)
}
