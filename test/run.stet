// Checks the built relay on real sockets, at its largest sizes. It runs in an empty folder, with
// the program's path in PROGRAM and a free port in PORT.
import exec
import net
import streams
import tasks
import ./harness { Relay, confirm, host }

const max_sensors = 100_000
const max_waiting_per_sensor = 10_000

// The longest name and the longest reading.
fn event_line(sensor: Int, number: Int) -> Text {
  "{sensor.zero_pad(63)} {number % 256} {number.zero_pad(512)}"
}

// Three laps of the counter, in batches that are sent backward and twice.
fn check_reordering(port: net.Port, collector_port: net.Port) {
  listener = net.listen(host, collector_port)
  var relay = Relay.start(port, collector_port), requests = streams.LineReader.new(1024)
  relay.send(event_line(0, 0))
  :ok(collector) = tasks.limit_waits(30s, () => Net.accept(listener)) else panic("no connection")
  confirm(collector, edit requests, event_line(0, 0))
  for first in 1..769 by 16 {
    for number in reverse first..first + 16 {
      relay.send(event_line(0, number))
      relay.send(event_line(0, number))
    }

    for number in first..first + 16 {
      confirm(collector, edit requests, event_line(0, number))
      relay.expect_record(" duplicate from 127.0.0.1:")
    }
  }

  relay.stop()
}

// With the collector down, one sensor overfills its room and loses 255 events. Its next one then
// has the same counter as the last one that the collector gets.
fn check_order_after_loss(port: net.Port, collector_port: net.Port) {
  var relay = Relay.start(port, collector_port, hold: "0s"), requests = streams.LineReader.new(1024)
  last_kept = max_waiting_per_sensor  // Event 0 has left the queue, and waits for a connection.
  for number in 0..=last_kept {
    relay.send(event_line(0, number))
    if number % 50 == 0 {
      relay.send("sync")
      relay.expect_record(" malformed ")
    }
  }

  for number in last_kept + 1..last_kept + 256 {
    relay.send(event_line(0, number))
    relay.expect_record(" {number % 256} backlog")
  }

  listener = net.listen(host, collector_port)
  :ok(collector) = tasks.limit_waits(30s, () => Net.accept(listener)) else panic("no connection")
  for number in 0..=last_kept { confirm(collector, edit requests, event_line(0, number)) }
  relay.send(event_line(0, last_kept + 256))
  relay.send(event_line(0, last_kept + 257))
  confirm(collector, edit requests, event_line(0, last_kept + 257))
  relay.expect_record(" {last_kept % 256} out_of_order")
  relay.stop()
}

// With the collector down, fills the sensor table and overfills the backlog. Every event has to be
// reported missing, exactly once.
fn check_overload(port: net.Port, collector_port: net.Port) {
  var relay = Relay.start(port, collector_port), missing = List<Text>()
  for first in 0..max_sensors by 25 {
    for sensor in first..first + 25 {
      relay.send(event_line(sensor, 0))
      relay.send(event_line(sensor, 1))
    }

    // Waiting for this one's record keeps the socket's buffer from overflowing.
    relay.send("sync")
    collect_missing(edit relay, edit missing, until: " malformed ")
  }

  relay.send(event_line(max_sensors, 0))
  collect_missing(edit relay, edit missing, until: " too_many_sensors ")
  harness.signal(relay.process, :term)
  while relay.next_record() is some(record) { missing.push(missing_event(record)) }
  if exec.wait_for_end(relay.process) is not :exited(0) { panic("it didn't stop cleanly") }
  if missing.size != 2 * max_sensors or Set.of(missing).size != missing.size {
    panic("{missing.size} events were reported missing, or some were reported twice")
  }
}

fn collect_missing(edit relay: Relay, edit missing: List<Text>, until: Str) {
  loop {
    record = relay.next_record() else panic("the record ended before {until}")
    if record.contains(until) { return }
    missing.push(missing_event(record))
  }
}

fn missing_event(record: Str) -> Text {
  [_, "missing", sensor, counter, "backlog" | "shutdown"] =
    record.words().list()[..] else panic("unexpected record: {record}")
  "{sensor} {counter}"
}

fn main() {
  (port, collector_port) = harness.ports()
  check_reordering(port, collector_port)
  check_order_after_loss(port, collector_port)
  check_overload(port, collector_port)
}
