// Checks on real sockets, with the longest events, that the built relay keeps counter order, and
// that it reports every event when it has too many.
import exec
import ./harness { Greenhouse, Options, max_sensors }

const max_waiting_per_sensor = 10_000

// The longest name and the longest reading.
fn event_line(sensor: Int, number: Int) -> Text {
  "{sensor.zero_pad(63)} {number % 256} {number.zero_pad(512)}"
}

// Three laps of the counter, in batches that are sent backward and twice.
fn check_reordering() {
  var greenhouse = Greenhouse.start()
  greenhouse.open_collector()
  greenhouse.forward([event_line(0, 0)])
  for first in 1..769 by 16 {
    for number in reverse first..first + 16 {
      greenhouse.send(event_line(0, number))
      greenhouse.send(event_line(0, number))
    }

    for number in first..first + 16 {
      greenhouse.confirm(event_line(0, number))
      greenhouse.expect_record(" duplicate from 127.0.0.1:")
    }
  }

  greenhouse.stop()
}

// With the collector down, one sensor overfills its room and loses 255 events. Its next one then
// has the same counter as the last one that the collector gets.
fn check_order_after_loss() {
  var greenhouse = Greenhouse.start(Options { hold: "0s" })
  last_kept = max_waiting_per_sensor  // Event 0 has left the backlog, and waits for a connection.
  greenhouse.send_in_batches(List.filled_by(last_kept + 1, number => event_line(0, number)), 50)
  for number in last_kept + 1..last_kept + 256 {
    greenhouse.send(event_line(0, number))
    greenhouse.expect_record(" {number % 256} backlog")
  }

  greenhouse.open_collector()
  for number in 0..=last_kept { greenhouse.confirm(event_line(0, number)) }
  greenhouse.send(event_line(0, last_kept + 256))
  greenhouse.send(event_line(0, last_kept + 257))
  greenhouse.confirm(event_line(0, last_kept + 257))
  greenhouse.expect_record(" {last_kept % 256} out_of_order")
  greenhouse.stop()
}

// With the collector down, fills the sensor table and overfills the backlog. Every event has to be
// reported missing, exactly once.
fn check_overload() {
  var greenhouse = Greenhouse.start(), missing = List<Text>()
  for first in 0..max_sensors by 25 {
    for sensor in first..first + 25 {
      greenhouse.send(event_line(sensor, 0))
      greenhouse.send(event_line(sensor, 1))
    }

    greenhouse.send_sync()
    collect_missing(edit greenhouse, edit missing, until: " malformed ")
  }

  greenhouse.send(event_line(max_sensors, 0))
  collect_missing(edit greenhouse, edit missing, until: " too_many_sensors ")
  greenhouse.signal(:term)
  while greenhouse.next_record() is some(record) { missing.push(missing_event(record)) }
  if exec.wait_for_end(greenhouse.process) is not :exited(0) { panic("it didn't stop cleanly") }
  if missing.size != 2 * max_sensors or Set.of(missing).size != missing.size {
    panic("{missing.size} events were reported missing, or some were reported twice")
  }
}

fn collect_missing(edit greenhouse: Greenhouse, edit missing: List<Text>, until: Str) {
  loop {
    record = greenhouse.next_record() else panic("the record ended before {until}")
    if record.contains(until) { return }
    missing.push(missing_event(record))
  }
}

fn missing_event(record: Str) -> Text {
  [_, "missing", sensor, counter, "backlog" | "shutdown"] =
    record.words().list()[..] else panic("unexpected record: {record}")
  "{sensor} {counter}"
}

fn main() {
  check_reordering()
  check_order_after_loss()
  check_overload()
}
