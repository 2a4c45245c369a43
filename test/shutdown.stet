// Checks the built relay's stop, with the record going through a real pipe to a slow reader.
import exec
import net
import tasks
import ./harness { Relay }

// With the collector down, 100 new sensors have 200 events waiting each.
fn relay_with_backlog(port: net.Port, collector_port: net.Port) -> Relay {
  var relay = Relay.start(port, collector_port)
  for sensor in 0..100 {
    for counter in 0..200 {
      relay.send("bay-{sensor} {counter} x")
      if counter % 100 == 99 {
        relay.send("sync")
        relay.expect_record(" malformed ")
      }
    }
  }

  relay
}

// The reader takes at most 1,000 lines a second.
fn check_slow_reader(port: net.Port, collector_port: net.Port) {
  var relay = relay_with_backlog(port, collector_port), missing = List<Text>()
  harness.signal(relay.process, :term)
  while relay.next_record() is some(record) {
    [_, "missing", sensor, counter, "shutdown"] =
      record.words().list()[..] else panic("unexpected record: {record}")
    missing.push("{sensor} {counter}")
    if missing.size % 100 == 0 { _ = tasks.sleep(100ms) }
  }

  if missing.size != 20_000 or Set.of(missing).size != missing.size {
    panic("{missing.size} events were reported missing, or some were reported twice")
  }

  if exec.wait_for_end(relay.process) is not :exited(0) { panic("it didn't stop cleanly") }
}

// The reader takes nothing, so only the second Ctrl-C can end the relay.
fn check_second_interrupt(port: net.Port, collector_port: net.Port) {
  relay = relay_with_backlog(port, collector_port)
  harness.signal(relay.process, :int)
  if tasks.limit_waits(5s, () => exec.wait_for_end(relay.process)) is not :timed_out {
    panic("it didn't wait for the reader")
  }

  harness.signal(relay.process, :int)
  if tasks.limit_waits(2s, () => exec.wait_for_end(relay.process)) is not :killed(2) {
    panic("it didn't end at once")
  }
}

fn main() {
  (port, collector_port) = harness.ports()
  check_slow_reader(port, collector_port)
  check_second_interrupt(port, collector_port)
}
