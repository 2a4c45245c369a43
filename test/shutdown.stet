// Checks the built relay's stop, with the record going through a real pipe to a slow reader.
import exec
import tasks
import ./harness { Greenhouse }

// With the collector down, 100 new sensors have 200 events waiting each.
fn relay_with_backlog() -> Greenhouse {
  var greenhouse = Greenhouse.start()
  for sensor in 0..100 {
    greenhouse.send_in_batches(List.filled_by(200, counter => "bay-{sensor} {counter} x"), 100)
  }

  greenhouse
}

// The reader takes at most 1,000 lines a second.
fn check_slow_reader() {
  var greenhouse = relay_with_backlog(), missing = List<Text>()
  greenhouse.signal(:term)
  while greenhouse.next_record() is some(record) {
    [_, "missing", sensor, counter, "shutdown"] =
      record.words().list()[..] else panic("unexpected record: {record}")
    missing.push("{sensor} {counter}")
    if missing.size % 100 == 0 { _ = tasks.sleep(100ms) }
  }

  if missing.size != 20_000 or Set.of(missing).size != missing.size {
    panic("{missing.size} events were reported missing, or some were reported twice")
  }

  if exec.wait_for_end(greenhouse.process) is not :exited(0) { panic("it didn't stop cleanly") }
}

// The reader takes nothing, so only the second Ctrl-C can end the relay.
fn check_second_interrupt() {
  greenhouse = relay_with_backlog()
  greenhouse.signal(:int)
  if tasks.limit_waits(5s, () => exec.wait_for_end(greenhouse.process)) is not :timed_out {
    panic("it didn't wait for the reader")
  }

  greenhouse.signal(:int)
  if tasks.limit_waits(2s, () => exec.wait_for_end(greenhouse.process)) is not :killed(2) {
    panic("it didn't end at once")
  }
}

fn main() {
  check_slow_reader()
  check_second_interrupt()
}
