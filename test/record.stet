// Checks the built relay when more than 100,000 of its record's lines would have to wait.
import exec
import io
import tasks
import time
import ./harness { Greenhouse, Options }

// The reader takes nothing while the relay reads 150,000 malformed datagrams, and then catches up.
fn check_stalled_reader() {
  var greenhouse = Greenhouse.start()
  greenhouse.open_collector()
  greenhouse.forward_fern(1)
  for number in 1..=1500 {
    sent_at = Clock.monotonic()
    for _ in 0..100 { greenhouse.send("hello") }
    greenhouse.forward_fern(1)
    if Clock.monotonic() - sent_at > 3s { panic("reading {number} was held up") }
  }

  stall_end = Clock.now()
  var count = 0, record = greenhouse.next_record() else panic("the record is empty")
  while record.contains(" malformed ") {
    if time.parse(record.cut(' ').0) is not some(at) or at > stall_end {
      panic("the time is wrong: {record}")
    }

    count += 1
    record = greenhouse.next_record() else panic("the record ended after {count} lines")
  }

  if count < 100_000 or count > 110_000 or record.cut(' ').1 != "unrecorded {150_000 - count}" {
    panic("got {count} lines, and then {record}")
  }

  greenhouse.send("hello")
  greenhouse.expect_record(" malformed ")
  greenhouse.stop()
}

const file: Path = "record.txt"

// Waits until the relay has written past `size`.
fn wait_for_growth(size: Int) {
  deadline = Clock.monotonic() + 30s
  while (io.stat(file)?.size else 0) <= size {
    if tasks.sleep(100us) is not :woke or Clock.monotonic() > deadline {
      panic("the record didn't grow")
    }
  }
}

// Returns once the sync's line is in the file.
fn send_batch(greenhouse: Greenhouse, datagrams: [Text]) {
  size = io.stat(file)?.size else panic("the record is gone")
  for datagram in datagrams { greenhouse.send(datagram) }
  greenhouse.send_sync()
  wait_for_growth(size)
}

// With the backlog full, 64,000 holds end while the relay is suspended. Nearly all of those events
// have a gap too, so 127,000 lines come at once.
fn check_burst_to_file() {
  greenhouse = Greenhouse.launch(Options { hold: "5s" }, :file(file, :truncate))
  wait_for_growth(0)
  for batch in 0..1000 {
    send_batch(
      greenhouse,
      List.filled_by(100, i => "vine-{batch / 100} {(100 * (batch % 100) + i) % 256} x"),
    )
  }

  for sensor in 0..1000 {
    send_batch(greenhouse, List.filled_by(64, i => "bay-{sensor} {2 * i} x"))
  }

  greenhouse.signal(:stop)
  _ = tasks.sleep(5s)
  greenhouse.signal(:cont)
  send_batch(greenhouse, [])
  if exec.stop(greenhouse.process, :term, 30s) is not :exited(0) { panic("it didn't stop cleanly") }
  record = io.read_text(file)
  if record.count(" missing ") != 100_000 + 127_000 or record.contains(" unrecorded ") {
    panic("the file lost lines")
  }
}

fn main() {
  check_stalled_reader()
  check_burst_to_file()
}
