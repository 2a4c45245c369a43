// Checks the built relay's status port on real sockets, at its largest sizes.
import exec
import net
import streams
import tasks
import ./harness { Client, Relay, confirm, fill_table, max_sensors, start_with_status }

// The record's reader takes nothing, so most of these copies' lines are left out.
fn check_counts_without_record() {
  var requests = streams.LineReader.new(1024)
  var (relay, status_port, collector) = start_with_status(edit requests)
  for number in 0..1500 {
    for _ in 0..100 { relay.send("fern 0 x") }

    // Waiting for this one keeps the socket's buffer from overflowing.
    relay.send("moss {number % 256} x")
    confirm(collector, edit requests, "moss {number % 256} x")
  }

  var client = Client(status_port)
  asked_at = Clock.monotonic()
  (_, line) = client.ask("sensor fern") else panic("there's no answer")
  if Clock.monotonic() - asked_at > 1s { panic("the answer was held up") }
  if not line.contains(" accepted=1 ") or not line.contains(" duplicates=150000 ") {
    panic("the counts are wrong: {line}")
  }

  var record = ""
  while not record.contains(" unrecorded ") {
    record = relay.next_record() else panic("no line was left out")
  }

  relay.stop()
}

// Returns how many reports it got before the relay stopped.
fn ask_for_reports(status_port: net.Port) -> Int {
  var client = Client(status_port), reports = 0
  while client.ask("report") is some((count, last)) {
    if count != max_sensors + 1 or not last.starts_with("sensor fern ok ") {
      panic("a report has {count} lines, and ends with {last}")
    }

    reports += 1
  }

  reports
}

// Fern sends 100 readings a second, and the collector has to get each one promptly.
fn keep_sending(relay: Relay, collector: net.Conn, edit requests: streams.LineReader) {
  started_at = Clock.monotonic()
  for number in 1..=500 {
    _ = tasks.sleep(started_at + 10ms * number - Clock.monotonic())
    sent_at = Clock.monotonic()
    relay.send("fern {number % 256} x")
    confirm(collector, edit requests, "fern {number % 256} x")
    if Clock.monotonic() - sent_at > 500ms { panic("reading {number} was held up") }
  }
}

// One client reads none of its report, and another asks for one after another.
fn check_full_table() {
  var requests = streams.LineReader.new(1024)
  var (relay, status_port, collector) = start_with_status(edit requests)
  fill_table(edit relay, collector, edit requests)
  stalled = Client(status_port)
  stalled.connection.add("report\n")
  (_, reports) = tasks.all(
    () => {
      keep_sending(relay, collector, edit requests)
      if exec.stop(relay.process, :term, 4s) is not :exited(0) { panic("it didn't stop in time") }
    },
    () => ask_for_reports(status_port),
  )

  if reports == 0 { panic("no report was finished") }
}

fn check_freed_place() {
  var requests = streams.LineReader.new(1024)
  var (relay, status_port, collector) = start_with_status(edit requests)
  fill_table(edit relay, collector, edit requests)
  relay.send("moss 0 x")
  relay.expect_record(" dropped moss 0 too_many_sensors ")
  var client = Client(status_port)
  asked_at = Clock.monotonic()
  client.forget("fern")
  if Clock.monotonic() - asked_at > 1s { panic("the answer was held up") }
  relay.expect_record(" forgotten fern")
  relay.send("moss 1 x")
  confirm(collector, edit requests, "moss 1 x")
  relay.send("fern 1 x")
  relay.expect_record(" dropped fern 1 too_many_sensors ")
  relay.stop()
}

// Nine clients forget all the other sensors as fast as they can, while the record isn't read.
fn check_forgetting_all() {
  var requests = streams.LineReader.new(1024)
  var (relay, status_port, collector) = start_with_status(edit requests, more: ["--silence", "1h"])
  fill_table(edit relay, collector, edit requests)
  _ = tasks.all(
    () => keep_sending(relay, collector, edit requests),
    () => {
      tasks.each_index(9, first => {
        var client = Client(status_port)
        for sensor in first..max_sensors - 1 by 9 { client.forget(sensor.zero_pad(63)) }
      })
    },
  )

  var client = Client(status_port)
  (count, last) = client.ask("report") else panic("there's no answer")
  if count != 2 or not last.contains(" accepted=501 ") { panic("the report ends with {last}") }
  for _ in 1..max_sensors { relay.expect_record(" forgotten ") }
  relay.stop()
}

// The relay wakes to find these datagrams in its socket, and the request that was sent after them.
fn check_forgetting_when_behind() {
  var requests = streams.LineReader.new(1024)
  var (relay, status_port, _collector) = start_with_status(edit requests)
  var client = Client(status_port)
  _ = client.ask("problems") else panic("there's no answer")
  harness.signal(relay.process, :stop)
  _ = tasks.sleep(100ms)
  for _ in 0..200 { relay.send("fern 0 x") }
  _ = tasks.all(
    () => client.forget("fern"),
    () => {
      _ = tasks.sleep(100ms)
      harness.signal(relay.process, :cont)
    },
  )

  for _ in 0..200 { relay.expect_record(" dropped fern 0 duplicate ") }
  relay.expect_record(" forgotten fern")
  relay.stop()
}

fn main() {
  check_counts_without_record()
  check_full_table()
  check_freed_place()
  check_forgetting_all()
  check_forgetting_when_behind()
}
