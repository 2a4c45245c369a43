// Checks the built relay's status port on real sockets, at its largest sizes.
import exec
import net
import tasks
import ./harness { Client, Greenhouse, at_steady_pace, max_sensors }

// The record's reader takes nothing, so most of these copies' lines are left out.
fn check_counts_without_record() {
  var greenhouse = Greenhouse.start_with_status()
  for number in 0..1500 {
    for _ in 0..100 { greenhouse.send("fern 0 x") }
    greenhouse.forward(["moss {number % 256} x"])
  }

  var client = Client(greenhouse.status_port())
  asked_at = Clock.monotonic()
  (_, line) = client.ask("sensor fern") else panic("there's no answer")
  if Clock.monotonic() - asked_at > 1s { panic("the answer was held up") }
  if not line.contains(" accepted=1 ") or not line.contains(" duplicates=150000 ") {
    panic("the counts are wrong: {line}")
  }

  var record = ""
  while not record.contains(" unrecorded ") {
    record = greenhouse.next_record() else panic("no line was left out")
  }

  greenhouse.stop()
}

// Returns how many reports it got before the relay stopped.
fn ask_for_reports(status_port: net.Port) -> Int {
  var client = Client(status_port), reports = 0
  while client.ask("report") is some((count, last)) {
    if count != max_sensors + 1 or not last.starts_with("sensor fern ok ") {
      panic("a report has {count} lines, and ends with {last}")
    }

    reports += 1
  }

  reports
}

// Fern sends 100 readings a second, and the collector has to get each one promptly.
fn keep_sending(edit greenhouse: Greenhouse) {
  _ = at_steady_pace(5s, batch => {
    sent_at = Clock.monotonic()
    greenhouse.forward_fern(1)
    if Clock.monotonic() - sent_at > 500ms { panic("reading {batch + 1} was held up") }
  })
}

// One client reads none of its report, and another asks for one after another.
fn check_full_table() {
  var greenhouse = Greenhouse.start_with_status()
  greenhouse.fill_table()
  status_port = greenhouse.status_port()
  stalled = Client(status_port)
  stalled.connection.add("report\n")
  (_, reports) = tasks.all(
    () => {
      keep_sending(edit greenhouse)
      if exec.stop(greenhouse.process, :term, 4s) is not :exited(0) {
        panic("it didn't stop in time")
      }
    },
    () => ask_for_reports(status_port),
  )

  if reports == 0 { panic("no report was finished") }
}

fn check_freed_place() {
  var greenhouse = Greenhouse.start_with_status()
  greenhouse.fill_table()
  greenhouse.send("moss 0 x")
  greenhouse.expect_record(" dropped moss 0 too_many_sensors ")
  var client = Client(greenhouse.status_port())
  asked_at = Clock.monotonic()
  client.forget("fern")
  if Clock.monotonic() - asked_at > 1s { panic("the answer was held up") }
  greenhouse.expect_record(" forgotten fern")
  greenhouse.forward(["moss 1 x"])
  greenhouse.send("fern 1 x")
  greenhouse.expect_record(" dropped fern 1 too_many_sensors ")
  greenhouse.stop()
}

// Nine clients forget all the other sensors as fast as they can, while the record isn't read.
fn check_forgetting_all() {
  var greenhouse = Greenhouse.start_with_status(more: ["--silence", "1h"])
  greenhouse.fill_table()
  status_port = greenhouse.status_port()
  _ = tasks.all(
    () => keep_sending(edit greenhouse),
    () => {
      tasks.each_index(9, first => {
        var client = Client(status_port)
        for sensor in first..max_sensors - 1 by 9 { client.forget(sensor.zero_pad(63)) }
      })
    },
  )

  var client = Client(status_port)
  (count, last) = client.ask("report") else panic("there's no answer")
  if count != 2 or not last.contains(" accepted=501 ") { panic("the report ends with {last}") }
  for _ in 1..max_sensors { greenhouse.expect_record(" forgotten ") }
  greenhouse.stop()
}

// The relay wakes to find these datagrams in its socket, and the request that was sent after them.
fn check_forgetting_when_behind() {
  var greenhouse = Greenhouse.start_with_status()
  var client = Client(greenhouse.status_port())
  _ = client.ask("problems") else panic("there's no answer")
  greenhouse.signal(:stop)
  _ = tasks.sleep(100ms)
  for _ in 0..200 { greenhouse.send("fern 0 x") }
  _ = tasks.all(
    () => client.forget("fern"),
    () => {
      _ = tasks.sleep(100ms)
      greenhouse.signal(:cont)
    },
  )

  for _ in 0..200 { greenhouse.expect_record(" dropped fern 0 duplicate ") }
  greenhouse.expect_record(" forgotten fern")
  greenhouse.stop()
}

fn main() {
  check_counts_without_record()
  check_full_table()
  check_freed_place()
  check_forgetting_all()
  check_forgetting_when_behind()
}
