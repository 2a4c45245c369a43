// Checks on real sockets that readings come before status clients that ask without pause.
import exec
import net
import tasks
import ./harness { Client, Greenhouse, at_steady_pace, expect_on_time, host, keep_asking }

type Habit = asks(Text) | connects(Text)

const habits: List<Habit> = [
  :asks("report"),
  :asks("problems"),
  :asks("sensor fern"),
  :asks("forget ivy"),
  :asks("hello"),
  :connects("report\n"),
]

fn add_sensors(edit greenhouse: Greenhouse, count: Int) {
  lines = List.filled_by(count, sensor => "bay-{sensor} 0 x") + ["moss 0 x"]
  for batch in lines.chunks(150) { greenhouse.forward(batch) }
}

// Sends some of fern's readings and copies of moss's 0 every 10 ms, and returns how late it ended.
// Each batch waits for the one before it to be forwarded. So a relay that can't keep up makes this
// late, while a hiccup of the machine's doesn't overflow the socket.
fn send_readings(
  edit greenhouse: Greenhouse,
  time: Duration,
  readings_per_second: Int,
  copies_per_second: Int = 0,
) -> Duration {
  at_steady_pace(time, _ => {
    for _ in 0..copies_per_second / 100 { greenhouse.send("moss 0 x") }
    greenhouse.forward_fern(readings_per_second / 100)
  })
}

// Nobody reads the record, so 110,000 copies leave no room for its lines.
fn fill_record(edit greenhouse: Greenhouse) {
  _ = send_readings(edit greenhouse, 4400ms, readings_per_second: 100, copies_per_second: 25_000)
}

// A flood leaves thousands of connections in the system's queue, and those fill the relay's 16
// seats until it has worked through them.
fn wait_for_seats(greenhouse: Greenhouse) {
  deadline = Clock.monotonic() + 30s
  loop {
    var client = Client(greenhouse.status_port())
    if client.ask("hello") is not none { return }
    if Clock.monotonic() > deadline { panic("the seats stayed taken") }
  }
}

fn expect_healthy_fern(greenhouse: Greenhouse) {
  _ = tasks.sleep(300ms)  // The last `ok` is still on its way, and other clients are leaving.
  var client = Client(greenhouse.status_port())
  (_, line) = client.ask("sensor fern") else panic("there's no answer")
  counts =
    " accepted={greenhouse.fern_count} forwarded={greenhouse.fern_count} waiting=0 lost=0 gaps=0 "
  if not line.starts_with("sensor fern ok ") or not line.contains(counts) { panic("got {line}") }
}

// A plain stop would wait for the record to be read.
fn kill(greenhouse: Greenhouse) {
  greenhouse.signal(:kill)
  _ = exec.wait_for_end(greenhouse.process)
}

fn check_stalled_reader() {
  var greenhouse = Greenhouse.start_with_status(rate: 1000)
  add_sensors(edit greenhouse, 300)
  fill_record(edit greenhouse)
  port = greenhouse.status_port()
  lateness = tasks.cancel_when(
    () => send_readings(edit greenhouse, 5s, readings_per_second: 100, copies_per_second: 5000),
    () => tasks.each_index(4, _ => keep_asking(port, "report")),
  )

  expect_on_time("a stalled reader and four clients", lateness)
  expect_healthy_fern(greenhouse)
  kill(greenhouse)
}

fn check_one_client() {
  var greenhouse = Greenhouse.start_with_status(rate: 5000)
  port = greenhouse.status_port()
  lateness = tasks.cancel_when(
    () => send_readings(edit greenhouse, 15s, readings_per_second: 2000),
    () => keep_asking(port, "sensor fern"),
  )

  expect_on_time("one client", lateness)
  expect_healthy_fern(greenhouse)
  greenhouse.stop()
}

// Opens one connection after another, and leaves each without its answer.
fn keep_connecting(status_port: net.Port, text: Str) {
  while not tasks.is_canceled() {
    :ok(connection) = Net.connect(host, status_port) else continue
    _ = Net.write(connection, text)
    net.reset(connection)
  }
}

// Whatever one client does, or all 16 with the reader stalled too, the readings keep their pace.
fn check_every_habit() {
  var greenhouse = Greenhouse.start_with_status(rate: 1_000_000)
  add_sensors(edit greenhouse, 600)
  port = greenhouse.status_port()
  for (clients, copies_per_second) in [(1, 0), (16, 5000)] {
    if copies_per_second > 0 { fill_record(edit greenhouse) }
    for habit in habits {
      lateness = tasks.cancel_when(
        () => send_readings(
          edit greenhouse,
          1s,
          readings_per_second: 3000,
          copies_per_second: copies_per_second,
        ),
        () => tasks.each_index(clients, _ => match habit {
          :asks(request) => keep_asking(port, request)
          :connects(text) => keep_connecting(port, text)
        }),
      )

      expect_on_time("{clients} of {habit}", lateness)
      if habit is :connects(_) { wait_for_seats(greenhouse) }
      expect_healthy_fern(greenhouse)
    }
  }

  kill(greenhouse)
}

fn main() {
  check_every_habit()
  check_stalled_reader()
  check_one_client()
}
