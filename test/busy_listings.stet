// Checks on real sockets that, with a full table, readings come before clients that keep asking for
// answers that go through every sensor.
import tasks
import ./harness { Greenhouse, keep_asking }

fn main() {
  var greenhouse = Greenhouse.start_with_status()
  greenhouse.fill_table()
  status_port = greenhouse.status_port()
  for round, request in ["problems", "report"] {
    started_at = Clock.monotonic()
    tasks.cancel_when(
      // For 4 seconds, 5,000 readings come each second, and each is from another sensor.
      () => for batch in 0..400 {
        _ = tasks.sleep(started_at + 10ms * batch - Clock.monotonic())
        lines = List.filled_by(50, i => "{(50 * batch + i).zero_pad(63)} {round + 1} x")
        greenhouse.forward(lines)
      },
      () => tasks.each_index(8, _ => keep_asking(status_port, request)),
    )

    lateness = Clock.monotonic() - started_at - 4s
    if lateness > 1s { panic("with `{request}`, the readings were {lateness} late") }
  }

  greenhouse.stop()
}
