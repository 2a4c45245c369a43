// Checks on real sockets that, with a full table, readings come before clients that keep asking for
// answers that go through every sensor.
import tasks
import ./harness { Greenhouse, at_steady_pace, expect_on_time, keep_asking }

fn main() {
  var greenhouse = Greenhouse.start_with_status()
  greenhouse.fill_table()
  status_port = greenhouse.status_port()
  for round, request in ["problems", "report"] {
    lateness = tasks.cancel_when(
      // For 4 seconds, 5,000 readings come each second, and each is from another sensor.
      () => at_steady_pace(4s, batch => {
        greenhouse.forward(List.filled_by(50, i => "{(50 * batch + i).zero_pad(63)} {round + 1} x"))
      }),
      () => tasks.each_index(8, _ => keep_asking(status_port, request)),
    )

    expect_on_time("`{request}`", lateness)
  }

  greenhouse.stop()
}
