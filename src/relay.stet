// Runs the intake and the forwarding side by side, and winds them down in that order.
import net
import settings
import tasks
import ./backlog { Backlog }
import ./collector
import ./intake
import ./record

// How long the collector has to take the remaining events, once the intake has stopped.
const drain_time = 3s

// Runs until `wait_for_stop` returns or the socket fails. By then, every event that was accepted
// has been forwarded or reported missing.
pub fn run(
  socket: net.Socket,
  address: settings.Peer,
  hold_time: Duration,
  wait_for_stop: concurrent fn(),
) -> intake.End {
  // The backlog is emptied last, when nothing can be added to it.
  claim report_leftovers called
  claim before report_leftovers() { intake.run returned _ }

  end = tasks.cancel_when(
    () => {
      intake_end = tasks.cancel_when(() => intake.run(socket, hold_time), wait_for_stop)
      Backlog.close()
      _ = tasks.sleep(drain_time)
      intake_end
    },
    () => collector.run(address),
  )

  report_leftovers()
  end
}

fn report_leftovers() {
  // It takes events until there are none, and reports each one.
  claim last Backlog.pop returned none and record.missing.calls.size + 1 == Backlog.pop.calls.size
  claim before record.missing(sensor, counters, _) {
    last Backlog.pop returned some(event)
      and sensor == event.sensor
      and counters == [event.counter]
      and record.missing.calls.size + 1 == Backlog.pop.calls.size
  }

  while Backlog.pop() is some(event) { record.missing(event.sensor, [event.counter], :shutdown) }
}
