// Runs the intake, the forwarding and the printer side by side, and winds them down in that order.
import net
import settings
import tasks
import ./backlog { Backlog }
import ./collector
import ./intake
import ./pace { Pace }
import ./printer { Printer }
import ./record

// How long the collector has to take the remaining events, once the intake has stopped.
const drain_time = 3s

pub type End = canceled | socket_failed | record_failed

// Runs until `wait_for_stop` returns or the socket fails. By then, every event that was accepted
// has been forwarded or reported missing, and the record has been written.
pub fn run(
  socket: net.Socket,
  address: settings.Peer,
  hold_time: Duration,
  wait_for_stop: concurrent fn(),
) -> End {
  // The printer is closed last, when no more lines can come.
  claim relay_events called and Printer.close called
  claim before Printer.close() { relay_events returned _ }

  // A clean end means that no write failed.
  claim if result is :canceled { printer.run returned true }

  (intake_end, was_written) = tasks.all(() => {
    end = relay_events(socket, address, hold_time, () => {
      wait_for_stop()
      Printer.lift_limit()
    })

    Printer.close()
    end
  }, printer.run)

  match intake_end {
    :socket_failed => :socket_failed
    :canceled => if was_written { :canceled } else { :record_failed }
  }
}

fn relay_events(
  socket: net.Socket,
  address: settings.Peer,
  hold_time: Duration,
  wait_for_stop: concurrent fn(),
) -> intake.End {
  // The backlog is emptied last, when nothing can be added to it.
  claim report_leftovers called
  claim before report_leftovers() { intake.run returned _ }

  end = tasks.cancel_when(
    () => {
      intake_end = tasks.cancel_when(() => intake.run(socket, hold_time), wait_for_stop)
      Backlog.close()
      Pace.recover()  // The collector may have come back since it was last tried.
      _ = tasks.sleep(drain_time)
      intake_end
    },
    () => collector.run(address),
  )

  report_leftovers()
  end
}

fn report_leftovers() {
  // It takes items until there are none, even of a sensor that's resting, and reports each event.
  claim before Backlog.pop(now) { now == MonotonicTime.distant_future() }
  claim last Backlog.pop returned none and record.missing.calls.size == popped_event_count()
  claim before record.missing(sensor, counters, _) {
    last Backlog.pop returned some(:event(event))
      and sensor == event.sensor
      and counters == [event.counter]
      and record.missing.calls.size + 1 == popped_event_count()
  }

  // Each is counted once, as lost.
  claim collector.count_unless_forgotten.calls.size == popped_event_count()
  claim before collector.count_unless_forgotten(sensor, fact) {
    last Backlog.pop returned some(:event(event)) and sensor == event.sensor and fact is :lost
  }

  while Backlog.pop(MonotonicTime.distant_future()) is some(item) {
    if item is :event(event) { collector.report_lost(event, :shutdown) }
  }
}

spec fn popped_event_count() -> Int {
  Backlog.pop.calls.count(call => call.result is some(some(:event(_))))
}
