// What becomes of waiting events when the relay stops.
import tasks
import server/scenarios { checkpoint, send_sigterm, wait }
import ./rig { Collector, run_collector, send_events, with_status }

with scenarios, Collector = rig.RequestLog()

fn run_late_collector() {
  if tasks.sleep(16s) is :woke { run_collector() }
}

test "a stop doesn't pass over a collector that has come back" {
  with_status(collector: run_late_collector, () => {
    since = checkpoint()
    send_events("fern", [0, 1, 2, 3, 4])
    wait(16s)
    expect Collector.requests().is_empty()
    send_sigterm()
    expect Collector.requests() == List.filled_by(5, counter => "fern {counter}")
    expect since.output() == "" and since.exit_codes() == [0]
  })
}
