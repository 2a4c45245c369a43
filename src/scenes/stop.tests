// What becomes of waiting events when the relay stops.
import tasks
import server/scenarios { checkpoint, send_sigterm, wait }
import ./rig {
  Collector, answer, open_collector, records, run_collector, send, send_events, with_relay,
  with_status,
}

with scenarios, Collector = rig.RequestLog()

test "an idle relay stops at once" {
  with_relay(() => {
    since = checkpoint()
    send_sigterm()
    expect since.exit_codes() == [0] and checkpoint().at - since.at < 1000
  })
}

test "a shutdown forwards the events that were still held" {
  with_relay(() => {
    since = checkpoint()
    open_collector()
    wait(1s)
    send(["fern 3 c", "fern 1 a"])
    _ = tasks.all(send_sigterm, () => {
      expect answer("", limit: 500ms) == "fern 1 a\n"
      expect answer("ok\n") == "fern 3 c\n"
      expect answer("ok\n") == ""
    })

    expect records(since) == ["missing fern 2 gap"] and since.exit_codes() == [0]
  })
}

test "a shutdown reports what the collector didn't take in time" {
  is_listening = each(true, false)
  with_relay(() => {
    since = checkpoint()
    if is_listening { open_collector() }
    send(["fern 1 a", "fern 2 b"])
    send_sigterm()
    first_cause = if is_listening { "unconfirmed" } else { "shutdown" }
    expect records(since) == ["missing fern 1 {first_cause}", "missing fern 2 shutdown"]
    expect since.exit_codes() == [0] and 3000 <= checkpoint().at - since.at < 4000
  })
}

test "a failed socket ends the relay with exit code 1" {
  with_relay(() => {
    since = checkpoint()
    send(["fern 1 a"])
    Udp.receive.answer_next(:closed)  // The relay's next call comes when the hold time ends.
    wait(6s)
    expect records(since) == ["missing fern 1 shutdown"] and since.exit_codes() == [1]
  })
}

test "a stop cuts short neither the first second, nor the second after `busy`, nor a turn" {
  with_relay("--rate 2", () => {
    started_at = checkpoint().at
    open_collector()
    send(["fern 1 a", "fern 2 b", "fern 3 c"])
    _ = tasks.all(send_sigterm, () => {
      expect answer("") == "fern 1 a\n" and checkpoint().at - started_at > 900
      expect answer("busy\n", limit: 950ms) == "" and answer("") == "fern 1 a\n"
      expect answer("ok\n") == "fern 2 b\n" and answer("ok\n") == ""
    })
  })
}

fn run_late_collector() {
  if tasks.sleep(16s) is :woke { run_collector() }
}

test "a stop doesn't pass over a collector that has come back" {
  with_status(collector: run_late_collector, () => {
    since = checkpoint()
    send_events("fern", [0, 1, 2, 3, 4])
    wait(16s)
    expect Collector.requests().is_empty()
    send_sigterm()
    expect Collector.requests() == List.filled_by(5, counter => "fern {counter}")
    expect since.output() == "" and since.exit_codes() == [0]
  })
}
