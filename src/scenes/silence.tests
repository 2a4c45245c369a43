// Sensors that fall silent, get stuck and come back.
import tasks
import server/scenarios { Checkpoint, checkpoint, send_sigterm, wait }
import /src/helpers { read_record }
import ./rig {
  Collector, ask, forget, outline, records, repeater_a, send, send_events, with_relay, with_status,
}

with scenarios, Collector = rig.RequestLog()

test "--silence records a sensor that falls silent, gets stuck and comes back" {
  with_relay("--rate 5 --hold 200ms --silence 2s", () => {
    since = checkpoint()
    send(["fern 60 a"])
    wait(1s)
    send(["fern 60 a"])
    wait(2s)
    send(["fern 0 b", "fern 1 c", "fern 61 d"])
    wait(1h)
    expect records(since) == [
      "dropped fern 60 duplicate from {repeater_a}",
      "silent fern",
      "dropped fern 0 stale from {repeater_a}",
      "stuck fern",
      "dropped fern 1 stale from {repeater_a}",
      "back fern",
      "silent fern",
    ]
  })
}

test "a sensor can fall silent while its event is still held" {
  with_relay("--rate 5 --hold 1m --silence 2s", () => {
    since = checkpoint()
    send(["fern 1 a"])
    wait(1950ms)
    expect records(since).is_empty()
    wait(100ms)
    expect records(since) == ["silent fern"]
  })
}

test "without --silence, no sensor is ever silent" {
  with_relay(() => {
    since = checkpoint()
    send(["fern 1 a"])
    wait(1h)
    send(["fern 1 a", "fern 2 b"])
    expect records(since) == ["dropped fern 1 duplicate from {repeater_a}"]
  })
}

test "no sensor falls silent during a shutdown" {
  with_relay("--rate 5 --silence 1s", () => {
    since = checkpoint()
    send(["fern 1 a"])
    send_sigterm()
    expect records(since) == ["missing fern 1 shutdown"] and checkpoint().at - since.at >= 3000
  })
}

test "a sensor doesn't fall silent if its time runs out as a suspended relay gets its stop signal" {
  with_relay("--rate 5 --hold 0s --silence 1s", () => {
    since = checkpoint()
    send(["fern 1 a"])
    scenarios.main_host().pause(2s)
    send_sigterm()
    expect records(since) == ["missing fern 1 shutdown"]
  })
}

fn wait_until(at: Moment) { _ = tasks.sleep(at - Clock.now()) }

// The record's lines, each after its time in tenths of a second since `start`.
fn timed_records(since: Checkpoint, start: Moment) -> List<Text> {
  read_record(since.output()).map(line => "{(line.at - start).ms() / 100} {line.text}")
}

test "late copies only hide a dead repeater until its sensors fall silent again" {
  with_status("--silence 1s", () => {
    since = checkpoint()
    start = Clock.now()
    for sensor in ["bed1", "bed2", "bed3"] { send_events(sensor, [0]) }
    wait_until(start + 1500ms)
    for sensor in ["bed1", "bed2"] { send_events(sensor, [0]) }
    wait_until(start + 3700ms)
    expect outline("report") == [
      "repeater 127.0.0.2 suspect sensors=3 failing=3",
      "sensor bed1 silent blame=repeater",
      "sensor bed2 silent blame=repeater",
      "sensor bed3 silent blame=repeater",
    ]

    expect ask("sensor bed1")[0].contains(" age=4 ")
    wait_until(start + 5s)
    send_events("bed1", [1])
    wait(100ms)
    expect timed_records(since, start).sorted() == [
      "10 silent bed1",
      "10 silent bed2",
      "10 silent bed3",
      "15 dropped bed1 0 duplicate from {repeater_a}",
      "15 dropped bed2 0 duplicate from {repeater_a}",
      "15 stuck bed1",
      "15 stuck bed2",
      "25 silent bed1",
      "25 silent bed2",
      "50 back bed1",
    ]
  })
}

test "a sensor stays stuck for as long as it can be heard, and a forgotten one doesn't fall silent" {
  with_status("--silence 1s", () => {
    since = checkpoint()
    start = Clock.now()
    send_events("fern", [60])
    for tenths in [15, 20, 25, 30, 35, 40, 45, 60] {
      wait_until(start + 100ms * tenths)
      send_events("fern", [0])
    }

    wait_until(start + 6200ms)
    forget("fern")
    wait_until(start + 9s)
    lines = timed_records(since, start)
    expect lines.count(line => line.ends_with(" dropped fern 0 stale from {repeater_a}")) == 8
    expect lines.filter(line => not line.ends_with(" stale from {repeater_a}"))
      == ["10 silent fern", "15 stuck fern", "55 silent fern", "60 stuck fern", "65 forgotten fern"]
  })
}
