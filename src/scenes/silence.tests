// Sensors that fall silent, get stuck and come back.
import tasks
import server/scenarios { Checkpoint, checkpoint, wait }
import /src/helpers { read_record }
import ./rig { Collector, ask, forget, outline, repeater_a, send_events, with_status }

with scenarios, Collector = rig.RequestLog()

fn wait_until(at: Moment) { _ = tasks.sleep(at - Clock.now()) }

// The record's lines, each after its time in tenths of a second since `start`.
fn timed_records(since: Checkpoint, start: Moment) -> List<Text> {
  read_record(since.output()).map(line => "{(line.at - start).ms() / 100} {line.text}")
}

test "late copies only hide a dead repeater until its sensors fall silent again" {
  with_status("--silence 1s", () => {
    since = checkpoint()
    start = Clock.now()
    for sensor in ["bed1", "bed2", "bed3"] { send_events(sensor, [0]) }
    wait_until(start + 1500ms)
    for sensor in ["bed1", "bed2"] { send_events(sensor, [0]) }
    wait_until(start + 3700ms)
    expect outline("report") == [
      "repeater 127.0.0.2 suspect sensors=3 failing=3",
      "sensor bed1 silent blame=repeater",
      "sensor bed2 silent blame=repeater",
      "sensor bed3 silent blame=repeater",
    ]

    expect ask("sensor bed1")[0].contains(" age=4 ")
    wait_until(start + 5s)
    send_events("bed1", [1])
    wait(100ms)
    expect timed_records(since, start).sorted() == [
      "10 silent bed1",
      "10 silent bed2",
      "10 silent bed3",
      "15 dropped bed1 0 duplicate from {repeater_a}",
      "15 dropped bed2 0 duplicate from {repeater_a}",
      "15 stuck bed1",
      "15 stuck bed2",
      "25 silent bed1",
      "25 silent bed2",
      "50 back bed1",
    ]
  })
}

test "a sensor stays stuck for as long as it can be heard, and a forgotten one doesn't fall silent" {
  with_status("--silence 1s", () => {
    since = checkpoint()
    start = Clock.now()
    send_events("fern", [60])
    for tenths in [15, 20, 25, 30, 35, 40, 45, 60] {
      wait_until(start + 100ms * tenths)
      send_events("fern", [0])
    }

    wait_until(start + 6200ms)
    forget("fern")
    wait_until(start + 9s)
    lines = timed_records(since, start)
    expect lines.count(line => line.ends_with(" dropped fern 0 stale from {repeater_a}")) == 8
    expect lines.filter(line => not line.ends_with(" stale from {repeater_a}"))
      == ["10 silent fern", "15 stuck fern", "55 silent fern", "60 stuck fern", "65 forgotten fern"]
  })
}
