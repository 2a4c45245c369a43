// What the status port says of sensors and repeaters.
import server/scenarios { checkpoint, send_sigterm, wait }
import ./rig {
  Collector, answer, ask, close_collector, line_has, open_collector, outline, records, repeater_a,
  repeater_b, send_events, with_status,
}

with scenarios, Collector = rig.RequestLog()

test "a report counts a sensor's copies and gaps, and goes by its latest accepted event" {
  with_status(() => {
    send_events("fern", [254, 255, 255, 2])
    wait(1s)
    send_events("fern", [1], from: repeater_b)
    wait(200ms)
    expect ask("problems").is_empty()
    expect ask("report") == [
      "repeater 127.0.0.2 ok sensors=1 failing=0",
      "sensor fern ok blame=none via=127.0.0.2 age=1 loss=2/5 accepted=3 forwarded=3 waiting=0 "
        + "lost=0 gaps=2 duplicates=1 stale=1",
    ]
  })
}

test "a sensor is lossy until its fifth-latest gap is 100 counters back" {
  with_status(() => {
    send_events("fern", [0, 5])
    expect line_has("fern", ["ok", "loss=4/6"])
    send_events("fern", [7])
    expect line_has("fern", ["lossy blame=unclear", "loss=5/8"])
    send_events("fern", List.filled_by(93, i => 8 + i))
    expect line_has("fern", ["lossy", "loss=5/100"])
    send_events("fern", [101])
    expect line_has("fern", ["ok", "loss=4/100 accepted=97", "gaps=5"])
  })
}

test "blame follows a sensor that moves to another repeater" {
  with_status(() => {
    for sensor in ["a1", "a2", "a3", "b1", "b2", "b3"] {
      counters = [0, if sensor is "a1" | "b1" | "b2" { 6 } else { 1 }]
      send_events(
        sensor,
        counters,
        from: if sensor.starts_with("a") { repeater_a } else { repeater_b },
      )
    }

    expect outline("problems") == [
      "repeater 127.0.0.3 suspect sensors=3 failing=2",
      "sensor a1 lossy blame=sensor",
      "sensor b1 lossy blame=repeater",
      "sensor b2 lossy blame=repeater",
    ]

    send_events("b2", [7])
    expect outline("report") == [
      "repeater 127.0.0.2 ok sensors=4 failing=2",
      "repeater 127.0.0.3 ok sensors=2 failing=1",
      "sensor a1 lossy blame=sensor",
      "sensor a2 ok blame=none",
      "sensor a3 ok blame=none",
      "sensor b1 lossy blame=sensor",
      "sensor b2 lossy blame=sensor",
      "sensor b3 ok blame=none",
    ]
  })
}

test "a report shows a sensor that's silent, then stuck, and then back" {
  with_status("--silence 2s", () => {
    since = checkpoint()
    send_events("fern", [60])
    wait(1s)
    send_events("fern", [60])
    wait(1050ms)
    expect since.output().ends_with(" silent fern\n")
    expect line_has("fern", ["silent blame=unclear"])
    wait(650ms)
    send_events("fern", [0, 1])
    expect line_has("fern", ["stuck blame=counter", "age=3"])
    expect ask("report")[0] == "repeater 127.0.0.2 ok sensors=1 failing=0"
    wait(350ms)
    send_events("fern", [61])
    expect line_has("fern", ["ok"])
    wait(650ms)
    send_sigterm()
    expect records(since) == [
      "dropped fern 60 duplicate from {repeater_a}",
      "silent fern",
      "dropped fern 0 stale from {repeater_a}",
      "stuck fern",
      "dropped fern 1 stale from {repeater_a}",
      "back fern",
    ]
  })
}

test "events that the collector hasn't confirmed are waiting or lost, and aren't gaps" {
  with_status(collector: scenarios.no_service, () => {
    open_collector()
    send_events("fern", [0, 1, 2, 3])
    expect answer("") == "fern 0 x\n" and answer("ok\n") == "fern 1 x\n"
    close_collector()
    open_collector()
    expect answer("") == "fern 2 x\n"
    for _ in 0..2 { expect answer("busy\n") == "fern 2 x\n" }
    expect answer("busy\n", limit: 1ms) == ""
    expect line_has("fern", ["ok", "loss=0/4 accepted=4 forwarded=1 waiting=2 lost=1 gaps=0"])
    expect answer("") == "fern 2 x\n" and answer("ok\n") == "fern 3 x\n"
    expect line_has("fern", ["forwarded=2 waiting=1 lost=1"])
    expect answer("ok\n", limit: 1ms) == ""
    expect line_has("fern", ["forwarded=3 waiting=0 lost=1"])
  })
}
