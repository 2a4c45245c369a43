// Forgetting a sensor.
import tasks
import server/scenarios { checkpoint, send_sigterm, wait }
import /src/helpers { read_record }
import ./rig {
  Collector, answer, ask, close_collector, connect, exchange, forget, is_served, line_has,
  next_answer, number_in, open_collector, outline, records, repeater_a, repeater_b, send_events,
  with_status,
}

with scenarios, Collector = rig.RequestLog()

test "a stuck sensor that's forgotten starts again, with any counter" {
  with_status("--silence 2s", () => {
    since = checkpoint()
    send_events("fern", [60])
    wait(3s)
    send_events("fern", [0])
    forget("fern")
    send_events("fern", [2, 1])
    expect ask("sensor fern") == [
      "sensor fern ok blame=none via=127.0.0.2 age=0 loss=0/2 accepted=2 forwarded=2 waiting=0 "
        + "lost=0 gaps=0 duplicates=0 stale=0",
    ]

    expect Collector.requests() == ["fern 60", "fern 1", "fern 2"]
    expect records(since)
      == ["silent fern", "dropped fern 0 stale from {repeater_a}", "stuck fern", "forgotten fern"]
  })
}

test "a forgotten sensor doesn't count for its repeater" {
  with_status(() => {
    for sensor in ["bed1", "bed2", "bed3"] { send_events(sensor, [0]) }
    send_events("bed4", [0], from: repeater_b)
    for sensor in ["bed1", "bed2"] { send_events(sensor, [6]) }
    expect ask("problems")[0] == "repeater 127.0.0.2 suspect sensors=3 failing=2"
    for sensor in ["bed1", "bed4"] { forget(sensor) }
    expect outline("report") == [
      "repeater 127.0.0.2 ok sensors=2 failing=1",
      "sensor bed2 lossy blame=sensor",
      "sensor bed3 ok blame=none",
    ]
  })
}

test "a forgotten sensor only falls silent after a new event" {
  with_status("--silence 2s", () => {
    since = checkpoint()
    start = Clock.now()
    for sensor in ["fern", "moss"] { send_events(sensor, [0]) }
    wait(700ms)
    forget("fern")
    _ = tasks.sleep(start + 1500ms - Clock.now())
    send_events("fern", [0])
    wait(4500ms)
    expect Collector.requests() == ["fern 0", "moss 0", "fern 0"]
    expect records(since) == ["forgotten fern", "silent moss", "silent fern"]
    for i, line in read_record(since.output()) {
      expect 0s <= line.at - start - [1s, 2s, 3500ms][i] < 50ms
    }
  })
}

test "copies and order start afresh for the forgotten sensor, and for no other" {
  with_status(() => {
    since = checkpoint()
    for sensor in ["fern", "moss"] { send_events(sensor, [10]) }
    forget("fern")
    for sensor in ["fern", "moss"] { send_events(sensor, [10, 9]) }
    [moss] = ask("sensor moss")[..] else panic("there's one line")
    expect ["accepted", "duplicates", "stale"].all(name => number_in(moss, name) == 1)
    send_events("fern", [10])
    wait(500ms)
    expect Collector.requests() == ["fern 10", "moss 10", "fern 9", "fern 10"]
    expect records(since) == [
      "forgotten fern",
      "dropped moss 10 duplicate from {repeater_a}",
      "dropped moss 9 stale from {repeater_a}",
      "dropped fern 10 duplicate from {repeater_a}",
    ]
  })
}

test "only a known sensor is forgotten, and the next request already finds it gone" {
  with_status(() => {
    since = checkpoint()
    send_events("fern", [0])
    expect ask("forget moss") == ["error unknown sensor"]
    for request in ["forget", "forget fern moss", "forget fern!"] {
      expect ask(request) == ["error bad request"]
    }

    connection = connect()
    expect exchange(connection, "forget fern\nsensor fern\nforget fern\n") == ["forgotten fern"]
    for _ in 0..2 { expect next_answer(connection) == ["error unknown sensor"] }
    expect records(since) == ["forgotten fern"]
  })
}

test "forgetting ends a sensor's holds, and a new first event waits out a whole one" {
  with_status(() => {
    since = checkpoint()
    connection = connect()
    send_events("fern", [103, 101])
    wait(100ms)
    expect exchange(connection, "forget fern\n") == ["forgotten fern"]
    send_events("fern", [101])
    wait(150ms)
    expect Collector.requests() == ["fern 101", "fern 103"]
    expect line_has("fern", ["loss=0/1 accepted=1 forwarded=1 waiting=0 lost=0 gaps=0"])
    expect Collector.requests() == ["fern 101", "fern 103", "fern 101"]
    expect records(since) == ["missing fern 102 gap", "forgotten fern"]
  })
}

test "events from before a `forget` still go to the collector first, but aren't counted or compared" {
  with_status(collector: scenarios.no_service, () => {
    since = checkpoint()
    open_collector()
    send_events("fern", [60, 61])
    expect answer("") == "fern 60 x\n"
    forget("fern")
    send_events("fern", [5])
    forget("fern")
    send_events("fern", [0])
    close_collector()
    open_collector()
    expect answer("") == "fern 61 x\n"
    expect answer("ok\n") == "fern 5 x\n" and answer("ok\n") == "fern 0 x\n"
    expect line_has("fern", ["accepted=1 forwarded=0 waiting=1 lost=0"])
    expect answer("ok\n", limit: 1ms) == ""
    expect line_has("fern", ["accepted=1 forwarded=1 waiting=0 lost=0"])
    expect records(since) == ["forgotten fern", "forgotten fern", "missing fern 60 unconfirmed"]
  })
}

test "a stop reports a forgotten sensor's waiting events" {
  with_status(collector: scenarios.no_service, () => {
    since = checkpoint()
    send_events("fern", [1, 2])
    forget("fern")
    send_events("fern", [0])
    forget("fern")
    send_sigterm()
    expect records(since)[2..] == [1, 2, 0].map(counter => "missing fern {counter} shutdown")
    expect since.exit_codes() == [0]
  })
}

test "a `forget` that comes after the socket has failed doesn't keep the relay running" {
  with_status(collector: scenarios.no_service, () => {
    since = checkpoint()
    Udp.receive.answer_next(:closed)
    send_events("fern", [0])
    wait(1s)
    expect exchange(connect(), "forget fern\n") is none
    wait(1s)
    expect since.exit_codes() == [1] and records(since) == ["missing fern 0 shutdown"]
  })
}

test "of the clients that forget a sensor at the same time, just one is told that it did" {
  with_status(() => {
    since = checkpoint()
    for sensor in 0..4 { send_events("bay-{sensor}", [0]) }
    wait(100ms)
    answers = simulate(only: [], () => tasks.map_index(12, client => {
      exchange(connect(), "forget bay-{client % 4}\n") else panic("there's no answer")
    }))

    for client, answer in answers {
      expect answer == ["forgotten bay-{client % 4}"] or answer == ["error unknown sensor"]
    }

    forgotten = List.filled_by(4, sensor => "forgotten bay-{sensor}")
    expect answers.flat_map(lines => lines).filter(line => forgotten.has(line)).sorted()
      == forgotten
    expect records(since).sorted() == forgotten and ask("report").is_empty()
    expect Collector.requests().sorted() == List.filled_by(4, sensor => "bay-{sensor} 0")
  })
}

test "a `forget` doesn't overtake the datagrams that reached the relay before it" {
  with_status(() => {
    connection = connect()
    expect is_served(connection)
    scenarios.main_host().pause(1s)
    send_events("fern", List.filled_by(60, i => 1 + i))
    wait(10ms)
    expect exchange(connection, "forget fern\n") == ["forgotten fern"]
    expect ask("report").is_empty()
    send_events("fern", [0])
    expect line_has("fern", ["accepted=1 forwarded=1"])
  })
}
