// These tests ask the real main for its status, on a simulated network and clock.
import fake_net { Network }
import server/scenarios { Checkpoint, checkpoint, send_sigterm, wait }
import ./helpers { read_record }
import ./scenes/rig {
  Collector, addresses, answer, ask, before_start, close_collector, connect, exchange, forget, host,
  is_served, line_has, next_answer, number_in, open_collector, outline, records, repeater_a,
  repeater_b, run_collector, send_events, with_status,
}

with scenarios, Collector = rig.RequestLog()

test "a report counts a sensor's copies and gaps, and goes by its latest accepted event" {
  with_status(() => {
    send_events("fern", [254, 255, 255, 2])
    wait(1s)
    send_events("fern", [1], from: repeater_b)
    wait(200ms)
    expect ask("problems").is_empty()
    expect ask("report") == [
      "repeater 127.0.0.2 ok sensors=1 failing=0",
      "sensor fern ok blame=none via=127.0.0.2 age=1 loss=2/5 accepted=3 forwarded=3 waiting=0 "
        + "lost=0 gaps=2 duplicates=1 stale=1",
    ]
  })
}

test "a sensor is lossy until its fifth-latest gap is 100 counters back" {
  with_status(() => {
    send_events("fern", [0, 5])
    expect line_has("fern", ["ok", "loss=4/6"])
    send_events("fern", [7])
    expect line_has("fern", ["lossy blame=unclear", "loss=5/8"])
    send_events("fern", List.filled_by(93, i => 8 + i))
    expect line_has("fern", ["lossy", "loss=5/100"])
    send_events("fern", [101])
    expect line_has("fern", ["ok", "loss=4/100 accepted=97", "gaps=5"])
  })
}

test "blame follows a sensor that moves to another repeater" {
  with_status(() => {
    for sensor in ["a1", "a2", "a3", "b1", "b2", "b3"] {
      counters = [0, if sensor is "a1" | "b1" | "b2" { 6 } else { 1 }]
      send_events(
        sensor,
        counters,
        from: if sensor.starts_with("a") { repeater_a } else { repeater_b },
      )
    }

    expect outline("problems") == [
      "repeater 127.0.0.3 suspect sensors=3 failing=2",
      "sensor a1 lossy blame=sensor",
      "sensor b1 lossy blame=repeater",
      "sensor b2 lossy blame=repeater",
    ]

    send_events("b2", [7])
    expect outline("report") == [
      "repeater 127.0.0.2 ok sensors=4 failing=2",
      "repeater 127.0.0.3 ok sensors=2 failing=1",
      "sensor a1 lossy blame=sensor",
      "sensor a2 ok blame=none",
      "sensor a3 ok blame=none",
      "sensor b1 lossy blame=sensor",
      "sensor b2 lossy blame=sensor",
      "sensor b3 ok blame=none",
    ]
  })
}

test "a report shows a sensor that's silent, then stuck, and then back" {
  with_status("--silence 2s", () => {
    since = checkpoint()
    send_events("fern", [60])
    wait(1s)
    send_events("fern", [60])
    wait(1050ms)
    expect since.output().ends_with(" silent fern\n")
    expect line_has("fern", ["silent blame=unclear"])
    wait(650ms)
    send_events("fern", [0, 1])
    expect line_has("fern", ["stuck blame=counter", "age=3"])
    expect ask("report")[0] == "repeater 127.0.0.2 ok sensors=1 failing=0"
    wait(350ms)
    send_events("fern", [61])
    expect line_has("fern", ["ok"])
    wait(650ms)
    send_sigterm()
    expect records(since) == [
      "dropped fern 60 duplicate from {repeater_a}",
      "silent fern",
      "dropped fern 0 stale from {repeater_a}",
      "stuck fern",
      "dropped fern 1 stale from {repeater_a}",
      "back fern",
    ]
  })
}

test "events that the collector hasn't confirmed are waiting or lost, and aren't gaps" {
  with_status(collector: scenarios.no_service, () => {
    open_collector()
    send_events("fern", [0, 1, 2, 3])
    expect answer("") == "fern 0 x\n" and answer("ok\n") == "fern 1 x\n"
    close_collector()
    open_collector()
    expect answer("") == "fern 2 x\n"
    for _ in 0..2 { expect answer("busy\n") == "fern 2 x\n" }
    expect answer("busy\n", limit: 1ms) == ""
    expect line_has("fern", ["ok", "loss=0/4 accepted=4 forwarded=1 waiting=2 lost=1 gaps=0"])
    expect answer("") == "fern 2 x\n" and answer("ok\n") == "fern 3 x\n"
    expect line_has("fern", ["forwarded=2 waiting=1 lost=1"])
    expect answer("ok\n", limit: 1ms) == ""
    expect line_has("fern", ["forwarded=3 waiting=0 lost=1"])
  })
}

test "a connection stays open after an error" {
  ending = each("\n", "\r\n")
  with_status(() => {
    send_events("moss", [256])
    connection = connect()
    expect exchange(connection, "report{ending}") == []
    expect exchange(connection, "sensor moss{ending}") == ["error unknown sensor"]
    for request in ["hello", "sensor", "", "GET / HTTP/1.1"] {
      expect exchange(connection, "{request}{ending}") == ["error bad request"]
    }
  })
}

test "`status on` comes straight after `listening on`, with the real port" {
  before_start(() => {
    process = scenarios.start_command("{addresses} --rate 5 --status 127.0.0.1:0")
    wait(1s)
    ["listening on 127.0.0.1:8090", line] = process.stdout().lines()[..] else panic("no two lines")
    port = line.strip_prefix("status on 127.0.0.1:")?.to_int() else panic("there's no port")
    connection = net.connect(host, net.Port.of(port) else panic("it's a port")) catch _ {
      panic("the relay is listening")
    }

    expect exchange(connection, "report\n") == []
  })
}

test "if the status port is taken, the relay doesn't start" {
  before_start(run_collector, () => {
    wait(1s)
    result = scenarios.run_command("{addresses} --rate 5 --status 127.0.0.1:9000")
    expect result.exit_code == 1 and result.stdout == ""
  })
}

// Whether the relay has closed a connection on which it owes no answer.
fn is_closed(connection: net.Conn) -> Bool {
  wait(50ms)
  Net.peek(connection) is not :quiet and next_answer(connection) is none
}

test "a 17th client is closed at once, and a new one is answered once one has left" {
  with_status(() => {
    clients = List.filled_by(16, _ => connect())
    wait(10s)
    for _ in 0..3 { expect is_closed(connect()) }
    expect tasks.map(clients, client => is_served(client)).all(was_served => was_served)
    Net.close(clients[5])
    newcomer = connect()
    expect is_served(newcomer) and is_closed(connect())
  })
}

test "a request may have 256 bytes, and one more closes the connection without waiting for its end" {
  ending = each("\n", "\r\n")
  with_status(() => {
    connection = connect()
    for byte in "{"x".repeat(256)}{ending}".bytes {
      expect not is_closed(connection) and Net.write(connection, [byte]) is :sent
    }

    expect next_answer(connection) == ["error bad request"]
    expect exchange(connection, "report\n{"x".repeat(257)}{each("", ending)}") == []
    expect is_closed(connection)
  })
}

test "a client may send its requests ahead, and close its sending side" {
  with_status(() => {
    connection = connect()
    expect Net.write(connection, "hello\nsensor moss\r\nreport\nreport") is :sent
    Net.shutdown(connection)
    expect next_answer(connection) == ["error bad request"]
    expect next_answer(connection) == ["error unknown sensor"]
    expect next_answer(connection) == [] and is_closed(connection)
  })
}

test "a client is closed 30 seconds after the last thing that it sent" {
  parts = each(0, 3)
  with_status(() => {
    connection = connect()
    for _ in 0..parts {
      wait(20s)
      expect Net.write(connection, "r") is :sent
    }

    wait(29_800ms)
    expect not is_closed(connection)
    wait(600ms)
    expect is_closed(connection)
  })
}

// Its answers are far more than the network holds.
fn stalled_client() -> net.Conn {
  for sensor in 0..100 { send_events("bay-{sensor}", [0]) }
  connection = connect()
  expect Net.write(connection, "report\n".repeat(100)) is :sent
  wait(1s)
  connection
}

// Whether one of the 16 seats is taken.
fn has_a_client() -> Bool {
  clients = List.filled_by(16, _ => connect())
  is_closed(clients[15])
}

test "a client that leaves in the middle of an answer gives its seat back" {
  with_status(() => {
    net.reset(stalled_client())
    expect not has_a_client()
  })
}

type Activity = sends | takes

test "a client that's behind with its answers stays while it sends or takes anything" {
  activity = each(Activity.all)
  with_status(() => {
    connection = stalled_client()
    var input = List<u8>()
    for _ in 0..4 {
      wait(20s)
      match activity {
        :sends => expect Net.write(connection, "r") is :sent
        :takes => expect Net.read(connection, edit input, 1000) is :ok(_)
      }
    }

    wait(29_500ms)
    expect has_a_client()
    wait(1s)
    expect not has_a_client()
  })
}

test "a stalled client holds up no event and no other client, and a stop closes them all" {
  with_status(() => {
    since = checkpoint()
    _stalled = stalled_client()
    idle = connect()
    send_events("fern", [0])
    expect line_has("fern", ["forwarded=1"])
    stopped = checkpoint()
    send_sigterm()
    expect checkpoint().at - stopped.at < 500 and is_closed(idle)
    expect since.exit_codes() == [0] and since.output() == ""
  })
}

test "a stop closes the clients at once, while the collector still has its 3 seconds" {
  with_status(collector: scenarios.no_service, () => {
    connection = connect()
    send_events("fern", [0])
    expect is_served(connection)
    since = checkpoint()
    _ = tasks.all(send_sigterm, () => {
      expect is_closed(connection) and Net.connect(host, 7002) is :refused(_)
      expect checkpoint().at - since.at < 100 and since.exit_codes().is_empty()
    })

    expect since.exit_codes() == [0] and checkpoint().at - since.at >= 3000
  })
}

test "a failed socket ends the relay, even with a client connected" {
  with_status(() => {
    since = checkpoint()
    connection = connect()
    Udp.receive.answer_next(:closed)
    send_events("fern", [0])
    wait(4s)
    expect since.exit_codes() == [1] and is_closed(connection)
  })
}

// Each reading goes to every sensor in turn, so a report that mixed two moments could show a later
// sensor ahead of an earlier one.
test "clients that ask at the same time each see one moment, and change nothing" {
  with_status(() => {
    since = checkpoint()
    Network.set_faults(fake_net.Faults { buffer_bytes: 100 })
    _ = tasks.all(
      () => for counter in 0..20 {
        for sensor in 0..5 {
          send_events("bay-{sensor}", [counter])
          _ = tasks.sleep(5ms)
        }
      },
      () => tasks.each_index(4, _ => {
        connection = connect()
        for _ in 0..5 {
          report = exchange(connection, "report\n") else panic("there's no answer")
          lines = report.filter(line => line.starts_with("sensor "))
          expect lines.map(line => -number_in(line, "accepted")).is_sorted()
          for line in lines {
            parts = ["forwarded", "waiting", "lost"].sum(name => number_in(line, name))
            expect number_in(line, "accepted") == parts
          }
        }
      }),
    )

    expect ask("report").count(line => line.contains(" accepted=20 forwarded=20 ")) == 5
    expect since.output() == ""
  })
}

test "a stuck sensor that's forgotten starts again, with any counter" {
  with_status("--silence 2s", () => {
    since = checkpoint()
    send_events("fern", [60])
    wait(3s)
    send_events("fern", [0])
    forget("fern")
    send_events("fern", [2, 1])
    expect ask("sensor fern") == [
      "sensor fern ok blame=none via=127.0.0.2 age=0 loss=0/2 accepted=2 forwarded=2 waiting=0 "
        + "lost=0 gaps=0 duplicates=0 stale=0",
    ]

    expect Collector.requests() == ["fern 60", "fern 1", "fern 2"]
    expect records(since)
      == ["silent fern", "dropped fern 0 stale from {repeater_a}", "stuck fern", "forgotten fern"]
  })
}

test "a forgotten sensor doesn't count for its repeater" {
  with_status(() => {
    for sensor in ["bed1", "bed2", "bed3"] { send_events(sensor, [0]) }
    send_events("bed4", [0], from: repeater_b)
    for sensor in ["bed1", "bed2"] { send_events(sensor, [6]) }
    expect ask("problems")[0] == "repeater 127.0.0.2 suspect sensors=3 failing=2"
    for sensor in ["bed1", "bed4"] { forget(sensor) }
    expect outline("report") == [
      "repeater 127.0.0.2 ok sensors=2 failing=1",
      "sensor bed2 lossy blame=sensor",
      "sensor bed3 ok blame=none",
    ]
  })
}

test "a forgotten sensor only falls silent after a new event" {
  with_status("--silence 2s", () => {
    since = checkpoint()
    start = Clock.now()
    for sensor in ["fern", "moss"] { send_events(sensor, [0]) }
    wait(700ms)
    forget("fern")
    _ = tasks.sleep(start + 1500ms - Clock.now())
    send_events("fern", [0])
    wait(4500ms)
    expect Collector.requests() == ["fern 0", "moss 0", "fern 0"]
    expect records(since) == ["forgotten fern", "silent moss", "silent fern"]
    for i, line in read_record(since.output()) {
      expect 0s <= line.at - start - [1s, 2s, 3500ms][i] < 50ms
    }
  })
}

test "copies and order start afresh for the forgotten sensor, and for no other" {
  with_status(() => {
    since = checkpoint()
    for sensor in ["fern", "moss"] { send_events(sensor, [10]) }
    forget("fern")
    for sensor in ["fern", "moss"] { send_events(sensor, [10, 9]) }
    [moss] = ask("sensor moss")[..] else panic("there's one line")
    expect ["accepted", "duplicates", "stale"].all(name => number_in(moss, name) == 1)
    send_events("fern", [10])
    wait(500ms)
    expect Collector.requests() == ["fern 10", "moss 10", "fern 9", "fern 10"]
    expect records(since) == [
      "forgotten fern",
      "dropped moss 10 duplicate from {repeater_a}",
      "dropped moss 9 stale from {repeater_a}",
      "dropped fern 10 duplicate from {repeater_a}",
    ]
  })
}

test "only a known sensor is forgotten, and the next request already finds it gone" {
  with_status(() => {
    since = checkpoint()
    send_events("fern", [0])
    expect ask("forget moss") == ["error unknown sensor"]
    for request in ["forget", "forget fern moss", "forget fern!"] {
      expect ask(request) == ["error bad request"]
    }

    connection = connect()
    expect exchange(connection, "forget fern\nsensor fern\nforget fern\n") == ["forgotten fern"]
    for _ in 0..2 { expect next_answer(connection) == ["error unknown sensor"] }
    expect records(since) == ["forgotten fern"]
  })
}

test "forgetting ends a sensor's holds, and a new first event waits out a whole one" {
  with_status(() => {
    since = checkpoint()
    connection = connect()
    send_events("fern", [103, 101])
    wait(100ms)
    expect exchange(connection, "forget fern\n") == ["forgotten fern"]
    send_events("fern", [101])
    wait(150ms)
    expect Collector.requests() == ["fern 101", "fern 103"]
    expect line_has("fern", ["loss=0/1 accepted=1 forwarded=1 waiting=0 lost=0 gaps=0"])
    expect Collector.requests() == ["fern 101", "fern 103", "fern 101"]
    expect records(since) == ["missing fern 102 gap", "forgotten fern"]
  })
}

test "events from before still go to the collector first, but aren't counted or compared" {
  with_status(collector: scenarios.no_service, () => {
    since = checkpoint()
    open_collector()
    send_events("fern", [60, 61])
    expect answer("") == "fern 60 x\n"
    forget("fern")
    send_events("fern", [5])
    forget("fern")
    send_events("fern", [0])
    close_collector()
    open_collector()
    expect answer("") == "fern 61 x\n"
    expect answer("ok\n") == "fern 5 x\n" and answer("ok\n") == "fern 0 x\n"
    expect line_has("fern", ["accepted=1 forwarded=0 waiting=1 lost=0"])
    expect answer("ok\n", limit: 1ms) == ""
    expect line_has("fern", ["accepted=1 forwarded=1 waiting=0 lost=0"])
    expect records(since) == ["forgotten fern", "forgotten fern", "missing fern 60 unconfirmed"]
  })
}

test "a stop reports a forgotten sensor's waiting events" {
  with_status(collector: scenarios.no_service, () => {
    since = checkpoint()
    send_events("fern", [1, 2])
    forget("fern")
    send_events("fern", [0])
    forget("fern")
    send_sigterm()
    expect records(since)[2..] == [1, 2, 0].map(counter => "missing fern {counter} shutdown")
    expect since.exit_codes() == [0]
  })
}

test "a `forget` that comes after the socket has failed doesn't keep the relay running" {
  with_status(collector: scenarios.no_service, () => {
    since = checkpoint()
    Udp.receive.answer_next(:closed)
    send_events("fern", [0])
    wait(1s)
    expect exchange(connect(), "forget fern\n") is none
    wait(1s)
    expect since.exit_codes() == [1] and records(since) == ["missing fern 0 shutdown"]
  })
}

test "of the clients that forget a sensor at the same time, just one is told that it did" {
  with_status(() => {
    since = checkpoint()
    for sensor in 0..4 { send_events("bay-{sensor}", [0]) }
    wait(100ms)
    answers = simulate(only: [], () => tasks.map_index(12, client => {
      exchange(connect(), "forget bay-{client % 4}\n") else panic("there's no answer")
    }))

    for client, answer in answers {
      expect answer == ["forgotten bay-{client % 4}"] or answer == ["error unknown sensor"]
    }

    forgotten = List.filled_by(4, sensor => "forgotten bay-{sensor}")
    expect answers.flat_map(lines => lines).filter(line => forgotten.has(line)).sorted()
      == forgotten
    expect records(since).sorted() == forgotten and ask("report").is_empty()
    expect Collector.requests().sorted() == List.filled_by(4, sensor => "bay-{sensor} 0")
  })
}

test "a `forget` doesn't overtake the datagrams that reached the relay before it" {
  with_status(() => {
    connection = connect()
    expect is_served(connection)
    scenarios.main_host().pause(1s)
    send_events("fern", List.filled_by(60, i => 1 + i))
    wait(10ms)
    expect exchange(connection, "forget fern\n") == ["forgotten fern"]
    expect ask("report").is_empty()
    send_events("fern", [0])
    expect line_has("fern", ["accepted=1 forwarded=1"])
  })
}

test "after `busy`, only that sensor waits, and the fifth gets a warning" {
  with_status(rate: 100, () => {
    since = checkpoint()
    Collector.set_busy_for("moss")
    send_events("moss", [0, 1])
    wait(500ms)
    send_events("fern", List.filled_by(20, counter => counter))
    wait(1s)
    expect Collector.confirmed() == List.filled_by(20, counter => "fern {counter}")
    expect ask("sensor moss")[0].contains(" accepted=2 forwarded=0 waiting=2 lost=0 ")
    for _ in 0..12 {
      wait(500ms)
      expect since.log_lines().size == if Collector.times_of("moss 0").size < 5 { 0 } else { 1 }
    }

    tries = Collector.times_of("moss 0")
    expect tries.size == 8 and every i in 1..8 { tries[i] - tries[i - 1] >= 1s }
    expect since.was_logged("moss 0") and not Collector.requests().has("moss 1")
    Collector.set_busy_for(none)
    wait(1100ms)
    expect Collector.confirmed()[20..] == ["moss 0", "moss 1"] and since.output() == ""
  })
}

test "sensors have their turns, within the limit, while the collector answers `busy` to all" {
  with_status(rate: 5, () => {
    since = checkpoint()
    Collector.set_busy_for("")
    for sensor in 0..8 { send_events("bay-{sensor}", [0, 1]) }
    wait(3s)
    expect Set.of(Collector.requests()) == Set.of(List.filled_by(8, sensor => "bay-{sensor} 0"))
    Collector.set_busy_for(none)
    wait(5s)
    for sensor in 0..8 {
      own = Collector.confirmed().filter(event => event.starts_with("bay-{sensor}"))
      expect own == ["bay-{sensor} 0", "bay-{sensor} 1"]
      expect Collector.times_of("bay-{sensor} 1").size == 1
    }

    times = Collector.times_of("")
    expect every i in 5..times.size { times[i] - times[i - 5] > 1s }
    expect since.output() == ""
  })
}

test "a stop reports an event that only gets `busy`, and those behind it" {
  with_status(() => {
    since = checkpoint()
    Collector.set_busy_for("moss")
    send_events("moss", [0, 1])
    send_events("fern", [0])
    wait(2s)
    stopped = checkpoint()
    send_sigterm()
    expect Collector.confirmed() == ["fern 0"] and Collector.times_of("moss 0").size == 5
    expect records(since) == ["missing moss 0 shutdown", "missing moss 1 shutdown"]
    expect since.exit_codes() == [0] and checkpoint().at - stopped.at < 4000
  })
}

test "16 clients that ask without pause each get every answer, in order, and take turns" {
  with_status(() => {
    for sensor in 0..50 { send_events("bay-{sensor}", [0]) }
    clients = List.filled_by(16, _ => connect())
    wait(300ms)
    start = Clock.now()
    times = tasks.map(clients, client => {
      requests = List.filled_by(50, sensor => "sensor bay-{sensor}\n").join("")
      expect Net.write(client, requests) is :sent
      var input = List<u8>()
      while input.utf8_lossy().count("end\n") < 50 {
        expect Net.read(client, edit input, 65_536) is :ok(_)
      }

      names = input.utf8_lossy().lines().filter_map(line => copy line.words().get(1))
      expect names == List.filled_by(50, sensor => "bay-{sensor}")
      Clock.now() - start
    })

    // Between them they left the relay at least 0.1 ms for each answer, and none got ahead.
    total = times.max() else panic("there are clients")
    expect total >= 100us * 16 * 50 and times.all(time => total - time <= total / 25)
  })
}

fn wait_until(at: Moment) { _ = tasks.sleep(at - Clock.now()) }

// The record's lines, each after its time in tenths of a second since `start`.
fn timed_records(since: Checkpoint, start: Moment) -> List<Text> {
  read_record(since.output()).map(line => "{(line.at - start).ms() / 100} {line.text}")
}

test "late copies only hide a dead repeater until its sensors fall silent again" {
  with_status("--silence 1s", () => {
    since = checkpoint()
    start = Clock.now()
    for sensor in ["bed1", "bed2", "bed3"] { send_events(sensor, [0]) }
    wait_until(start + 1500ms)
    for sensor in ["bed1", "bed2"] { send_events(sensor, [0]) }
    wait_until(start + 3700ms)
    expect outline("report") == [
      "repeater 127.0.0.2 suspect sensors=3 failing=3",
      "sensor bed1 silent blame=repeater",
      "sensor bed2 silent blame=repeater",
      "sensor bed3 silent blame=repeater",
    ]

    expect ask("sensor bed1")[0].contains(" age=4 ")
    wait_until(start + 5s)
    send_events("bed1", [1])
    wait(100ms)
    expect timed_records(since, start).sorted() == [
      "10 silent bed1",
      "10 silent bed2",
      "10 silent bed3",
      "15 dropped bed1 0 duplicate from {repeater_a}",
      "15 dropped bed2 0 duplicate from {repeater_a}",
      "15 stuck bed1",
      "15 stuck bed2",
      "25 silent bed1",
      "25 silent bed2",
      "50 back bed1",
    ]
  })
}

test "a sensor stays stuck for as long as it can be heard, and a forgotten one doesn't fall silent" {
  with_status("--silence 1s", () => {
    since = checkpoint()
    start = Clock.now()
    send_events("fern", [60])
    for tenths in [15, 20, 25, 30, 35, 40, 45, 60] {
      wait_until(start + 100ms * tenths)
      send_events("fern", [0])
    }

    wait_until(start + 6200ms)
    forget("fern")
    wait_until(start + 9s)
    lines = timed_records(since, start)
    expect lines.count(line => line.ends_with(" dropped fern 0 stale from {repeater_a}")) == 8
    expect lines.filter(line => not line.ends_with(" stale from {repeater_a}"))
      == ["10 silent fern", "15 stuck fern", "55 silent fern", "60 stuck fern", "65 forgotten fern"]
  })
}

fn run_late_collector() {
  if tasks.sleep(16s) is :woke { run_collector() }
}

test "a stop doesn't pass over a collector that has come back" {
  with_status(collector: run_late_collector, () => {
    since = checkpoint()
    send_events("fern", [0, 1, 2, 3, 4])
    wait(16s)
    expect Collector.requests().is_empty()
    send_sigterm()
    expect Collector.requests() == List.filled_by(5, counter => "fern {counter}")
    expect since.output() == "" and since.exit_codes() == [0]
  })
}
