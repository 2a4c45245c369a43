// Status clients' connections, and the limits on them.
import fake_net { Network }
import net
import tasks
import server/scenarios { checkpoint, send_sigterm, wait }
import ./rig {
  Collector, ask, connect, exchange, host, is_served, line_has, next_answer, number_in, send_events,
  with_status,
}

with scenarios, Collector = rig.RequestLog()

test "a connection stays open after an error" {
  ending = each("\n", "\r\n")
  with_status(() => {
    send_events("moss", [256])
    connection = connect()
    expect exchange(connection, "report{ending}") == []
    expect exchange(connection, "sensor moss{ending}") == ["error unknown sensor"]
    for request in ["hello", "sensor", "", "GET / HTTP/1.1"] {
      expect exchange(connection, "{request}{ending}") == ["error bad request"]
    }
  })
}

// Whether the relay has closed a connection on which it owes no answer.
fn is_closed(connection: net.Conn) -> Bool {
  wait(50ms)
  Net.peek(connection) is not :quiet and next_answer(connection) is none
}

test "a 17th client is closed at once, and a new one is answered once one has left" {
  with_status(() => {
    clients = List.filled_by(16, _ => connect())
    wait(10s)
    for _ in 0..3 { expect is_closed(connect()) }
    expect tasks.map(clients, client => is_served(client)).all(was_served => was_served)
    Net.close(clients[5])
    newcomer = connect()
    expect is_served(newcomer) and is_closed(connect())
  })
}

test "a request may have 256 bytes, and one more closes the connection without waiting for its end" {
  ending = each("\n", "\r\n")
  with_status(() => {
    connection = connect()
    for byte in "{"x".repeat(256)}{ending}".bytes {
      expect not is_closed(connection) and Net.write(connection, [byte]) is :sent
    }

    expect next_answer(connection) == ["error bad request"]
    expect exchange(connection, "report\n{"x".repeat(257)}{each("", ending)}") == []
    expect is_closed(connection)
  })
}

test "a client may send its requests ahead, and close its sending side" {
  with_status(() => {
    connection = connect()
    expect Net.write(connection, "hello\nsensor moss\r\nreport\nreport") is :sent
    Net.shutdown(connection)
    expect next_answer(connection) == ["error bad request"]
    expect next_answer(connection) == ["error unknown sensor"]
    expect next_answer(connection) == [] and is_closed(connection)
  })
}

test "a client is closed 30 seconds after the last thing that it sent" {
  parts = each(0, 3)
  with_status(() => {
    connection = connect()
    for _ in 0..parts {
      wait(20s)
      expect Net.write(connection, "r") is :sent
    }

    wait(29_800ms)
    expect not is_closed(connection)
    wait(600ms)
    expect is_closed(connection)
  })
}

// Its answers are far more than the network holds.
fn stalled_client() -> net.Conn {
  for sensor in 0..100 { send_events("bay-{sensor}", [0]) }
  connection = connect()
  expect Net.write(connection, "report\n".repeat(100)) is :sent
  wait(1s)
  connection
}

// Whether one of the 16 seats is taken.
fn has_a_client() -> Bool {
  clients = List.filled_by(16, _ => connect())
  is_closed(clients[15])
}

test "a client that leaves in the middle of an answer gives its seat back" {
  with_status(() => {
    net.reset(stalled_client())
    expect not has_a_client()
  })
}

type Activity = sends | takes

test "a client that's behind with its answers stays while it sends or takes anything" {
  activity = each(Activity.all)
  with_status(() => {
    connection = stalled_client()
    var input = List<u8>()
    for _ in 0..4 {
      wait(20s)
      match activity {
        :sends => expect Net.write(connection, "r") is :sent
        :takes => expect Net.read(connection, edit input, 1000) is :ok(_)
      }
    }

    wait(29_500ms)
    expect has_a_client()
    wait(1s)
    expect not has_a_client()
  })
}

test "a stalled client holds up no event and no other client, and a stop closes them all" {
  with_status(() => {
    since = checkpoint()
    _stalled = stalled_client()
    idle = connect()
    send_events("fern", [0])
    expect line_has("fern", ["forwarded=1"])
    stopped = checkpoint()
    send_sigterm()
    expect checkpoint().at - stopped.at < 500 and is_closed(idle)
    expect since.exit_codes() == [0] and since.output() == ""
  })
}

test "a stop closes the clients at once, while the collector still has its 3 seconds" {
  with_status(collector: scenarios.no_service, () => {
    connection = connect()
    send_events("fern", [0])
    expect is_served(connection)
    since = checkpoint()
    _ = tasks.all(send_sigterm, () => {
      expect is_closed(connection) and Net.connect(host, 7002) is :refused(_)
      expect checkpoint().at - since.at < 100 and since.exit_codes().is_empty()
    })

    expect since.exit_codes() == [0] and checkpoint().at - since.at >= 3000
  })
}

test "a failed socket ends the relay, even with a client connected" {
  with_status(() => {
    since = checkpoint()
    connection = connect()
    Udp.receive.answer_next(:closed)
    send_events("fern", [0])
    wait(4s)
    expect since.exit_codes() == [1] and is_closed(connection)
  })
}

// Each reading goes to every sensor in turn, so a report that mixed two moments could show a later
// sensor ahead of an earlier one.
test "clients that ask at the same time each see one moment, and change nothing" {
  with_status(() => {
    since = checkpoint()
    Network.set_faults(fake_net.Faults { buffer_bytes: 100 })
    _ = tasks.all(
      () => for counter in 0..20 {
        for sensor in 0..5 {
          send_events("bay-{sensor}", [counter])
          _ = tasks.sleep(5ms)
        }
      },
      () => tasks.each_index(4, _ => {
        connection = connect()
        for _ in 0..5 {
          report = exchange(connection, "report\n") else panic("there's no answer")
          lines = report.filter(line => line.starts_with("sensor "))
          expect lines.map(line => -number_in(line, "accepted")).is_sorted()
          for line in lines {
            parts = ["forwarded", "waiting", "lost"].sum(name => number_in(line, name))
            expect number_in(line, "accepted") == parts
          }
        }
      }),
    )

    expect ask("report").count(line => line.contains(" accepted=20 forwarded=20 ")) == 5
    expect since.output() == ""
  })
}

test "16 clients that ask without pause each get every answer, in order, and none gets ahead" {
  with_status(() => {
    for sensor in 0..50 { send_events("bay-{sensor}", [0]) }
    clients = List.filled_by(16, _ => connect())
    wait(300ms)
    start = Clock.now()
    times = tasks.map(clients, client => {
      requests = List.filled_by(50, sensor => "sensor bay-{sensor}\n").join("")
      expect Net.write(client, requests) is :sent
      var input = List<u8>()
      while input.utf8_lossy().count("end\n") < 50 {
        expect Net.read(client, edit input, 65_536) is :ok(_)
      }

      names = input.utf8_lossy().lines().filter_map(line => copy line.words().get(1))
      expect names == List.filled_by(50, sensor => "bay-{sensor}")
      Clock.now() - start
    })

    // Between them they left the relay at least 0.1 ms for each answer, and none got ahead.
    total = times.max() else panic("there are clients")
    expect total >= 100us * 16 * 50 and times.all(time => total - time <= total / 25)
  })
}
