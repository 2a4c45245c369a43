// The limit, and a collector that hangs up, fails or is away.
import fake_net
import sim
import system { FakeStdout }
import tasks
import test_peers
import /src/backlog { Backlog }
import /src/forgets { Forgets }
import /src/monitor { Monitor }
import /src/pace { Pace }
import /src/printer { Printer }
import ./rig {
  Answer, Requests, SmallRate, Tenths, collector_port, counters_reported_missing, counts_of,
  hold_time, is_in_order_without_copies, listen, numbers_sent, plants, records, run_relay,
  run_with_prompt_collector, scarce_turns, send_reading, was_recorded, with_prompt_collector,
}

with fake_net, Stdout = FakeStdout.new(), Printer = printer.new(), Backlog = backlog.new()
with Monitor = monitor.new(), Forgets = forgets.new(), Requests = rig.RequestLog()

test "no second has more requests than the collector allows" with Pace = pace.new(5) {
  with_prompt_collector(listen(), () => {
    for number in 0..20 {
      for sensor in plants { send_reading(sensor, number) }
    }

    _ = tasks.sleep(10s)
  })

  times = Requests.all().map(request => request.at_ms)
  expect times.size == 40
  expect every i in 5..times.size { times[i] - times[i - 5] > 1000 }
}

type DialMs = Int where 0 <= it <= 3000
type DialDelays = List<DialMs> where it.size <= 12

test "however soon an idle connection is closed, the collector gets its rate and no more" (
  rate: SmallRate,
  idle_tenths: Tenths,
  dial_delays: DialDelays,
) with Pace = pace.new(rate) {
  // The odd 50 ms keeps a hang-up from crossing a request, which would leave that one unconfirmed.
  idle_ms = 100 * idle_tenths + 50
  var times = List<Int>(), hang_up_at = 0
  server = test_peers.Server {
    port: collector_port,
    dials: (dial_delays + [0]).map(ms => :delay(ms)),
  }

  _ = run_relay(
    listen(),
    server: server,
    (event, request_line) => {
      if event.kind is :timer and event.at_ms >= hang_up_at { return Answer.hang_up.steps() }
      is_request = request_line is not none
      if not is_request and event.kind is not :opened { return [] }
      hang_up_at = event.at_ms + idle_ms
      wake = test_peers.Step { after_ms: idle_ms, action: :wake }
      if not is_request { return [wake] }
      times.push(event.at_ms)
      [test_peers.send(0, "ok\n"), wake]
    },
    () => {
      for number in 0..12 { send_reading("fern", number) }
      _ = tasks.sleep(2m)
    },
  )

  expect times.size == 12 and records().is_empty()
  expect every i in rate..12 { times[i] - times[i - rate] > 1000 }

  // Only the limit and the dialing take any time.
  expect times[11] - times[0] <= 1110 * (11 / rate) + dial_delays.sum()
}

// After a plain close, the system would go on trying to deliver the request.
test "an unconfirmed request's connection is reset" with Pace = pace.new(5) {
  var endings = List<test_peers.EventKind>()
  _ = run_relay(
    listen(),
    (event, _) => {
      if event.kind is :ended | :reset { endings.push(event.kind) }
      []
    },
    () => {
      send_reading("fern", 1)
      _ = tasks.sleep(20s)
    },
  )

  expect endings == [:reset] and was_recorded("missing fern 1 unconfirmed")
}

test "a connection that's closed as it opens is a failure, and costs no turn and no event"
    with Pace = scarce_turns(1) {
  for _ in 0..5 { Net.peek.answer_next(:broken) }
  with_prompt_collector(listen(), () => {
    send_reading("fern", 1)
    _ = tasks.sleep(1m)
  })

  // The five pauses double from 100 ms.
  expect numbers_sent("fern") == [1] and Requests.all()[0].at_ms >= hold_time.ms() + 3100
}

// A collector that hangs up on every request would otherwise lose events as fast as it has turns.
test "a failing collector is tried less and less often, but at least every 10 seconds"
    with Pace = pace.new(5) {
  var times = List<Int>()
  _ = run_relay(
    listen(),
    (event, request_line) => {
      if request_line is none { return [] }
      times.push(event.at_ms)
      if times.size == 41 { Answer.ok.steps() } else { Answer.hang_up.steps() }
    },
    () => {
      for number in 0..43 { send_reading("fern", number) }
      _ = tasks.sleep(10m)
    },
  )

  expect times.size == 43 and every i in 1..times.size { times[i] - times[i - 1] <= 10_010 }
  expect times[40] - times[0] > 2 * 60_000

  // One confirmation makes up for the earlier failures.
  expect times[42] - times[41] < 200
}

test "if the sensors' socket fails, what's held is still forwarded" with Pace = pace.new(5) {
  end = run_with_prompt_collector(listen(), () => {
    send_reading("fern", 1)
    _ = tasks.sleep(100ms)
    Udp.receive.answer_next(:closed)
    send_reading("fern", 3)
    _ = tasks.sleep(1m)
  })

  expect end == :socket_failed
  expect numbers_sent("fern") == [1, 3] and counters_reported_missing("fern") == [2]
}

fn was_received_from(port: Int) -> Bool {
  Udp.receive.calls.any(call => {
    call.result is some(:ok(_, sender)) and sender.endpoint() is some(from) and from.port == port
  })
}

test "whatever befalls the collector, each event is forwarded or reported missing"
    with Pace = pace.new(5) {
  socket = listen()
  sent = [2, 1, 2, 5, 4, 1].map(number => (number, send_reading("fern", number)))
  always(is_in_order_without_copies, () => simulate(() => with_prompt_collector(socket, () => {
    _ = tasks.sleep(100ms * (1 + Sim.below(300)))
  })))

  // A fault can also lose a datagram, and the relay can't report what it never hears of.
  received = sent.filter(((_, port)) => was_received_from(port)).map(((number, _)) => number)
  for number in 1..=5 {
    is_owed = received.any(other => other <= number) and received.any(other => other >= number)
    is_accounted_for = numbers_sent("fern").has(number)
      or counters_reported_missing("fern").has(number)
      or was_recorded("dropped fern {number} stale")
    expect is_accounted_for == is_owed
  }

  counts = counts_of("fern")
  expect counts.waiting == 0 and counts.forwarded <= numbers_sent("fern").size
  expect counts.accepted + counts.duplicates + counts.stale == received.size
}

type OutageTenths = Int where 0 <= it <= 600
type Outage = refuses | hangs_up | talks_nonsense

// The stop comes from a second before the collector is back to two seconds after.
test "whatever its outage was, a collector that's up at a stop gets all that's waiting" (
  outage: Outage,
  length: OutageTenths,
  stop_tenths: Tenths,
) with Pace = pace.new(1000) {
  back_at = 3000 + 100 * length
  server = test_peers.Server {
    port: collector_port,
    opens_at_ms: if outage is :refuses { back_at } else { 0 },
  }

  _ = run_relay(
    listen(),
    server: server,
    (event, request_line) => {
      if request_line is none { return [] }
      if event.at_ms >= back_at { return Answer.ok.steps() }
      if outage is :hangs_up { Answer.hang_up.steps() } else { Answer.nonsense.steps() }
    },
    () => {
      for number in 0..30 { send_reading("fern", number) }
      _ = tasks.sleep(1ms * back_at - 1s + 100ms * stop_tenths)
    },
  )

  counts = counts_of("fern")
  expect not was_recorded("shutdown") and counts.forwarded + counts.lost == 30
  expect counts.forwarded > 0 and (counts.lost == 0 or outage is not :refuses)
}
