// The relay between a simulated mesh and a scripted collector. A reading is its event's true
// number, so these tests can check order without comparing counters.
import fake_net { Faults, Network }
import rate_limit
import sim
import system { FakeStdout }
import test_peers
import ./event { SensorName }
import ./forgets { Forgets }
import ./helpers { read_record, texts }
import ./monitor { Monitor }
import ./outbox
import ./pace { Pace }
import ./simulations/rig { collector_port, hold_time, listen, open_mesh, run_relay }
import ./vitals { Counts }

const plants: List<Text> = ["fern", "moss"]

data Request { sensor: Text, number: Int, at_ms: Int }

shared port Heard = RequestLog { add, all }

type RequestLog { requests: List<Request> = [] }

fn RequestLog.add(edit self, take request: Request) { @requests.push(request) }
fn RequestLog.all(self) -> List<Request> { @requests }

with fake_net, Heard = RequestLog {}, Backlog = backlog.new(), Printer = printer.new()
with Stdout = FakeStdout.new(), Monitor = monitor.new(), Forgets = forgets.new()

// This includes the lines whose write met a simulated fault. The write after one of those begins
// with a line ending, in case a line was cut off.
fn records() -> List<Text> {
  Stdout.write_unbuffered.calls.flat_map(
    call => texts(read_record(call.args.data.utf8_lossy().trim_prefix("\n")))
  )
}

fn numbers_heard(sensor: Str) -> List<Int> {
  Heard.all().filter(request => request.sensor == sensor).map(request => request.number)
}

fn is_in_order_without_copies() -> Bool {
  plants.all(sensor => {
    numbers = numbers_heard(sensor)
    every i in 1..numbers.size { numbers[i - 1] < numbers[i] }
  })
}

fn counters_reported_missing(sensor: Str) -> List<Int> {
  records().flat_map(line => match line.words().list() {
    ["missing", name, counters, _] if name == sensor =>
      counters.split(',').map(counter => counter.to_int() else panic("a counter is a number"))
    else => List<Int>()
  })
}

// Returns the port that it was sent from.
fn send_reading(sensor: Str, number: Int) -> ignorable Int {
  socket = open_mesh()
  _ = Udp.write(socket, "{sensor} {number % 256} {number}")
  LocalPort.of_socket(socket) else panic("an open socket has a port")
}

fn was_received_from(port: Int) -> Bool {
  Udp.receive.calls.any(call => {
    call.result is some(:ok(_, sender)) and sender.endpoint() is some(from) and from.port == port
  })
}

fn was_recorded(text: Str) -> Bool { records().any(line => line.contains(text)) }

// Runs the relay until `traffic` returns.
fn with_relay(socket: net.Socket, traffic: concurrent fn()) {
  end = serve(socket, traffic)
  expect end == expected_end()
}

// A simulated fault can fail a write of the record, or stall it until the test's time limit.
fn expected_end() -> End? {
  trouble = Stdout.write_unbuffered.calls
    .map(call => call.result)
    .filter(result => result is not some(:done))
  if trouble.is_empty() { return :canceled }
  if trouble.all(result => result is some(:failed(_) | :malformed)) { :record_failed } else { none }
}

// The collector confirms each request after 5 ms.
fn serve(socket: net.Socket, traffic: concurrent fn()) -> End? {
  run_relay(socket, (event, request_line) => {
    line = request_line else return []
    [sensor, _, reading] = line.words().list()[..] else panic("a request has three words")
    number = reading.to_int() else panic("a reading is a number")
    Heard.add(Request { sensor, number, at_ms: event.at_ms })
    [test_peers.send(5, "ok\n")]
  }, traffic)
}

fn scarce_turns(n: Int) -> pace.Pacer { pace.Pacer(rate_limit.WindowLimit { n, per: 24h }) }

// If a copy took one of the 24 turns, a real event would go without.
test "a mesh that repeats and reorders costs one turn for each event" with Pace = scarce_turns(24) {
  socket = listen()
  Network.set_faults(Faults { duplicates_per_1000: 600, max_datagram_delay_ms: 1500 })
  always(is_in_order_without_copies, () => simulate(only: [], () => with_relay(socket, () => {
    tasks.each_index(plants.size, i => {
      for number in 250..262 {
        send_reading(plants[i], number)
        _ = tasks.sleep(300ms)
      }
    })

    _ = tasks.sleep(10s)
  })))

  for sensor in plants {
    expect numbers_heard(sensor) == List.filled_by(12, i => 250 + i)
  }
}

test "duplicates and stale events never ask for a turn" with Pace = pace.new(5) {
  socket = listen()
  always(
    // Every datagram from the third on is a duplicate or is stale.
    () => Udp.write.calls.get(2) is not some(third)
      or (Pace.try_take.calls.all(call => call.start_index < third.start_index)
        and Pace.time_until_free.calls.all(call => call.start_index < third.start_index)),
    () => simulate(only: [], () => with_relay(socket, () => {
      for number in [255, 257] { send_reading("fern", number) }
      _ = tasks.sleep(10s)
      tasks.each_index(8, i => { send_reading("fern", 254 + i % 4) })
      _ = tasks.sleep(10s)
    })),
  )

  expect Pace.try_take called and Udp.write.calls.size == 10
  expect numbers_heard("fern") == [255, 257] and counters_reported_missing("fern") == [0]
}

test "no second has more requests than the collector allows" with Pace = pace.new(5) {
  socket = listen()
  with_relay(socket, () => {
    for number in 0..20 {
      for sensor in plants { send_reading(sensor, number) }
    }

    _ = tasks.sleep(10s)
  })

  times = Heard.all().map(request => request.at_ms)
  expect times.size == 40
  expect every i in 5..times.size { times[i] - times[i - 5] > 1000 }
}

test "one lost datagram costs a fast sensor no other reading" with Pace = pace.new(1000) {
  is_new = each(false, true)
  socket = listen()
  with_relay(socket, () => {
    send_reading("fern", 0)
    if not is_new { _ = tasks.sleep(3s) }
    for number in 2..400 {
      send_reading("fern", number)
      _ = tasks.sleep(2ms)
    }

    _ = tasks.sleep(10s)
  })

  expect numbers_heard("fern") == [0] + List.filled_by(398, i => 2 + i)
  expect records() == ["missing fern 1 gap"]
}

// Runs `traffic` once fern's counter 0 has been forwarded.
fn after_first_reading(traffic: concurrent fn()) {
  with_relay(listen(), () => {
    send_reading("fern", 0)
    _ = tasks.sleep(3s)
    traffic()
  })
}

fn send_together(numbers: [Int]) {
  for number in numbers { send_reading("fern", number) }
}

fn expect_after(time: Duration, heard: [Int], recorded: [Text]) {
  _ = tasks.sleep(time)
  expect numbers_heard("fern") == heard and records() == recorded
}

fn gap(first: Int, last: Int) -> Text {
  "missing fern {List.filled_by(last - first + 1, i => "{first + i}").join(",")} gap"
}

test "only the holds that are in a fresh reading's way end early" with Pace = pace.new(1000) {
  after_first_reading(() => {
    send_together([10, 100, 130])
    expect_after(100ms, [0, 10], [gap(1, 9)])
    _ = tasks.sleep(400ms)
    send_reading("fern", 99)
    expect_after(1450ms, [0, 10], [gap(1, 9)])
    expect_after(100ms, [0, 10, 99, 100, 130], [gap(1, 9), gap(11, 98), gap(101, 129)])
  })
}

test "a reading that's 64 past the newest held one is fresh, and is held in its turn"
    with Pace = pace.new(1000) {
  after_first_reading(() => {
    send_together([10, 100, 164])
    expect_after(100ms, [0, 10, 100], [gap(1, 9), gap(11, 99)])
    expect_after(1850ms, [0, 10, 100], [gap(1, 9), gap(11, 99)])
    expect_after(100ms, [0, 10, 100, 164], [gap(1, 9), gap(11, 99), gap(101, 163)])
  })
}

test "a reading that's 65 past the newest held one is dropped, and cuts no hold short"
    with Pace = pace.new(1000) {
  after_first_reading(() => {
    send_together([100, 165, 0])
    dropped: List<Text> = [
      "dropped fern 165 stale from 127.0.0.1",
      "dropped fern 0 duplicate from 127.0.0.1",
    ]
    expect_after(1950ms, [0], dropped)
    expect_after(100ms, [0, 100], dropped + [gap(1, 99)])
  })
}

test "127 readings may arrive backward" with Pace = pace.new(1000) {
  after_first_reading(() => {
    for number in reverse 1..=127 {
      send_reading("fern", number)
      _ = tasks.sleep(7ms)
    }

    expect_after(3s, List.filled_by(128, number => number), [])
  })
}

type SmallRate = Int where 1 <= it <= 4
type DialMs = Int where 0 <= it <= 3000
type DialDelays = List<DialMs> where it.size <= 12

test "however soon an idle connection is closed, the collector gets its rate and no more" (
  rate: SmallRate,
  idle_tenths: Tenths,
  dial_delays: DialDelays,
) with Pace = pace.new(rate) {
  // The odd 50 ms keeps a hang-up from crossing a request, which would leave that one unconfirmed.
  idle_ms = 100 * idle_tenths + 50
  var times = List<Int>(), hang_up_at = 0
  server = test_peers.Server {
    port: collector_port,
    dials: (dial_delays + [0]).map(ms => :delay(ms)),
  }

  _ = run_relay(
    listen(),
    server: server,
    (event, request_line) => {
      if event.kind is :timer and event.at_ms >= hang_up_at { return Answer.hang_up.steps() }
      is_request = request_line is not none
      if not is_request and event.kind is not :opened { return [] }
      hang_up_at = event.at_ms + idle_ms
      wake = test_peers.Step { after_ms: idle_ms, action: :wake }
      if not is_request { return [wake] }
      times.push(event.at_ms)
      [test_peers.send(0, "ok\n"), wake]
    },
    () => {
      for number in 0..12 { send_reading("fern", number) }
      _ = tasks.sleep(2m)
    },
  )

  expect times.size == 12 and records().is_empty()
  expect every i in rate..12 { times[i] - times[i - rate] > 1000 }

  // Only the limit and the dialing take any time.
  expect times[11] - times[0] <= 1110 * (11 / rate) + dial_delays.sum()
}

// After a plain close, the system would go on trying to deliver the request.
test "an unconfirmed request's connection is reset" with Pace = pace.new(5) {
  var endings = List<test_peers.EventKind>()
  _ = run_relay(
    listen(),
    (event, _) => {
      if event.kind is :ended | :reset { endings.push(event.kind) }
      []
    },
    () => {
      send_reading("fern", 1)
      _ = tasks.sleep(20s)
    },
  )

  expect endings == [:reset] and was_recorded("missing fern 1 unconfirmed")
}

test "a connection that's closed as it opens is a failure, and costs no turn and no event"
    with Pace = scarce_turns(1) {
  socket = listen()
  for _ in 0..5 { Net.peek.answer_next(:broken) }
  with_relay(socket, () => {
    send_reading("fern", 1)
    _ = tasks.sleep(1m)
  })

  // The five pauses double from 100 ms.
  expect numbers_heard("fern") == [1] and Heard.all()[0].at_ms >= hold_time.ms() + 3100
}

// A collector that hangs up on every request would otherwise lose events as fast as it has turns.
test "a failing collector is tried less and less often, but at least every 10 seconds"
    with Pace = pace.new(5) {
  var times = List<Int>()
  _ = run_relay(
    listen(),
    (event, request_line) => {
      if request_line is none { return [] }
      times.push(event.at_ms)
      if times.size == 41 { Answer.ok.steps() } else { Answer.hang_up.steps() }
    },
    () => {
      for number in 0..43 { send_reading("fern", number) }
      _ = tasks.sleep(10m)
    },
  )

  expect times.size == 43 and every i in 1..times.size { times[i] - times[i - 1] <= 10_010 }
  expect times[40] - times[0] > 2 * 60_000

  // One confirmation makes up for the earlier failures.
  expect times[42] - times[41] < 200
}

test "if the sensors' socket fails, what's held is still forwarded" with Pace = pace.new(5) {
  socket = listen()
  end = serve(socket, () => {
    send_reading("fern", 1)
    _ = tasks.sleep(100ms)
    Udp.receive.answer_next(:closed)
    send_reading("fern", 3)
    _ = tasks.sleep(1m)
  })

  expect end == :socket_failed
  expect numbers_heard("fern") == [1, 3] and counters_reported_missing("fern") == [2]
}

test "whatever befalls the collector, each event is forwarded or reported missing"
    with Pace = pace.new(5) {
  socket = listen()
  sent = [2, 1, 2, 5, 4, 1].map(number => (number, send_reading("fern", number)))
  always(is_in_order_without_copies, () => simulate(() => with_relay(socket, () => {
    _ = tasks.sleep(100ms * (1 + Sim.below(300)))
  })))

  // A fault can also lose a datagram, and the relay can't report what it never hears of.
  received = sent.filter(((_, port)) => was_received_from(port)).map(((number, _)) => number)
  for number in 1..=5 {
    is_owed = received.any(other => other <= number) and received.any(other => other >= number)
    is_accounted_for = numbers_heard("fern").has(number)
      or counters_reported_missing("fern").has(number)
      or was_recorded("dropped fern {number} stale")
    expect is_accounted_for == is_owed
  }

  counts = counts_of("fern")
  expect counts.waiting == 0 and counts.forwarded <= numbers_heard("fern").size
  expect counts.accepted + counts.duplicates + counts.stale == received.size
}

// Generated traffic, to a collector with generated answers, through a backlog that soon fills.
type Plant = fern | moss
type Nudge = Int where -2 <= it <= 3
type Leap = Int where 60 <= it <= 127
type Tenths = Int where 0 <= it <= 30

// An event's counter is that far from the one that its sensor sent last.
type Step = near(Plant, Nudge) | leap(Plant, Leap) | wait(Tenths)
type Steps = List<Step> where it.size <= 40
type Position = Int where 0 <= it < 40
type Answer = ok | slow_ok | busy | busy_and_leave | silence | hang_up | nonsense

// Each datagram's reading is its own, so a copy can't pass for its original.
data Datagram { sensor: Text, counter: Int, reading: Int }
data Exchange { request: Datagram, answer: Answer }

fn datagrams_for(steps: [Step]) -> List<Datagram?> {
  var counters = Plant.all.map(_ => 250), datagrams = List<Datagram?>()
  for reading, step in steps {
    (plant, offset): (Plant, Int) = match step {
      :near(plant, offset) => (plant, offset)
      :leap(plant, offset) => (plant, offset)
      :wait(_) => {
        datagrams.push(none)
        continue
      }
    }

    counters[Int(plant)] = (counters[Int(plant)] + offset).floor_mod(256)
    datagrams.push(Datagram { sensor: plant.name, counter: counters[Int(plant)], reading })
  }

  datagrams
}

fn Answer.is_busy(self) -> Bool { self is :busy | :busy_and_leave }

fn Answer.steps(self) -> List<test_peers.Step> {
  match self {
    :ok => [test_peers.send(5, "ok\n")]
    :slow_ok => [test_peers.send(9000, "ok\n")]
    :busy => [test_peers.send(5, "busy\n")]
    :busy_and_leave => [
      test_peers.send(5, "busy\n"),
      test_peers.Step { after_ms: 500, action: :wake },
    ]
    :silence => []
    :hang_up => [test_peers.Step { action: :close }]
    :nonsense => [test_peers.send(5, "what?\n")]
  }
}

// Runs the relay until it has dealt with every step. Once the answers run out, the rest are `ok`.
// Fern is forgotten just before each step whose position is in `forget_at`.
fn play(
  steps: [Step],
  datagrams: [Datagram?],
  answers: [Answer],
  forget_at: [Position] = [],
) -> List<Exchange> {
  socket = listen()
  mesh = open_mesh()
  var exchanges = List<Exchange>(), asked_at = 0
  end = run_relay(
    socket,
    (event, request_line) => {
      // After `busy_and_leave` it closes the connection if that's idle, as a collector may.
      is_idle = exchanges.last()?.answer == :busy_and_leave and event.at_ms - asked_at >= 505
      if event.kind is :timer and is_idle { return Answer.hang_up.steps() }
      line = request_line else return []
      asked_at = event.at_ms
      request = sent_as(line, datagrams) else panic("the collector only gets what a sensor sent")
      answer = answers.get(exchanges.size) else :ok
      exchanges.push(Exchange { request, answer })
      answer.steps()
    },
    () => {
      for i, step in steps {
        if forget_at.any(at => at == i) { expect forgets.ask("fern") is not none }
        if datagrams[i] is some(datagram) { expect Udp.write(mesh, datagram.line()) is :sent }
        _ = tasks.sleep(if step is :wait(tenths) { 100ms * tenths } else { 10ms })
      }

      _ = tasks.sleep(10m)
    },
  )

  expect end == :canceled

  // The collector never sees a request that crosses with such a close.
  written = Net.write.calls.filter_map(call => sent_as(call.args.bytes.trim(), datagrams))
  for i, request in written {
    if exchanges.get(i)?.request == request { continue }
    expect exchanges[i - 1].answer is :busy_and_leave
    exchanges.insert(i, Exchange { request, answer: :hang_up })
  }

  exchanges
}

fn sent_as(line: [u8], datagrams: [Datagram?]) -> Datagram? {
  copy datagrams.filter_map(sent => sent).first_where(sent => sent.line() == line)
}

fn Datagram.line(self) -> Text { "{@sensor} {@counter} {@reading}" }

// The sensor and counter of each event that the record says was dropped, or lost after it arrived.
fn events_recorded() -> List<Text> {
  records().filter_map(line => match line.words().list() {
    ["dropped" | "missing", sensor, counter, reason, ..] if reason != "gap" =>
      some("{sensor} {counter}")
    else => none
  })
}

// Takes every turn that's left, and counts them.
fn turns_left() -> Int {
  var count = 0
  while Pace.try_take() { count += 1 }
  count
}

type Answers = List<Answer> where it.size <= 20

test "any traffic is forwarded in order or recorded, and only requests take turns" (
  steps: Steps,
  answers: Answers,
)
    with Pace = scarce_turns(64),
      Backlog = backlog.new(outbox.Limits { max_events: 3, max_per_sensor: 2 }) {
  datagrams = datagrams_for(steps)
  exchanges = play(steps, datagrams, answers)
  expect 64 - turns_left() == exchanges.size

  // A request that's answered `busy` is repeated, and no other is.
  for i, exchange in exchanges {
    expect exchange.answer.is_busy()
      == exchanges[i + 1..].any(later => later.request == exchange.request)
  }

  for plant in Plant.all {
    counters = exchanges
      .filter(exchange => exchange.request.sensor == plant.name and not exchange.answer.is_busy())
      .map(exchange => exchange.request.counter)
    for i in 1..counters.size {
      expect 1 <= (counters[i] - counters[i - 1]).floor_mod(256) <= 127
    }
  }

  // Each datagram is either confirmed or recorded, and never both.
  confirmed = exchanges
    .filter(exchange => exchange.answer is :ok | :slow_ok)
    .map(exchange => "{exchange.request.sensor} {exchange.request.counter}")
  sent = datagrams.filter_map(datagram => datagram.map(sent => "{sent.sensor} {sent.counter}"))
  expect (confirmed + events_recorded()).sorted() == sent.sorted()

  // The counts agree with what the collector and the record saw.
  for plant in Plant.all {
    forwarded = confirmed.count(event => event.starts_with(plant.name))
    expect counts_of(plant.name) == counts_recorded(plant.name, forwarded)
  }
}

fn counts_of(sensor: SensorName) -> Counts { Monitor.snapshot().get(sensor)?.counts else Counts {} }

// What a sensor's counts should be once none of its events is waiting.
fn counts_recorded(sensor: Str, forwarded: Size) -> Counts {
  var counts = Counts { forwarded }
  for line in records() {
    [kind, name, counters, reason, ..] = line.words().list()[..] else continue
    if name != sensor { continue }
    match (kind, reason) {
      ("missing", "gap") => counts.gaps += counters.split(',').count()
      ("missing", _) => counts.lost += 1
      ("dropped", "duplicate") => counts.duplicates += 1
      ("dropped", "stale") => counts.stale += 1
      else => panic("unexpected record: {line}")
    }
  }

  Counts { ..counts, accepted: forwarded + counts.lost }
}

type Positions = List<Position> where 1 <= it.size <= 10

test "whenever a sensor is forgotten, nothing vanishes and nothing from before is held against it" (
  steps: Steps,
  answers: Answers,
  positions: Positions,
) with Pace = pace.new(5) {
  if steps.is_empty() { return }
  forget_at: List<Position> = positions.map(at => at % steps.size)
  datagrams = datagrams_for(steps)
  exchanges = play(steps, datagrams, answers, forget_at).filter(each => not each.answer.is_busy())
  sent = datagrams.filter_map(datagram => datagram)
  confirmed = exchanges.filter(each => each.answer is :ok | :slow_ok).map(each => each.request)
  expect (confirmed.map(each => "{each.sensor} {each.counter}") + events_recorded()).sorted()
    == sent.map(each => "{each.sensor} {each.counter}").sorted()

  for plant in Plant.all {
    resets = if plant is :fern { copy forget_at } else { List<Position>() }
    requests = exchanges.map(each => each.request).filter(each => each.sensor == plant.name)
    own = sent.filter(each => each.sensor == plant.name)

    // Every life gets through to the collector, in its turn and in its own counter order.
    lives = requests.map(each => each.life(resets))
    expect lives.is_sorted() and own.all(each => lives.has(each.life(resets)))
    for i in 1..requests.size {
      expect lives[i] != lives[i - 1]
        or 1 <= (requests[i].counter - requests[i - 1].counter).floor_mod(256) <= 127
    }

    latest = own.filter(each => each.life(resets) == resets.size)
    counts = counts_of(plant.name)
    expect counts.accepted + counts.duplicates + counts.stale == latest.size
    expect counts.forwarded == latest.count(each => confirmed.has(each)) and counts.waiting == 0
  }
}

// It goes up each time that the datagram's sensor is forgotten.
fn Datagram.life(self, forget_at: [Position]) -> Int { forget_at.count(at => at <= @reading) }

// For each sensor, how many times each of its events gets `busy` before it's confirmed.
type BusyCount = Int where 0 <= it <= 11
type BusyCounts = List<BusyCount> where it.size <= 4
type BusyPlan = List<BusyCounts> where it.size <= 5

// Every event is released before the first turn. Returns the requests, each with its answer.
fn play_busy(plan: BusyPlan) -> List<(Request, Answer)> {
  socket = listen()
  mesh = open_mesh()
  var exchanges = List<(Request, Answer)>()
  _ = run_relay(
    socket,
    hold: 100ms,
    (event, request_line) => {
      line = request_line else return []
      [sensor, counter, reading] = line.words().list()[..] else panic("a request has three words")
      number = counter.to_int() else panic("a counter is a number")
      tries =
        exchanges.count(((earlier, _)) => earlier.sensor == sensor and earlier.number == number)
      answer: Answer = if reading.to_int() == tries { :ok } else { :busy }
      exchanges.push((Request { sensor, number, at_ms: event.at_ms }, answer))
      answer.steps()
    },
    () => {
      for sensor, counts in plan {
        for counter, count in counts {
          expect Udp.write(mesh, "bay-{sensor} {counter} {count}") is :sent
        }
      }

      _ = tasks.sleep(10m)
    },
  )

  exchanges
}

test "whichever events get `busy`, a sensor only waits for its own second, its turn and the limit" (
  plan: BusyPlan,
  rate: SmallRate,
  is_limited: Bool,
) with Pace = pace.new(if is_limited { rate } else { 1000 }) {
  exchanges = play_busy(plan)
  requests = exchanges.map(((request, _)) => request)

  // When each sensor that still has events could be sent its next request.
  var ready_at = Map.of(requests, request => (request.sensor, 1000))
  for i, (request, answer) in exchanges {
    since = ready_at.get(request.sensor) else panic("it still has events")
    expect request.at_ms >= since

    // No other sensor had two turns while it was ready.
    meanwhile = requests[..i].filter(other => other.at_ms > since + 20).map(other => other.sensor)
    expect Set.of(meanwhile).size == meanwhile.size

    // Nor was the collector kept waiting while any was.
    free_at = if is_limited and i >= rate { requests[i - rate].at_ms + 1100 } else { 0 }
    soonest = ready_at.values().min() else panic("this one is there")
    expect request.at_ms <= max(max(soonest, free_at), requests.get(i - 1)?.at_ms else 0) + 30

    ready_at[request.sensor] = request.at_ms + if answer is :busy { 1000 } else { 0 }
    if requests[i + 1..].all(later => later.sensor != request.sensor) {
      _ = ready_at.swap_remove(request.sensor)
    }
  }

  // Each event is tried until it's confirmed, and gets one warning if that takes five `busy`s.
  warnings = Log.line.calls.map(call => "{call.args.s}")
  for sensor, counts in plan {
    tries = requests.filter(request => request.sensor == "bay-{sensor}").map(each => each.number)
    expect tries == List.filled_by(counts.size, i => List.filled(counts[i] + 1, i)).flatten()
    for counter, count in counts {
      expect warnings.count(warning => warning.contains("bay-{sensor} {counter}"))
        == if count >= 5 { 1 } else { 0 }
    }
  }

  expect records().is_empty()
}

type OutageTenths = Int where 0 <= it <= 600
type Outage = refuses | hangs_up | talks_nonsense

// The stop comes from a second before the collector is back to two seconds after.
test "whatever its outage was, a collector that's up at a stop gets all that's waiting" (
  outage: Outage,
  length: OutageTenths,
  stop_tenths: Tenths,
) with Pace = pace.new(1000) {
  back_at = 3000 + 100 * length
  server = test_peers.Server {
    port: collector_port,
    opens_at_ms: if outage is :refuses { back_at } else { 0 },
  }

  _ = run_relay(
    listen(),
    server: server,
    (event, request_line) => {
      if request_line is none { return [] }
      if event.at_ms >= back_at { return Answer.ok.steps() }
      if outage is :hangs_up { Answer.hang_up.steps() } else { Answer.nonsense.steps() }
    },
    () => {
      for number in 0..30 { send_reading("fern", number) }
      _ = tasks.sleep(1ms * back_at - 1s + 100ms * stop_tenths)
    },
  )

  counts = counts_of("fern")
  expect not was_recorded("shutdown") and counts.forwarded + counts.lost == 30
  expect counts.forwarded > 0 and (counts.lost == 0 or outage is not :refuses)
}
