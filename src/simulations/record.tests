// The record, on its way from a running relay to a reader that takes its time.
import fake_net { Network }
import net
import rate_limit
import sim
import system
import tasks
import test_peers
import /src/backlog { Backlog }
import /src/forgets { Forgets }
import /src/helpers { Happening, read_record, texts }
import /src/monitor { Monitor }
import /src/pace { Pace }
import /src/printer { Printer }
import /src/record
import /src/relay
import /src/spool { Spool }
import ./rig { listen, open_mesh, run_relay }

const malformed_line = "malformed from 127.0.0.1"

shared port Reader = SlowReader {
  time_until_ready,
  set_line_time,
  set_failures,
  stall,
  read,
  taken,
}

// A write fails, having added only that many of its bytes.
data Failure { reason: system.FsError, kept: Size = 0 }

type SlowReader {
  line_time: Duration = 0s,
  failures: List<Failure?> = [],  // for the next writes
  ready_at: MonotonicTime? = none,
  text: Text = "",
}

fn SlowReader.time_until_ready(self) -> Duration {
  if @ready_at is some(at) { at - Clock.monotonic() } else { 0s }
}

fn SlowReader.set_line_time(edit self, duration: Duration) { @line_time = duration }

fn SlowReader.set_failures(edit self, take failures: List<Failure?>) { @failures = failures }

fn SlowReader.stall(edit self, duration: Duration) { @ready_at = Clock.monotonic() + duration }

fn SlowReader.read(edit self, text: Str) -> Failure? {
  failure = if @failures.is_empty() { none } else { @failures.remove(0) }
  @text.add(text.first_bytes(failure?.kept else text.size))
  @stall(@line_time * text.count("\n"))
  failure
}

fn SlowReader.taken(self) -> Text { @text }

// Standard output, as a pipe with no buffer.
data Pipe {}

Pipe is Stdout {
  fn write(self, _data: [u8]) { panic("the relay only uses writes that can wait") }
  fn flush(self) -> Stdout.flush { :done }

  fn write_unbuffered(self, data: [u8], _more_ms: Int) -> Stdout.write_unbuffered {
    while Reader.time_until_ready() > 0s {
      if tasks.sleep(Reader.time_until_ready()) is not :woke { return :canceled }
    }

    if Reader.read(data.utf8_lossy()) is some(failure) { :failed(failure.reason) } else { :done }
  }
}

with Reader = SlowReader {}, Stdout = Pipe {}, Monitor = monitor.new(), Forgets = forgets.new()
with fake_net, Printer = printer.new(), Backlog = backlog.new(), Pace = pace.new(1000)

// The lines that the reader has taken.
fn recorded() -> List<Happening> { read_record(Reader.taken()) }

fn is_prompt(effect: Happening, cause: Happening) -> Bool {
  effect.text == cause.text and 0s <= effect.at - cause.at <= 1ms
}

// Runs the relay with a collector that confirms at once, and returns what that was sent.
fn requests_during(
  hold_time: Duration = 0s,
  traffic: concurrent fn(net.Socket),
) -> List<Happening> {
  socket = listen()
  mesh = open_mesh()
  var requests = List<Happening>()
  start = Clock.now()
  end = run_relay(
    socket,
    hold: hold_time,
    time_limit: 24h,
    (event, request_line) => {
      requests.push(Happening { at: start + 1ms * event.at_ms, text: request_line else return [] })
      [test_peers.send(0, "ok\n")]
    },
    () => {
      _ = tasks.sleep(1s)  // There are no turns before that.
      traffic(mesh)
    },
  )

  was_written = Stdout.write_unbuffered.calls.all(call => call.result is some(:done))
  expect end == if was_written { relay.End.canceled } else { :record_failed }
  requests
}

type Tenths = Int where 0 <= it <= 600
type LineMs = Int where 0 <= it <= 2000

// `readings` is a new one and its copy.
type Step = readings | junk | wait(Tenths) | stall(Tenths)
type Steps = List<Step> where it.size <= 40

fn Step.duration(self) -> Duration {
  if self is :wait(tenths) { 100ms * tenths } else { 20ms }
}

// Returns what the reader should get. The collector has to get each reading at once.
fn play(steps: [Step]) -> List<Happening> {
  // With no delays of the simulator's or the network's, any lateness is the relay's own.
  sim.set_max_delay(0ms)
  Network.set_faults(fake_net.no_faults)
  var readings = List<Happening>(), lines = List<Happening>(), at = Clock.now() + 1s
  for i, step in steps {
    if step is :junk { lines.push(Happening { at, text: malformed_line }) }
    if step is :readings {
      readings.push(Happening { at, text: "bay-{i} 0 x" })
      lines.push(Happening { at, text: "dropped bay-{i} 0 duplicate from 127.0.0.1" })
    }

    at += step.duration()
  }

  requests = requests_during(
    mesh => for i, step in steps {
      match step {
        :readings => for _ in 0..2 { expect Udp.write(mesh, "bay-{i} 0 x") is :sent }
        :junk => expect Udp.write(mesh, "hello") is :sent
        :stall(tenths) => Reader.stall(100ms * tenths)
        :wait(_) => {}
      }

      _ = tasks.sleep(step.duration())
    }
  )

  expect requests.size == readings.size
  expect every i in 0..requests.size { is_prompt(requests[i], readings[i]) }
  lines
}

test "however the reader dawdles, it gets every line with its own time, and holds nothing up" (
  steps: Steps,
  line_ms: LineMs,
) {
  Reader.set_line_time(1ms * line_ms)
  expected = play(steps)
  lines = recorded()
  expect lines.size == expected.size
  expect every i in 0..lines.size { is_prompt(lines[i], expected[i]) }
}

test "a reader that pauses for 10 seconds holds up no reading, and then gets 5,000 lines" {
  start = Clock.now() + 1s
  requests = requests_during(mesh => {
    Reader.stall(10s)
    for _ in 0..100 {
      send_all(mesh, List.filled(50, "hello"))
      _ = tasks.sleep(19ms)
    }

    _ = tasks.sleep(start + 2s - Clock.now())
    send_all(mesh, List.filled_by(10, i => "fern {1 + i} x"))
    _ = tasks.sleep(1m)
  })

  expect texts(requests) == List.filled_by(10, i => "fern {1 + i} x")
  expect requests.all(request => request.at < start + 3s)
  lines = recorded()
  expect lines.size == 5000
  expect lines.all(line => line.text == malformed_line and start <= line.at < start + 2s)
}

fn send_all(mesh: net.Socket, datagrams: [Text]) {
  for datagram in datagrams { expect Udp.write(mesh, datagram) is :sent }
}

type Room = Int where 1 <= it <= 4

test "each line that's left out is counted where it would have been" (
  steps: Steps,
  line_ms: LineMs,
  room: Room,
) with Printer = printer.new(Spool(room)) {
  Reader.set_line_time(1ms * line_ms)
  expected = play(steps)
  expect count_accounted_for(expected) == expected.size
}

type Failures = List<Bool> where it.size <= 12

test "each line whose write failed is counted in its place, if a later write succeeds" (
  steps: Steps,
  line_ms: LineMs,
  room: Room,
  failures: Failures,
) with Printer = printer.new(Spool(room)) {
  Reader.set_line_time(1ms * line_ms)
  Reader.set_failures(failures.map(is_closed => if is_closed {
    some(Failure { reason: :closed })
  } else {
    none
  }))

  expected = play(steps)
  ended_broken = Stdout.write_unbuffered.calls.last()?.result is some(:failed(_))
  expect (count_accounted_for(expected) == expected.size) == not ended_broken
}

// Checks that the reader got the first of these lines, in order, or a count in their place.
fn count_accounted_for(expected: [Happening]) -> Int {
  var next = 0
  for line in recorded() {
    cause = expected.get(next) else panic("there are more lines than causes")
    if line.text.strip_prefix("unrecorded ")?.to_int() is some(count) {
      expect count > 0 and is_prompt(Happening { ..line, text: cause.text }, cause)
      next += count
    } else {
      expect is_prompt(line, cause)
      next += 1
    }
  }

  next
}

test "after a full disk, the record goes on from a new line, and the log has one warning" {
  Reader.set_failures([Failure { reason: :full, kept: 4 }, Failure { reason: :full }])
  _ = play(List.filled(each(2, 3), Step.junk))
  taken = Reader.taken()
  [torn, count, ..] = taken.lines()[..] else panic("there's no count")
  expect torn.size == 4 and texts(read_record(count)) == ["unrecorded 2"]
  expect Log.line.calls.size == 1
}

// Each of these sensors has a gap. The limits below are too small for a line each.
fn send_gaps(mesh: net.Socket) {
  for sensor in 0..20 { send_all(mesh, ["bay-{sensor} 0 x", "bay-{sensor} 2 x"]) }
}

test "a file loses no line, however many come at once" with Printer = printer.new(Spool(3)) {
  sim.set_max_delay(0ms)  // No other task runs during a write to a real file.
  _ = requests_during(hold_time: 2s, mesh => {
    send_gaps(mesh)
    _ = tasks.sleep(1m)
  })

  expect texts(recorded()) == List.filled_by(20, sensor => "missing bay-{sensor} 1 gap")
}

test "from a stop on, no line is left out, however long the reader takes"
    with Printer = printer.new(Spool(3)),
      Pace = pace.Pacer(rate_limit.WindowLimit { n: 1, per: 24h }) {
  requests = requests_during(hold_time: 2s, mesh => {
    Reader.stall(1h)
    for _ in 0..10 {
      send_all(mesh, ["hello"])
      _ = tasks.sleep(10ms)
    }

    send_gaps(mesh)
    _ = tasks.sleep(1s)
  })

  // The first line was already being written. The collector only has a turn for one event.
  expect texts(requests) == ["bay-0 0 x"]
  lines = texts(recorded())
  expect lines[..4].all(line => line == malformed_line) and lines[4] == "unrecorded 6"
  expect lines[5..25] == List.filled_by(20, sensor => "missing bay-{sensor} 1 gap")
  expect lines.size == 25 + 39 and lines[25..].all(line => line.ends_with(" shutdown"))
}

// With the record's queue full, the intake yields as it forgets, so requests come while it's busy.
test "a stalled reader holds up no `forget`, and its line is counted"
    with Printer = printer.new(Spool(1)) {
  _ = requests_during(mesh => {
    Reader.stall(1m)
    send_all(mesh, List.filled_by(12, i => "bay-{i} 0 x"))
    _ = tasks.sleep(1s)
    start = Clock.now()
    tasks.each_index(4, client => {
      for _ in 0..client { _ = tasks.sleep(0s) }
      for i in 0..3 { expect forgets.ask("bay-{3 * client + i}") == true }
    })

    expect Clock.now() - start < 100ms
    _ = tasks.sleep(2m)
  })

  counts = recorded().map(line => line.text.strip_prefix("unrecorded ")?.to_int() else 1)
  expect counts.size < 12 and counts.sum() == 12
}

type LineCount = Int where 1 <= it <= 500

test "however many lines a stalled reader misses, there isn't a yield for each" (
  room: Room,
  count: LineCount,
) with Printer = printer.new(Spool(room)) {
  var yields = 0
  tasks.cancel_when(
    () => while tasks.sleep(0s) is :woke { yields += 1 },
    () => for _ in 0..count { record.forgotten("fern") },
  )

  expect yields <= 2
}
