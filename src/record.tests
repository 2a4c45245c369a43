// The record, on its way from a running relay to a reader that takes its time.
import fake_net
import net
import settings
import system
import tasks
import test_peers { with_peers }
import time
import ./backlog { Backlog }
import ./pace { Pace }
import ./relay

const host: Host = "127.0.0.1"

shared port Reader = SlowReader { time_until_ready, set_line_time, stall, read, lines }

type SlowReader { line_time: Duration = 0s, ready_at: MonotonicTime? = none, text: Text = "" }

fn SlowReader.time_until_ready(self) -> Duration {
  if @ready_at is some(at) { at - Clock.monotonic() } else { 0s }
}

fn SlowReader.set_line_time(edit self, duration: Duration) { @line_time = duration }

fn SlowReader.stall(edit self, duration: Duration) { @ready_at = Clock.monotonic() + duration }

fn SlowReader.read(edit self, text: Str) {
  @text.add(text)
  @stall(@line_time * text.count("\n"))
}

fn SlowReader.lines(self) -> List<Text> { @text.lines().map(line => copy line) }

// Standard output, as a pipe with no buffer. A server's prints are dropped if it isn't being read.
data Pipe {}

Pipe is Stdout {
  fn write(self, data: [u8]) {
    if Reader.time_until_ready() <= 0s { Reader.read(data.utf8_lossy()) }
  }

  fn flush(self) -> Stdout.flush { :done }

  fn write_unbuffered(self, data: [u8], _more_ms: Int) -> Stdout.write_unbuffered {
    while Reader.time_until_ready() > 0s {
      if tasks.sleep(Reader.time_until_ready()) is not :woke { return :canceled }
    }

    Reader.read(data.utf8_lossy())
    :done
  }
}

Pipe is Console {
  fn print(self, t: Str) { @write("{t}\n") }
  fn line(self, l: LogLine) { @write("{l}\n") }
}

with Reader = SlowReader {}, Stdout, Console = Pipe {}
with fake_net, Backlog = backlog.new(), Pace = pace.new(1000)

// Something that was sent, read or recorded, and when.
data Happening { at: Moment, text: Text }

// The lines that the reader has taken, without their senders.
fn recorded() -> List<Happening> {
  Reader.lines().map(line => {
    (at, some(text)) = line.cut(' ') else panic("a line has several words")
    Happening {
      at: time.parse(at) else panic("a line begins with its time"),
      text: text.cut_text(" from ").0,
    }
  })
}

fn is_prompt(effect: Happening, cause: Happening) -> Bool {
  effect.text == cause.text and 0s <= effect.at - cause.at <= 10ms
}

// Runs the relay, with no hold time, and stops it when `traffic` returns. Returns the requests.
fn run_relay(traffic: concurrent fn(net.Socket)) -> List<Happening> {
  socket = net.listen_udp(host, 8090)
  :ok(mesh) = Udp.connect(host, 8090) else panic("the mesh is up")
  address = settings.parse_peer(system.any_setting("127.0.0.1:9000")) else panic("it's an address")
  var requests = List<Happening>()
  start = Clock.now()
  outcome = with_peers(
    24h,
    [test_peers.Server { port: 9000 }],
    [],
    (event, received) => {
      line = test_peers.read_line(edit received) else return []
      requests.push(Happening { at: start + 1ms * event.at_ms, text: line.utf8_lossy() })
      [test_peers.send(0, "ok\n")]
    },
    () => relay.run(socket, address, 0s, () => {
      _ = tasks.sleep(1s)  // There are no turns before that.
      traffic(mesh)
    }),
  )

  expect outcome.result == :canceled
  requests
}

type Tenths = Int where 0 <= it <= 600
type LineMs = Int where 0 <= it <= 2000

// `readings` is a new one and its copy.
type Step = readings | junk | wait(Tenths) | stall(Tenths)
type Steps = List<Step> where it.size <= 40

fn Step.duration(self) -> Duration {
  if self is :wait(tenths) { 100ms * tenths } else { 20ms }
}

// Returns what the reader should get. The collector has to get each reading at once.
fn play(steps: [Step]) -> List<Happening> {
  var readings = List<Happening>(), lines = List<Happening>(), at = Clock.now() + 1s
  for i, step in steps {
    if step is :junk { lines.push(Happening { at, text: "malformed" }) }
    if step is :readings {
      readings.push(Happening { at, text: "bay-{i} 0 x" })
      lines.push(Happening { at, text: "dropped bay-{i} 0 duplicate" })
    }

    at += step.duration()
  }

  requests = run_relay(
    mesh => for i, step in steps {
      match step {
        :readings => for _ in 0..2 { expect Udp.write(mesh, "bay-{i} 0 x") is :sent }
        :junk => expect Udp.write(mesh, "hello") is :sent
        :stall(tenths) => Reader.stall(100ms * tenths)
        :wait(_) => {}
      }

      _ = tasks.sleep(step.duration())
    }
  )

  expect requests.size == readings.size
  expect every i in 0..requests.size { is_prompt(requests[i], readings[i]) }
  lines
}

test "however the reader dawdles, it gets every line with its own time, and holds nothing up" (
  steps: Steps,
  line_ms: LineMs,
) {
  Reader.set_line_time(1ms * line_ms)
  expected = play(steps)
  lines = recorded()
  expect lines.size == expected.size
  expect every i in 0..lines.size { is_prompt(lines[i], expected[i]) }
}
