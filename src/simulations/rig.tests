// The tests in this folder run `relay.run` between a simulated mesh and a scripted collector.
// Unlike main, it lets them choose its parts, such as a small backlog or a limiter with few turns.
import net
import rate_limit
import settings
import system
import test_peers { PeerEvent, Server, Step, with_peers }
import /src/event { SensorName }
import /src/helpers { read_record, texts }
import /src/monitor { Monitor }
import /src/pace
import /src/relay { End }
import /src/vitals { Counts }

const host: Host = "127.0.0.1"
pub const hold_time = 2s
pub const collector_port = 9000

// The relay's socket. Datagrams wait in it until the relay runs.
pub fn listen() -> net.Socket { net.listen_udp(host, 8090) }

// A socket that sends to the relay's.
pub fn open_mesh() -> net.Socket {
  :ok(mesh) = Udp.connect(host, 8090) else panic("the mesh is up")
  mesh
}

// Runs the relay, and stops it when `traffic` returns. Returns none at the time limit.
// `collector` gets each thing that happens on a connection, with the request if one has come whole,
// and says what to do about it.
pub fn run_relay(
  socket: net.Socket,
  hold: Duration = hold_time,
  server: Server = Server { port: collector_port },
  time_limit: Duration = 1h,
  collector: fn(PeerEvent, Text?) -> List<Step>,
  traffic: concurrent fn(),
) -> End? {
  address = settings.parse_peer(system.any_setting("127.0.0.1:{collector_port}"))
    else panic("it's an address")
  outcome = with_peers(
    time_limit,
    [server],
    [],
    (event, received) => collector(event, test_peers.read_line(edit received)?.utf8_lossy()),
    () => relay.run(socket, address, hold, traffic),
  )

  outcome.result
}

pub const plants: List<Text> = ["fern", "moss"]

pub data Request { sensor: Text, number: Int, at_ms: Int }

// What the prompt collector has been sent.
pub shared port Requests = RequestLog { add, all }

pub type RequestLog { requests: List<Request> = [] }

pub fn RequestLog.new() -> RequestLog { RequestLog {} }

fn RequestLog.add(edit self, take request: Request) { @requests.push(request) }
fn RequestLog.all(self) -> List<Request> { @requests }

// This includes the lines whose write met a simulated fault. The write after one of those begins
// with a line ending, in case a line was cut off.
pub fn records() -> List<Text> {
  Stdout.write_unbuffered.calls.flat_map(
    call => texts(read_record(call.args.data.utf8_lossy().trim_prefix("\n")))
  )
}

pub fn numbers_sent(sensor: Str) -> List<Int> {
  Requests.all().filter(request => request.sensor == sensor).map(request => request.number)
}

pub fn is_in_order_without_copies() -> Bool {
  plants.all(sensor => {
    numbers = numbers_sent(sensor)
    every i in 1..numbers.size { numbers[i - 1] < numbers[i] }
  })
}

pub fn counters_reported_missing(sensor: Str) -> List<Int> {
  records().flat_map(line => match line.words().list() {
    ["missing", name, counters, _] if name == sensor =>
      counters.split(',').map(counter => counter.to_int() else panic("a counter is a number"))
    else => List<Int>()
  })
}

// A reading is its event's true number, so a test can check order without comparing counters.
// Returns the port that it was sent from.
pub fn send_reading(sensor: Str, number: Int) -> ignorable Int {
  socket = open_mesh()
  _ = Udp.write(socket, "{sensor} {number % 256} {number}")
  LocalPort.of_socket(socket) else panic("an open socket has a port")
}

pub fn was_recorded(text: Str) -> Bool { records().any(line => line.contains(text)) }

// Runs the relay until `traffic` returns, and checks how it ends.
pub fn with_prompt_collector(socket: net.Socket, traffic: concurrent fn()) {
  end = run_with_prompt_collector(socket, traffic)
  expect end == expected_end()
}

// A simulated fault can fail a write of the record, or stall it until the test's time limit.
fn expected_end() -> End? {
  trouble = Stdout.write_unbuffered.calls
    .map(call => call.result)
    .filter(result => result is not some(:done))
  if trouble.is_empty() { return :canceled }
  if trouble.all(result => result is some(:failed(_) | :malformed)) { :record_failed } else { none }
}

// The collector confirms each request after 5 ms.
pub fn run_with_prompt_collector(socket: net.Socket, traffic: concurrent fn()) -> End? {
  run_relay(socket, (event, request_line) => {
    line = request_line else return []
    [sensor, _, reading] = line.words().list()[..] else panic("a request has three words")
    number = reading.to_int() else panic("a reading is a number")
    Requests.add(Request { sensor, number, at_ms: event.at_ms })
    [test_peers.send(5, "ok\n")]
  }, traffic)
}

pub fn scarce_turns(n: Int) -> pace.Pacer { pace.Pacer(rate_limit.WindowLimit { n, per: 24h }) }

pub type Tenths = Int where 0 <= it <= 30
pub type SmallRate = Int where 1 <= it <= 4

// How a collector may answer a request.
pub type Answer = ok | slow_ok | busy | busy_and_leave | silence | hang_up | nonsense

pub fn Answer.is_busy(self) -> Bool { self is :busy | :busy_and_leave }

pub fn Answer.steps(self) -> List<Step> {
  match self {
    :ok => [test_peers.send(5, "ok\n")]
    :slow_ok => [test_peers.send(9000, "ok\n")]
    :busy => [test_peers.send(5, "busy\n")]
    :busy_and_leave => [test_peers.send(5, "busy\n"), Step { after_ms: 500, action: :wake }]
    :silence => []
    :hang_up => [Step { action: :close }]
    :nonsense => [test_peers.send(5, "what?\n")]
  }
}

pub fn counts_of(sensor: SensorName) -> Counts {
  Monitor.snapshot().get(sensor)?.counts else Counts {}
}
