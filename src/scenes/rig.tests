// The tests in this folder run the real main, on a simulated network and clock. This file starts it
// for them, and plays its sensors, its collector and its status clients.
import fake_net
import net
import tasks
import test_peers
import server/scenarios { Checkpoint, wait, write_bytes }
import /src/helpers { read_record, texts }
import /src/main as program

pub const host: Host = "127.0.0.1"
pub const repeater_a = "127.0.0.2"
pub const repeater_b = "127.0.0.3"
pub const addresses = "--listen 127.0.0.1:8090 --collector 127.0.0.1:9000"

// By default there's no collector, unless the scene calls `open_collector`.
pub fn with_relay(
  options: Str = "--rate 5",
  collector: concurrent fn() = scenarios.no_service,
  scene: fn(),
) {
  arguments = "{addresses} {options}"
  scenarios.run(program.main, settings: arguments.words().list(), beside: collector, scene)
}

// The relay has a status port and a short hold, and its first second is over.
pub fn with_status(
  options: Str = "",
  rate: Int = 1000,
  collector: concurrent fn() = run_collector,
  scene: fn(),
) {
  with_relay("--rate {rate} --status 127.0.0.1:7002 --hold 200ms {options}", collector, () => {
    wait(1s)
    scene()
  })
}

// For a scene that starts the relay itself.
pub fn before_start(collector: concurrent fn() = scenarios.no_service, scene: fn()) {
  scenarios.run(program.main, autostart: false, beside: collector, scene)
}

pub fn records(since: Checkpoint) -> List<Text> { texts(read_record(since.output())) }

// Sends the datagrams, and gives the relay a moment to deal with them. None gets a reply.
pub fn send(datagrams: [Text]) {
  sockets = datagrams.map(datagram => send_from(repeater_a, datagram))
  wait(10ms)
  var reply = List<u8>()
  for socket in sockets { expect Udp.receive_now(socket, edit reply, 1024) is :empty }
}

// Sends an event for each counter, and returns at once.
pub fn send_events(sensor: Str, counters: [Int], from: Str = repeater_a) {
  for counter in counters { _ = send_from(from, "{sensor} {counter} x") }
}

// Each datagram comes from a port of its own.
fn send_from(address: Str, datagram: Str) -> net.Socket {
  fake_net.at(address)
  :ok(socket) = Udp.connect(host, 8090) else panic("the mesh is up")
  expect Udp.write(socket, datagram) is :sent
  socket
}

// A collector whose every answer the scene gives, by `answer`. It takes one connection.
pub fn open_collector() { scenarios.listen_at("collector", 9000) }

pub fn close_collector() { scenarios.close("collector") }

// Sends the collector's answer, if there is one, and returns the next request.
pub fn answer(text: Str, limit: Duration = 3s) -> Text {
  write_bytes("collector", text, limit).bytes().utf8_lossy()
}

// A collector that answers by itself, at once. `Collector` says what it has been sent.
pub fn run_collector() {
  listener = net.listen(host, 9000) catch _ { panic("the port is free") }
  while Net.accept(listener) is :ok(connection) {
    var input = List<u8>()
    while Net.read(connection, edit input, 1024) is :ok(_) {
      while test_peers.read_line(edit input) is some(request) {
        _ = Net.write(connection, Collector.answer(request.utf8_lossy()))
      }
    }
  }
}

pub shared port Collector = RequestLog { answer, set_busy_for, requests, confirmed, times_of }

// `event` is the request, less the reading that `send_events` gave it.
data Request { event: Text, at: Moment, was_busy: Bool }

pub type RequestLog { log: List<Request> = [], busy_for: Text? = none }

pub fn RequestLog.new() -> RequestLog { RequestLog {} }

fn RequestLog.answer(edit self, line: Str) -> Text {
  was_busy = @busy_for is some(prefix) and line.starts_with(prefix)
  @log.push(Request { event: line.trim_suffix(" x"), at: Clock.now(), was_busy })
  if was_busy { "busy\n" } else { "ok\n" }
}

fn RequestLog.set_busy_for(edit self, take prefix: Text?) { @busy_for = prefix }
fn RequestLog.requests(self) -> List<Text> { @log.map(request => request.event) }

fn RequestLog.confirmed(self) -> List<Text> {
  @log.filter(request => not request.was_busy).map(request => request.event)
}

fn RequestLog.times_of(self, prefix: Str) -> List<Moment> {
  @log.filter(request => request.event.starts_with(prefix)).map(request => request.at)
}

// Opens a status client's connection.
pub fn connect() -> net.Conn {
  :ok(connection) = Net.connect(host, 7002) else panic("the relay is listening")
  connection
}

// Returns the lines before `end`, or none if the connection is closed first.
pub fn next_answer(connection: net.Conn) -> List<Text>? {
  var input = List<u8>()
  while input != "end\n" and not input.ends_with("\nend\n") {
    read = tasks.limit_waits(5s, () => Net.read(connection, edit input, 1))
    expect read is not :timed_out
    if read is not :ok(_) { return none }
  }

  input[..input.size - 4].utf8_lossy().lines().map(line => copy line)
}

pub fn exchange(connection: net.Conn, text: Str) -> List<Text>? {
  _ = Net.write(connection, text)
  next_answer(connection)
}

pub fn is_served(connection: net.Conn) -> Bool { exchange(connection, "problems\n") is not none }

// Asks once the holds have ended.
pub fn ask(request: Str) -> List<Text> {
  wait(300ms)
  exchange(connect(), "{request}\n") else panic("there's no answer")
}

pub fn forget(sensor: Str) { expect ask("forget {sensor}") == ["forgotten {sensor}"] }

// The answer's lines, each up to its `via`.
pub fn outline(request: Str) -> List<Text> {
  ask(request).map(line => copy line.cut_text(" via=").0)
}

// Whether the sensor's line has each of these runs of whole words.
pub fn line_has(sensor: Str, parts: [Str]) -> Bool {
  [line] = ask("sensor {sensor}")[..] else return false
  parts.all(part => "{line} ".contains(" {part} "))
}

pub fn number_in(line: Str, name: Str) -> Int {
  line.cut_text(" {name}=").1?.cut(' ').0.to_int() else panic("there's no {name} in {line}")
}
