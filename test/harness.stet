// Starts the built relay for the scripts, and plays its sensors, its collector and its reader.
import exec
import net
import settings
import streams
import tasks
import unix

pub const host: Host = "127.0.0.1"
pub const max_sensors = 100_000

// The relay's port, and the collector's.
pub fn ports() -> (net.Port, net.Port) {
  port = settings.port("PORT") else panic("PORT isn't set")
  (port, net.Port.of(Int(port) + 1) else panic("PORT is too high"))
}

pub type Relay {
  pub process: exec.Child,
  output: net.ConnId,
  lines: streams.LineReader,
  mesh: net.Socket,
}

pub fn command(
  port: net.Port,
  collector_port: net.Port,
  hold: Str,
  more: [Text] = [],
  rate: Int = 1_000_000,
) -> exec.Command {
  program = Env.get("PROGRAM") else panic("PROGRAM isn't set")
  arguments: List<Text> = [
    "--listen",
    "127.0.0.1:{port}",
    "--collector",
    "127.0.0.1:{collector_port}",
    "--rate",
    "{rate}",
    "--hold",
    hold,
  ]

  exec.any_program(program, arguments + more)
}

pub fn Relay.start(
  port: net.Port,
  collector_port: net.Port,
  hold: Str = "2s",
  more: [Text] = [],
  rate: Int = 1_000_000,
) -> Relay {
  :started(process) = exec.start(command(port, collector_port, hold, more, rate), exec.Start {
    output: :pipe,
    error: :inherit,
  }) else panic("the relay didn't start")

  output = Exec.stream(process, :output) else panic("the output is a pipe")
  :ok(mesh) = Udp.connect(host, port) else panic("there's no socket for the mesh")
  var relay = Relay { process, output, lines: streams.LineReader.new(1024), mesh }
  if relay.next_record() is none { panic("the relay didn't listen") }
  relay
}

// Also returns the status port, and the collector's connection once fern's 0 has been confirmed.
pub fn start_with_status(
  edit requests: streams.LineReader,
  more: [Text] = [],
  rate: Int = 1_000_000,
) -> (Relay, net.Port, net.Conn) {
  (port, collector_port) = ports()
  listener = net.listen(host, collector_port)
  options: List<Text> = ["--status", "127.0.0.1:0"]
  var relay = Relay.start(port, collector_port, hold: "200ms", more: options + more, rate: rate)
  number = relay.next_record()?.strip_prefix("status on 127.0.0.1:")?.to_int()
    else panic("there's no status line")
  relay.send("fern 0 x")
  :ok(collector) = tasks.limit_waits(30s, () => Net.accept(listener)) else panic("no connection")
  confirm(collector, edit requests, "fern 0 x")
  (relay, net.Port.of(number) else panic("it's a port"), collector)
}

pub fn signal(process: exec.Child, kind: unix.SignalKind) {
  if Exec.signal(process, kind, false) is not :done { panic("the signal failed") }
}

pub fn Relay.send(self, datagram: Str) {
  if Udp.write(@mesh, datagram) is not :sent { panic("a datagram wasn't sent") }
}

pub fn Relay.next_record(edit self) -> Text? {
  if tasks.limit_waits(30s, () => @output.next_line(edit @lines)) {
    @lines.line().utf8_lossy()
  } else {
    none
  }
}

pub fn Relay.expect_record(edit self, text: Str) {
  record = @next_record() else panic("the record ended before {text}")
  if not record.contains(text) { panic("expected {text}, but got {record}") }
}

pub fn Relay.stop(edit self) {
  if exec.stop(@process, :term, 10s) is not :exited(0) { panic("it didn't stop cleanly") }
  if @next_record() is some(record) { panic("unexpected record: {record}") }
}

pub fn confirm(collector: net.Conn, edit requests: streams.LineReader, expected: Str) {
  has_line = tasks.limit_waits(30s, () => collector.next_line(edit requests))
  if not has_line or requests.line() != expected.bytes {
    panic("the collector didn't get {expected}")
  }

  collector.add("ok\n")
}

// Adds to fern as many sensors as the relay can know, with the longest names.
pub fn fill_table(edit relay: Relay, collector: net.Conn, edit requests: streams.LineReader) {
  lines = List.filled_by(max_sensors - 1, sensor => "{sensor.zero_pad(63)} 0 x")
  for batch in lines.chunks(10_000) {
    for i, line in batch {
      relay.send(line)
      if i % 100 == 99 {
        relay.send("sync")
        relay.expect_record(" malformed ")
      }
    }

    for line in batch { confirm(collector, edit requests, line) }
  }
}

// A client of the status port.
pub type Client { pub connection: net.Conn, lines: streams.LineReader }

pub fn Client.new(port: net.Port) -> Client {
  Client { connection: net.connect(host, port), lines: streams.LineReader.new(1024) }
}

// Returns how many lines came before `end`, and the last of them, or none if it's cut off.
pub fn Client.ask(edit self, request: Str) -> (Int, Text)? {
  @connection.add("{request}\n") catch _ { return none }
  var count = 0, last = List<u8>()
  while (tasks.limit_waits(30s, () => @connection.next_line(edit @lines)) catch _ { false }) {
    if @lines.line() == "end" { return (count, last.utf8_lossy()) }
    count += 1
    last = copy @lines.line()
  }

  none
}

pub fn Client.forget(edit self, sensor: Str) {
  if @ask("forget {sensor}") != (1, "forgotten {sensor}") { panic("{sensor} wasn't forgotten") }
}

// Writes the request over and over without waiting, and reads every answer, until it's canceled.
pub fn keep_asking(status_port: net.Port, request: Str) {
  connection = net.connect(host, status_port) catch _ { panic("the relay is listening") }
  requests = "{request}\n".repeat(1000)
  var input = List<u8>(), was_answered = false
  tasks.cancel_when(
    () => while Net.read(connection, edit input, 1 << 20) is :ok(_) {
      was_answered = true
      input.clear()
    },
    () => while net.write_counted(connection, requests, forever).0 is :sent {},
  )

  if not was_answered or not tasks.is_canceled() { panic("`{request}` wasn't served") }
}
