// Starts the built relay for the scripts, and plays its sensors, its collector and its reader. A
// script runs in an empty folder, with the program's path in PROGRAM and a free port in PORT.
import exec
import net
import settings
import streams
import tasks
import unix

pub const host: Host = "127.0.0.1"
pub const max_sensors = 100_000

pub data Options { hold: Text = "2s", rate: Int = 1_000_000, more: List<Text> = [] }

type Collector = down | listening(net.Conn) | connected(net.Conn)

// A running relay, and all that's around it.
pub type Greenhouse {
  pub process: exec.Child,
  mesh: net.Socket,
  output: net.ConnId?,  // none if the record doesn't go to a pipe
  records: streams.LineReader = streams.LineReader.new(1024),
  collector: Collector = :down,
  requests: streams.LineReader = streams.LineReader.new(1024),
  status_port_if_any: net.Port? = none,
  pub readonly fern_count: Int = 0,  // how many readings `forward_fern` has sent
}

fn relay_port() -> net.Port { settings.port("PORT") else panic("PORT isn't set") }

fn collector_port() -> net.Port {
  net.Port.of(Int(relay_port()) + 1) else panic("PORT is too high")
}

// Starts the relay, with the collector down, and doesn't wait for it to listen.
pub fn Greenhouse.launch(options: Options, take output: exec.Stdio) -> Greenhouse {
  program = Env.get("PROGRAM") else panic("PROGRAM isn't set")
  arguments: List<Text> = [
    "--listen",
    "127.0.0.1:{relay_port()}",
    "--collector",
    "127.0.0.1:{collector_port()}",
    "--rate",
    "{options.rate}",
    "--hold",
    options.hold,
  ]

  command = exec.any_program(program, arguments + options.more)
  :started(process) =
    exec.start(command, exec.Start { output, error: :inherit }) else panic("the relay didn't start")
  :ok(mesh) = Udp.connect(host, relay_port()) else panic("there's no socket for the mesh")
  pipe = Exec.stream(process, :output)
  Greenhouse { process, mesh, output: pipe }
}

// The relay is listening, its record goes to `next_record`, and the collector is down.
pub fn Greenhouse.start(options: Options = Options {}) -> Greenhouse {
  var greenhouse = Greenhouse.launch(options, :pipe)
  if greenhouse.next_record() is none { panic("the relay didn't listen") }
  greenhouse
}

// The relay has a status port and a short hold, and the collector has confirmed fern's 0.
pub fn Greenhouse.start_with_status(more: [Text] = [], rate: Int = 1_000_000) -> Greenhouse {
  status: List<Text> = ["--status", "127.0.0.1:0"]
  var greenhouse = Greenhouse.start(Options { hold: "200ms", rate, more: status + more })
  number = greenhouse.next_record()?.strip_prefix("status on 127.0.0.1:")?.to_int()
    else panic("there's no status line")
  greenhouse.status_port_if_any = net.Port.of(number)
  greenhouse.open_collector()
  greenhouse.forward_fern(1)
  greenhouse
}

pub fn Greenhouse.status_port(self) -> net.Port {
  @status_port_if_any else panic("the relay has no status port")
}

pub fn Greenhouse.signal(self, kind: unix.SignalKind) {
  if Exec.signal(@process, kind, false) is not :done { panic("the signal failed") }
}

pub fn Greenhouse.stop(edit self) {
  if exec.stop(@process, :term, 10s) is not :exited(0) { panic("it didn't stop cleanly") }
  if @next_record() is some(record) { panic("unexpected record: {record}") }
}

pub fn Greenhouse.send(self, datagram: Str) {
  if Udp.write(@mesh, datagram) is not :sent { panic("a datagram wasn't sent") }
}

// Sends a malformed datagram. Once its line is in the record, the relay has read all that came
// before it. So waiting for that after each batch keeps the socket's buffer from overflowing.
pub fn Greenhouse.send_sync(self) { @send("sync") }

// For events that the record should say nothing of.
pub fn Greenhouse.send_in_batches(edit self, lines: [Text], batch_size: Int) {
  for batch in lines.chunks(batch_size) {
    for line in batch { @send(line) }
    @send_sync()
    @expect_record(" malformed ")
  }
}

pub fn Greenhouse.next_record(edit self) -> Text? {
  output = @output else panic("the record doesn't go to a pipe")
  if tasks.limit_waits(30s, () => output.next_line(edit @records)) {
    @records.line().utf8_lossy()
  } else {
    none
  }
}

pub fn Greenhouse.expect_record(edit self, text: Str) {
  record = @next_record() else panic("the record ended before {text}")
  if not record.contains(text) { panic("expected {text}, but got {record}") }
}

pub fn Greenhouse.open_collector(edit self) {
  @collector = :listening(net.listen(host, collector_port()))
}

// Has the collector take this request, and answer `ok`. It only ever accepts one connection.
pub fn Greenhouse.confirm(edit self, expected: Str) {
  if @collector is :listening(listener) {
    :ok(accepted) = tasks.limit_waits(30s, () => Net.accept(listener)) else panic("no connection")
    @collector = :connected(accepted)
  }

  :connected(connection) = @collector else panic("the collector is down")
  has_line = tasks.limit_waits(30s, () => connection.next_line(edit @requests))
  if not has_line or @requests.line() != expected.bytes {
    panic("the collector didn't get {expected}")
  }

  connection.add("ok\n")
}

// Sends these events, and waits for the collector to get them. The relay has then read all that was
// sent before them too, so that can't pile up and overflow the socket's buffer.
pub fn Greenhouse.forward(edit self, lines: [Text]) {
  for line in lines { @send(line) }
  for line in lines { @confirm(line) }
}

// Forwards that many of fern's next readings.
pub fn Greenhouse.forward_fern(edit self, count: Size) {
  lines = List.filled_by(count, i => "fern {(@fern_count + i) % 256} x")
  @fern_count += count
  @forward(lines)
}

// Adds to fern as many sensors as the relay can know, with the longest names.
pub fn Greenhouse.fill_table(edit self) {
  lines = List.filled_by(max_sensors - 1, sensor => "{sensor.zero_pad(63)} 0 x")
  for batch in lines.chunks(10_000) {
    @send_in_batches(batch, 100)
    for line in batch { @confirm(line) }
  }
}

// For that long, calls `send_batch` every 10 ms, or when the call before has returned if that's
// later. It's given the batch's number, from 0. Returns how late the last one ended.
pub fn at_steady_pace<E>(time: Duration, send_batch: fn(Int) fails E) -> Duration {
  started_at = Clock.monotonic()
  for batch in 0..time.ms() / 10 {
    _ = tasks.sleep(started_at + 10ms * (batch + 1) - Clock.monotonic())
    send_batch(batch)
  }

  Clock.monotonic() - started_at - time
}

pub fn expect_on_time(what: Str, lateness: Duration) {
  if lateness > 1s { panic("with {what}, the readings were {lateness} late") }
}

// A client of the status port.
pub type Client { pub connection: net.Conn, lines: streams.LineReader }

pub fn Client.new(port: net.Port) -> Client {
  Client { connection: net.connect(host, port), lines: streams.LineReader.new(1024) }
}

// Returns how many lines came before `end`, and the last of them, or none if it's cut off.
pub fn Client.ask(edit self, request: Str) -> (Int, Text)? {
  @connection.add("{request}\n") catch _ { return none }
  var count = 0, last = List<u8>()
  while (tasks.limit_waits(30s, () => @connection.next_line(edit @lines)) catch _ { false }) {
    if @lines.line() == "end" { return (count, last.utf8_lossy()) }
    count += 1
    last = copy @lines.line()
  }

  none
}

pub fn Client.forget(edit self, sensor: Str) {
  if @ask("forget {sensor}") != (1, "forgotten {sensor}") { panic("{sensor} wasn't forgotten") }
}

// Writes the request over and over without waiting, and reads every answer, until it's canceled.
pub fn keep_asking(status_port: net.Port, request: Str) {
  connection = net.connect(host, status_port) catch _ { panic("the relay is listening") }
  requests = "{request}\n".repeat(1000)
  var input = List<u8>(), was_answered = false
  tasks.cancel_when(
    () => while Net.read(connection, edit input, 1 << 20) is :ok(_) {
      was_answered = true
      input.clear()
    },
    () => while net.write_counted(connection, requests, forever).0 is :sent {},
  )

  if not was_answered or not tasks.is_canceled() { panic("`{request}` wasn't served") }
}
