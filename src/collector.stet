// Forwards events to the collector over TCP, one at a time. A request is an event's line. The
// collector answers `ok`, or `busy` if it didn't take the event and wants it again later.
import backoff
import net
import rate_limit
import settings
import tasks
import server/listener
import ./backlog
import ./counter { is_newer }
import ./event { Event, SensorName }
import ./ledger { Ledger }
import ./record

const answer_timeout = 10s
const max_answer_size = 256
const busy_pause = 1s

pub type Rate = Int where 1 <= it <= 0x7fff_ffff  // The upper end is the limiter's.

pub shared port Pace = rate_limit.Limiter

pub fn new_limiter(rate: Rate) -> rate_limit.Limiter {
  var limiter = rate_limit.Limiter.new(rate_limit.WindowLimit { n: rate, per: 1s })
  limiter.pause(1s)  // A run that has just ended may have used up this second's turns.
  limiter
}

type Answer = stored | busy | unknown

type Link {
  address: settings.Peer,
  connection: net.Conn? = none,
  failures: Size = 0,  // since the collector last answered
}

// Runs until the backlog is closed and empty, or the task is canceled.
pub fn run(address: settings.Peer) {
  // Each event that leaves the backlog is forwarded once, and nothing else is.
  claim before forward(event) {
    last backlog.next returned some(taken)
      and taken == event
      and forward.calls.size + 1 == backlog.next.calls.size
  }

  claim last backlog.next returned none and forward.calls.size + 1 == backlog.next.calls.size

  // Each event that's sent is newer than the last one that was sent for that sensor.
  claim before Link.deliver(_, event) {
    after Link.deliver(_, earlier) returned outcome {
      earlier.sensor != event.sensor
        or outcome == :shutdown
        or was_sent_since(earlier.sensor)
        or is_newer(event.counter, earlier.counter)
    }
  }

  var link = Link { address }, ledger = Ledger()
  while backlog.next() is some(event) {
    // The ledger has the counter that was sent last for each sensor.
    invariant after Link.deliver(_, earlier) returned outcome {
      outcome == :shutdown
        or was_sent_since(earlier.sensor)
        or ledger.latest.get(earlier.sensor)?.sent == earlier.counter
    }

    forward(event, edit link, edit ledger)
  }
}

// Inside `after`, this only sees later calls. An event that meets a shutdown was never taken.
spec fn was_sent_since(sensor: SensorName) -> Bool {
  any Link.deliver(_, event) returned outcome { event.sensor == sensor and outcome != :shutdown }
}

// Has the collector store the event, or else reports it missing.
fn forward(event: Event, edit link: Link, edit ledger: Ledger) {
  // It's reported missing, once, unless the collector confirmed it.
  claim record.missing.calls.size == if ask returned :stored { 0 } else { 1 }
  claim before record.missing(sensor, counters, _) {
    sensor == event.sensor and counters == [event.counter]
  }

  // The ledger decides whether it's sent, and is told what came of that.
  claim before Link.deliver(_, sent) { sent == event }
  claim Link.deliver.calls.size == if (old ledger).allows(event) { 1 } else { 0 }
  claim Ledger.note_sent called == (ask returned :stored or ask returned :unknown)
  claim before Ledger.note_sent(_, noted, is_confirmed) {
    noted == event and is_confirmed == Link.deliver returned none
  }

  outcome = if ledger.allows(event) { link.deliver(event) } else { :out_of_order }
  if outcome is none | some(:unconfirmed) { ledger.note_sent(event, is_confirmed: outcome is none) }
  if outcome is some(cause) { record.missing(event.sensor, [event.counter], cause) }
}

// Returns none once the collector has stored the event, or else why it's missing.
fn Link.deliver(edit self, event: Event) -> record.Cause? {
  claim before ask(_, sent) { sent == event }

  // Every request has a turn of its own.
  claim before ask(_, _) {
    ask.calls.size < take_turn.calls.size and last take_turn returned true
  }

  // No turn is wasted: each one is spent on a request before the next is taken.
  claim before take_turn() { take_turn.calls.size == ask.calls.size }

  // An event is only sent again if the collector said that it didn't take it.
  claim before ask(_, _) { not ask called or last ask returned :busy }
  claim (result is none) == last ask returned :stored
  claim (result == :unconfirmed) == last ask returned :unknown
  claim ask returned :stored == last ask returned :stored
  claim result is none | some(:unconfirmed | :shutdown)

  loop {
    // Connecting comes first, so that the request goes out as soon as it has its turn.
    if not @connect() or not take_turn() { return :shutdown }
    if @connection is not some(connection) or not is_usable(connection) { continue }
    match ask(connection, event) {
      :stored => {
        @failures = 0
        return none
      }
      :busy => {
        @failures = 0
        Pace.pause(busy_pause)
      }
      :unknown => {
        // A reset discards what's unsent, which could otherwise arrive after later events.
        Net.reset_on_close(connection)
        @connection = none
        @failures += 1
        return :unconfirmed
      }
    }
  }
}

// Returns false if the task is canceled first.
fn take_turn() -> Bool {
  claim result == rate_limit.wait_for_turn returned _

  rate_limit.wait_for_turn(Pace) catch _ { return false }
  true
}

// The collector only speaks when it's asked, so any input here is a hang-up or a stray answer.
fn is_usable(connection: net.Conn) -> Bool { Net.peek(connection) is :quiet }

// Keeps trying until there's a connection. Returns false if the task is canceled first.
fn Link.connect(edit self) -> Bool {
  if @connection is some(connection) and is_usable(connection) { return true }
  @connection = none
  while not tasks.is_canceled() {
    if @failures > 0 { _ = tasks.sleep(backoff.delay_after(@failures, 100ms, 10s)) }
    @connection = net.connect(@address.host, @address.port) catch e {
      if not tasks.is_canceled() { Log.line("can't reach the collector: {e}") }
      @failures += 1
      continue
    }

    return true
  }

  false
}

fn ask(socket: net.Conn, event: Event) -> Answer {
  claim listener.Connection.send.calls.size <= 1
  claim before listener.Connection.send(_, request) { request == "{event.line()}\n" }
  claim (result is :stored) == was_answered("ok") and (result is :busy) == was_answered("busy")

  line = tasks.limit_waits(answer_timeout, () => {
    var connection = listener.wrap_outgoing(socket.id(), answer_timeout)
    connection.send("{event.line()}\n")
    connection.read_line(max_answer_size)
  }) catch reason {
    Log.line("the collector didn't answer: {reason}")
    return :unknown
  }

  if line == "ok" { return :stored }
  if line == "busy" { return :busy }
  Log.line("the collector answered {line.utf8_lossy()}")
  :unknown
}

spec fn was_answered(word: Str) -> Bool {
  any listener.Connection.read_line(_, _) returned line { line == word }
}
