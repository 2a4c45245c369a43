// Forwards events to the collector over TCP, one at a time. A request is an event's line. The
// collector answers `ok`, or `busy` if it didn't take the event and wants it again later.
import net
import settings
import tasks
import server/listener
import ./backlog { Backlog }
import ./counter { is_newer }
import ./event { Event, SensorName }
import ./ledger { Ledger }
import ./monitor { Monitor }
import ./pace { Pace }
import ./record
import ./vitals { Fact }

const answer_timeout = 10s
const max_answer_size = 256
const rest_after_busy = 1s
const busy_answers_before_warning = 5

// What came of one try at forwarding an event.
type Outcome = stored | busy | missing(record.Cause)

fn Outcome.may_be_stored(self) -> Bool { self is :stored | :missing(:unconfirmed) }

type Link { address: settings.Peer, connection: net.Conn? = none }

// How often each event that's waiting for another try has had `busy`. A sensor's next request after
// `busy` has the same event, so it only needs one count.
type BusyCounts { by_sensor: Map<SensorName, Size> = Map() }

// Runs until the backlog is closed and empty, or the task is canceled.
pub fn run(address: settings.Peer) {
  // An event is tried once each time that it leaves the backlog, and nothing else is.
  claim before forward(event) {
    last backlog.next returned some(:event(taken))
      and taken == event
      and handled_count() + 1 == backlog.next.calls.size
  }

  // Each mark that leaves it clears its sensor's counters, and nothing else does.
  claim before Ledger.forget(_, sensor) {
    last backlog.next returned some(:forgotten(marked))
      and marked == sensor
      and handled_count() + 1 == backlog.next.calls.size
  }

  claim last backlog.next returned none and handled_count() + 1 == backlog.next.calls.size

  // Each event that's sent is newer than the last one that was sent for that sensor, unless it was
  // forgotten in between. A request that got `busy` doesn't count.
  claim before Link.deliver(_, event) {
    after Link.deliver(_, earlier) returned outcome {
      earlier.sensor != event.sensor
        or not outcome.may_be_stored()
        or was_sent_since(earlier.sensor)
        or Ledger.forget(sensor: earlier.sensor) called
        or is_newer(event.counter, earlier.counter)
    }
  }

  var link = Link { address }, ledger = Ledger(), busy_counts = BusyCounts {}
  while backlog.next() is some(item) {
    // The ledger has the counter that was sent last for each sensor.
    invariant after Link.deliver(_, earlier) returned outcome {
      not outcome.may_be_stored()
        or was_sent_since(earlier.sensor)
        or Ledger.forget(sensor: earlier.sensor) called
        or ledger.latest.get(earlier.sensor)?.sent == earlier.counter
    }

    match item {
      :event(event) => forward(event, edit link, edit ledger, edit busy_counts)
      :forgotten(sensor) => ledger.forget(sensor)
    }
  }
}

spec fn handled_count() -> Int { forward.calls.size + Ledger.forget.calls.size }

// Inside `after`, this only sees later calls.
spec fn was_sent_since(sensor: SensorName) -> Bool {
  any Link.deliver(_, event) returned outcome { event.sensor == sensor and outcome.may_be_stored() }
}

// Has the collector store the event, or puts it back for another try, or else reports it missing.
fn forward(event: Event, edit link: Link, edit ledger: Ledger, edit busy_counts: BusyCounts) {
  // It's put back exactly if the collector said that it didn't take it.
  claim Backlog.put_back.calls.size == if ask returned :busy { 1 } else { 0 }
  claim before Backlog.put_back(kept, _) { kept == event }

  // Otherwise it's reported missing, once, unless the collector confirmed it.
  claim record.missing.calls.size == if ask returned :stored | :busy { 0 } else { 1 }
  claim before record.missing(sensor, counters, _) {
    sensor == event.sensor and counters == [event.counter]
  }

  // The ledger decides whether it's sent, and is told what came of that.
  claim before Link.deliver(_, sent) { sent == event }
  claim Link.deliver.calls.size == if (old ledger).allows(event) { 1 } else { 0 }
  claim Ledger.note_sent called == (ask returned :stored or ask returned :missing(_))
  claim before Ledger.note_sent(_, noted, is_confirmed) {
    noted == event and is_confirmed == Link.deliver returned :stored
  }

  // Unless it's put back, it's counted once, and as forwarded exactly if the collector confirmed
  // it.
  claim count_unless_forgotten.calls.size == if ask returned :busy { 0 } else { 1 }
  claim before count_unless_forgotten(sensor, fact) {
    sensor == event.sensor and fact == if ask returned :stored { Fact.forwarded } else { :lost }
  }

  outcome: Outcome = if ledger.allows(event) {
    link.deliver(event)
  } else {
    :missing(:out_of_order)
  }

  busy_counts.note(event, outcome)
  if outcome.may_be_stored() { ledger.note_sent(event, is_confirmed: outcome is :stored) }
  match outcome {
    :stored => count_unless_forgotten(event.sensor, :forwarded)
    :busy => Backlog.put_back(event, Clock.monotonic() + rest_after_busy)
    :missing(cause) => report_lost(event, cause)
  }
}

// Gives up on the event that left the backlog last.
pub fn report_lost(event: Event, cause: record.Cause) {
  count_unless_forgotten(event.sensor, :lost)
  record.missing(event.sensor, [event.counter], cause)
}

// Counts the sensor's event that left the backlog last, unless its counts have been forgotten.
fn count_unless_forgotten(sensor: SensorName, fact: Fact) {
  claim Monitor.note.calls.size == if Backlog.has_mark(sensor) returned false { 1 } else { 0 }
  claim Backlog.has_mark(sensor) called
  claim before Monitor.note(noted, what) { noted == sensor and what == fact }

  if not Backlog.has_mark(sensor) { _ = Monitor.note(sensor, fact) }
}

// Warns once of an event that keeps getting `busy`.
fn BusyCounts.note(edit self, event: Event, outcome: Outcome) {
  earlier = @by_sensor.swap_remove(event.sensor) else 0
  if outcome is not :busy { return }
  count = Size.of(earlier + 1) else panic("no count of answers is that large")
  @by_sensor[event.sensor] = count
  if count == busy_answers_before_warning {
    label: Text = "{event.sensor} {event.counter}"
    Log.line("the collector keeps answering busy to {label}")
  }
}

// Sends one request, once there's a turn and a connection.
fn Link.deliver(edit self, event: Event) -> Outcome {
  claim before ask(_, sent) { sent == event }

  // Every request has a turn of its own.
  claim before ask(_, _) {
    ask.calls.size < Pace.try_take.calls.size and last Pace.try_take returned true
  }

  // No turn is wasted: each one is spent on a request before the next is taken.
  claim before Pace.try_take() { Pace.try_take.calls.size == ask.calls.size }

  // No turn is held while connecting, since a slow dial would then bunch requests together.
  claim before Link.connect(_) { Pace.try_take.calls.size == ask.calls.size }

  // It's never sent again from here, where that would keep the other sensors waiting.
  claim ask.calls.size <= 1
  claim (result is :stored) == ask returned :stored and (result is :busy) == ask returned :busy
  claim (result is :missing(:unconfirmed)) == ask returned :missing(_)
  claim result is :stored | :busy | :missing(:unconfirmed | :shutdown)

  // The turn is taken last, so that it counts from when the request goes out.
  connection = @wait_for_connection() else return :missing(:shutdown)
  if not Pace.try_take() {
    panic("a free turn stays free, since no other task takes turns")
  }

  outcome = ask(connection, event)
  if outcome is :missing(_) {
    // A reset discards what's unsent, which could otherwise arrive after later events.
    net.reset(connection)
    Pace.back_off()
  } else {
    @connection = connection
    Pace.recover()
  }

  outcome
}

// Waits until a turn is free and there's a connection to use it on, and takes that out of the link.
// Returns none if the task is canceled first.
fn Link.wait_for_connection(edit self) -> net.Conn? {
  // All the waiting comes before connecting, since the collector may hang up on an idle connection.
  while pace.wait_until_free() {
    @connect()
    if tasks.is_canceled() { break }
    if @connection.take() is some(connection) { return connection }
  }

  none
}

// The collector only speaks when it's asked, so any input here is a hang-up or a stray answer.
fn is_usable(connection: net.Conn) -> Bool { Net.peek(connection) is :quiet }

// Makes one attempt, unless there's a usable connection already. If that fails, there's none,
// and the next attempt is put off.
fn Link.connect(edit self) {
  if @connection is some(connection) and is_usable(connection) { return }
  @connection = none
  connection = net.connect(@address.host, @address.port) catch e {
    if not tasks.is_canceled() { Log.line("can't reach the collector: {e}") }
    return Pace.back_off()
  }

  if not is_usable(connection) {
    Log.line("the collector hung up or spoke before it was asked")
    return Pace.back_off()
  }

  @connection = connection
}

fn ask(socket: net.Conn, event: Event) -> Outcome {
  claim listener.Connection.send.calls.size <= 1
  claim before listener.Connection.send(_, request) { request == "{event.line()}\n" }
  claim (result is :stored) == was_answered("ok") and (result is :busy) == was_answered("busy")
  claim result is :stored | :busy | :missing(:unconfirmed)

  line = tasks.limit_waits(answer_timeout, () => {
    var connection = listener.wrap_outgoing(socket.id(), answer_timeout)
    connection.send("{event.line()}\n")
    connection.read_line(max_answer_size)
  }) catch reason {
    Log.line("the collector didn't answer: {reason}")
    return :missing(:unconfirmed)
  }

  if line == "ok" { return :stored }
  if line == "busy" { return :busy }
  Log.line("the collector answered {line.utf8_lossy()}")
  :missing(:unconfirmed)
}

spec fn was_answered(word: Str) -> Bool {
  any listener.Connection.read_line(_, _) returned line { line == word }
}
