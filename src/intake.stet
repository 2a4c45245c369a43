// Receives the sensors' datagrams, and passes their events on in order. It never sends a reply.
// It owns the sensors, so it's also the task that forgets one.
import net
import serving
import tasks
import ./backlog { Backlog }
import ./event { Event, SensorName }
import ./forgets { Forgets }
import ./monitor { Monitor }
import ./record
import ./sensors { Sensors }
import ./sequencer { Release }
import ./vitals { Change }

// Any datagram fits, so that one that's too long is recorded and not silently lost. With one byte
// more, `Udp.receive_now` would switch the socket to delivering in bursts.
const max_datagram_size = 65_535

// In a flood the socket is never empty, so a `forget` only waits this long for that.
const max_catch_up_time = 100ms

pub type End = canceled | socket_failed

// `caught_up` means that a `forget` is waiting, and needn't wait for any more datagrams.
type Received = datagram(sender: net.Peer) | caught_up | nothing | socket_failed

// However it ends, it first releases every event that's still held.
pub fn run(socket: net.Socket, hold_time: Duration) -> End {
  // No datagram that's received is passed over.
  claim take_in.calls.size == received_count()

  // The events that are offered to the backlog are exactly those that were accepted.
  claim before Backlog.push(offered) { was_accepted(offered) }
  claim every event: Event { not was_accepted(event) or Backlog.push(event) called }
  claim Backlog.push.calls.size == accepted_count()

  // A sensor is only forgotten on request, and that's only answered once it has been.
  claim before forget(_, sensor) {
    last Forgets.take_all returned requests and requests.any(request => request.sensor == sensor)
  }

  claim before Forgets.answer(ticket, was_known) {
    last forget(_, sensor) returned outcome
      and outcome == was_known
      and last Forgets.take_all returned requests
      and requests.any(request => request.ticket == ticket and request.sensor == sensor)
  }

  var sensors = Sensors(hold_time), datagram = List<u8>()
  while not tasks.is_canceled() {
    invariant is_accounted_for(sensors)

    datagram.clear()
    wait = min(time_until(sensors.next_due()), time_until(Monitor.next_due()))
    received = receive(socket, edit datagram, wait)
    if received is :socket_failed { break }
    now = Clock.monotonic()
    record_silences(now)
    var releases = sensors.release_due(now)
    if received is :datagram(sender) { take_in(edit sensors, datagram, sender, now, edit releases) }
    pass_on(releases)
    if received is not :caught_up { continue }
    for request in Forgets.take_all() {
      invariant is_accounted_for(sensors)

      Forgets.answer(request.ticket, forget(edit sensors, request.sensor))
    }
  }

  pass_on(sensors.release_due(MonotonicTime.distant_future()))

  // Every hold time ends by then, so nothing is left behind.
  prove every _, sequencer in sensors.sequencers { sequencer.held.size == 0 }
  prove sensors.held_count() == 0
  if tasks.is_canceled() { :canceled } else { :socket_failed }
}

// A `forget` comes after the datagrams that are already in the socket. Otherwise one of those would
// be taken for the sensor's new first event, and bring back its old counter.
fn receive(socket: net.Socket, edit datagram: List<u8>, wait: Duration) -> Received {
  claim received_count() == if result is :datagram(_) { 1 } else { 0 }

  if Forgets.waiting_since() is some(asked_at) {
    if not tasks.yield_now() { return :nothing }
    if Clock.monotonic() - asked_at >= max_catch_up_time { return :caught_up }
    return match Udp.receive_now(socket, edit datagram, max_datagram_size) {
      :ok(_, sender) => :datagram(sender)
      :empty => :caught_up
      :refused => :nothing
      :closed => :socket_failed
    }
  }

  received = forgets.until_asked(() => {
    tasks.limit_waits(wait, () => Udp.receive(socket, edit datagram, max_datagram_size))
  })

  match received {
    :ok(_, sender) => :datagram(sender)
    :closed | :malformed => :socket_failed
    else => :nothing
  }
}

spec fn received_count() -> Int {
  Udp.receive.calls.count(call => call.result is some(:ok(_, _)))
    + Udp.receive_now.calls.count(call => call.result is some(:ok(_, _)))
}

fn time_until(time: MonotonicTime?) -> Duration {
  if time is some(due) { due - Clock.monotonic() } else { forever }
}

fn record_silences(now: MonotonicTime) {
  while Monitor.next_silent(now) is some(sensor) { record_change(sensor, :silent) }
}

fn record_change(sensor: SensorName, change: Change?) {
  if change is some(kind) and not is_stopping() { record.changed(sensor, kind) }
}

// A timer or a datagram can wake this task after a stop signal, but before that has canceled it.
fn is_stopping() -> Bool { tasks.is_canceled() or serving.is_shutting_down() }

spec fn was_accepted(event: Event) -> Bool { Sensors.receive(event: event) returned :accepted }

spec fn accepted_count() -> Int {
  Sensors.receive.calls.count(call => call.result is some(:accepted))
}

// The events that were accepted are those that are held or have been offered.
spec fn is_accounted_for(sensors: Sensors) -> Bool {
  (every event: Event {
    if sensors.holds(event) { was_accepted(event) }
  })
    and (every event: Event {
      not was_accepted(event) or sensors.holds(event) or Backlog.push(event) called
    })
    and Backlog.push.calls.size + sensors.held_count() == accepted_count()
}

fn take_in(
  edit sensors: Sensors,
  datagram: [u8],
  sender: net.Peer,
  now: MonotonicTime,
  edit releases: List<Release>,
) {
  // A datagram is recorded unless it's accepted.
  claim record.dropped.calls.size + record.malformed.calls.size == 1 - accepted_count()
  claim before Sensors.receive(_, arrived) { event.parse(datagram) == arrived }

  // An event that's accepted or refused is counted once, as that, for its own sensor.
  claim Monitor.note.calls.size
    == if Sensors.receive returned :accepted | :refused(_) { 1 } else { 0 }
  claim before Monitor.note(sensor, fact) {
    last Sensors.receive(_, arrived) returned verdict
      and sensor == arrived.sensor
      and match verdict {
        :accepted => fact is :accepted(_, at) and at == now
        :refused(refusal) => fact == :dropped(refusal, now)
        :too_many_sensors => false
      }
  }

  arrived = event.parse(datagram) else return record.malformed(sender)
  match sensors.receive(arrived, now, edit releases) {
    :accepted => {
      change = Monitor.note(arrived.sensor, :accepted(record.endpoint_of(sender).address, now))
      record_change(arrived.sensor, change)
    }
    :refused(refusal) => {
      change = Monitor.note(arrived.sensor, :dropped(refusal, now))
      record.dropped(arrived, refusal.name, sender)
      record_change(arrived.sensor, change)
    }
    :too_many_sensors => record.dropped(arrived, "too_many_sensors", sender)
  }
}

// Returns false if the sensor isn't known.
fn forget(edit sensors: Sensors, sensor: SensorName) -> Bool {
  claim result == (old sensors.sequencers).has(sensor) and not sensors.sequencers.has(sensor)
  claim every other: SensorName {
    other == sensor or identical(sensors.sequencers.get(other), (old sensors.sequencers).get(other))
  }

  // What it held is offered to the backlog, and nothing else is.
  claim before Backlog.push(offered) { (old sensors).holds(offered) }
  claim every event: Event {
    if sensors.holds(event) { (old sensors).holds(event) }
  }

  claim every event: Event {
    not (old sensors).holds(event) or sensors.holds(event) or Backlog.push(event) called
  }

  claim Backlog.push.calls.size + sensors.held_count() == (old sensors).held_count()

  // After those, a known sensor is marked, uncounted and recorded, once. No other sensor is.
  spec times = if result { 1 } else { 0 }
  claim before Backlog.push(_) { Backlog.forget never called and Monitor.forget never called }
  claim Backlog.forget.calls.size == times and Backlog.forget(sensor).calls.size == times
  claim Monitor.forget.calls.size == times and Monitor.forget(sensor).calls.size == times
  claim record.forgotten.calls.size == times and record.forgotten(sensor).calls.size == times

  pass_on(sensors.forget(sensor) else return false)

  // With a wait between these two, an event could be counted for a sensor that's gone, or be left
  // out of counts that a report still shows.
  Backlog.forget(sensor)
  Monitor.forget(sensor)
  record.forgotten(sensor)
  true
}

fn pass_on(releases: [Release]) {
  // Each release is offered to the backlog once, in order.
  claim Backlog.push.calls.map(call => call.args.event) == releases.map(release => release.event)
  claim Backlog.push.calls.size == releases.size
  claim before Backlog.push(offered) {
    any release in releases { release.event == offered }
  }

  claim every release in releases { Backlog.push(release.event) called }

  // Each gap is reported, and so is each event that there's no room for, and nothing else is.
  claim every release in releases {
    release.missing.is_empty() or record.missing(release.event.sensor, release.missing, :gap) called
  }

  claim after Backlog.push(offered) returned false {
    record.missing(offered.sensor, [offered.counter], :backlog) called
  }

  claim before record.missing(sensor, counters, cause) {
    if cause is :gap {
      any release in releases {
        sensor == release.event.sensor and counters == release.missing
      }
    } else {
      last Backlog.push(offered) returned false
        and sensor == offered.sensor
        and counters == [offered.counter]
    }
  }

  // Each release is counted once, with its gaps, and so is each event that there's no room for.
  claim Monitor.note.calls.size
    == releases.size + Backlog.push.calls.count(call => call.result is some(false))
  claim before Monitor.note(sensor, fact) {
    if fact is :released(gaps) {
      releases.get(Backlog.push.calls.size) is some(release)
        and sensor == release.event.sensor
        and gaps == release.missing.size
    } else {
      fact is :lost and last Backlog.push(offered) returned false and sensor == offered.sensor
    }
  }

  for Release { event: released, missing } in releases {
    _ = Monitor.note(released.sensor, :released(missing.size))
    if not missing.is_empty() { record.missing(released.sensor, missing, :gap) }
    if not Backlog.push(released) {
      _ = Monitor.note(released.sensor, :lost)
      record.missing(released.sensor, [released.counter], :backlog)
    }
  }
}
