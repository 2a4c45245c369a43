// Receives the sensors' datagrams, and passes their events on in order. It never sends a reply.
import net
import tasks
import ./backlog { Backlog }
import ./event
import ./record
import ./sensors { Sensors }
import ./sequencer { Release }

// Any datagram fits, so that one that's too long is recorded and not silently lost.
const max_datagram_size = 65_536

pub type End = canceled | socket_failed

// However it ends, it first releases every event that's still held.
pub fn run(socket: net.Socket, hold_time: Duration) -> End {
  var sensors = Sensors(hold_time), datagram = List<u8>()
  while not tasks.is_canceled() {
    datagram.clear()
    wait = if sensors.next_due() is some(due) { due - Clock.monotonic() } else { forever }
    received = tasks.limit_waits(wait, () => Udp.receive(socket, edit datagram, max_datagram_size))
    if received is :closed | :malformed { break }
    now = Clock.monotonic()
    var releases = sensors.release_due(now)
    if received is :ok(_, sender) { take_in(edit sensors, datagram, sender, now, edit releases) }
    pass_on(releases)
  }

  pass_on(sensors.release_due(MonotonicTime.distant_future()))
  if tasks.is_canceled() { :canceled } else { :socket_failed }
}

fn take_in(
  edit sensors: Sensors,
  datagram: [u8],
  sender: net.Peer,
  now: MonotonicTime,
  edit releases: List<Release>,
) {
  arrived = event.parse(datagram) else return record.malformed(sender)
  match sensors.receive(arrived, now, edit releases) {
    :accepted => {}
    :refused(refusal) => record.dropped(arrived, refusal.name, sender)
    :too_many_sensors => record.dropped(arrived, "too_many_sensors", sender)
  }
}

fn pass_on(releases: [Release]) {
  for Release { event: released, missing } in releases {
    if not missing.is_empty() { record.missing(released.sensor, missing, :gap) }
    if not Backlog.push(released) {
      record.missing(released.sensor, [released.counter], :backlog)
    }
  }
}
