// Receives the sensors' datagrams, and passes their events on in order. It never sends a reply.
import error
import net
import tasks
import ./event
import ./record
import ./sensors { Sensors }
import ./sequencer { Release }

// Any datagram fits, so that one that's too long is recorded and not silently lost.
const max_datagram_size = 65_536

// Runs until it's canceled.
pub fn run(socket: net.Socket, hold_time: Duration) {
  var sensors = Sensors(hold_time), datagram = List<u8>()
  while not tasks.is_canceled() {
    datagram.clear()
    wait = if sensors.next_due() is some(due) { due - Clock.monotonic() } else { forever }
    received = tasks.limit_waits(wait, () => Udp.receive(socket, edit datagram, max_datagram_size))
    now = Clock.monotonic()
    var releases = sensors.release_due(now)
    match received {
      :ok(_, sender) => take_in(edit sensors, datagram, sender, now, edit releases)
      :timed_out | :canceled | :refused => {}
      :closed | :malformed => fail error.other("the sensors' socket failed")
    }

    pass_on(releases)
  }
}

fn take_in(
  edit sensors: Sensors,
  datagram: [u8],
  sender: net.Peer,
  now: MonotonicTime,
  edit releases: List<Release>,
) {
  arrived = event.parse(datagram) else return record.malformed(sender)
  match sensors.receive(arrived, now, edit releases) {
    :accepted => {}
    :refused(refusal) => record.dropped(arrived, refusal.name, sender)
    :too_many_sensors => record.dropped(arrived, "too_many_sensors", sender)
  }
}

fn pass_on(releases: [Release]) {
  for release in releases {
    if not release.missing.is_empty() {
      record.missing(release.event.sensor, release.missing, :gap)
    }

    Log.line("released {release.event.line()}")
  }
}
