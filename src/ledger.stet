// Keeps each sensor's counters in order at the collector. Events are released in order, but some
// are lost after that, and the counter may then have wrapped too far for the collector to follow.
import ./counter { is_newer }
import ./event { Event, SensorName }

// A sensor's latest counters. They differ after a request that the collector didn't confirm, since
// it may or may not have stored that one.
pub data Latest {
  sent: u8,
  confirmed: u8,  // or the first one that was sent, until one is confirmed
}

pub type Ledger { pub readonly latest: Map<SensorName, Latest> = Map() }

pub fn Ledger.new() -> Ledger { Ledger {} }

pub fn Ledger.allows(self, event: Event) -> Bool {
  Latest { sent, confirmed } = @latest.get(event.sensor) else return true

  // No counter is newer than both of these, so waiting for one would shut the sensor out for good.
  are_opposite = 127 <= sent -% confirmed <= 129
  is_newer(event.counter, sent) and (is_newer(event.counter, confirmed) or are_opposite)
}

pub fn Ledger.note_sent(edit self, event: Event, is_confirmed: Bool) {
  edit latest =
    @latest.get_or_insert(event.sensor, Latest { sent: event.counter, confirmed: event.counter })
  latest.sent = event.counter
  if is_confirmed { latest.confirmed = event.counter }
}
