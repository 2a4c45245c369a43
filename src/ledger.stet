// Keeps each sensor's counters in order at the collector. Events are released in order, but some
// are lost after that, and the counter may then have wrapped too far for the collector to follow.
import ./counter { is_newer }
import ./event { Event, SensorName }

// A sensor's latest counters. They differ after a request that the collector didn't confirm, since
// it may or may not have stored that one.
pub data Latest {
  sent: u8,
  confirmed: u8,  // or the first one that was sent, until one is confirmed
}

pub type Ledger { pub readonly latest: Map<SensorName, Latest> = Map() }

pub fn Ledger.new() -> Ledger { Ledger {} }

pub spec fn Latest.is_behind(self, counter: u8) -> Bool {
  is_newer(counter, @sent) and is_newer(counter, @confirmed)
}

pub fn Ledger.allows(self, event: Event) -> Bool {
  claim result == match @latest.get(event.sensor) {
    none => true
    some(latest) => if any counter: u8 { latest.is_behind(counter) } {
      latest.is_behind(event.counter)
    } else {
      is_newer(event.counter, latest.sent)
    }
  }

  latest = @latest.get(event.sensor) else return true

  // Waiting for a counter that can't exist would shut the sensor out for good.
  is_newer(event.counter, latest.sent)
    and (is_newer(event.counter, latest.confirmed) or latest.are_opposite())
}

fn Latest.are_opposite(self) -> Bool {
  claim result == not any counter: u8 { @is_behind(counter) }

  prove @is_behind(@sent +% 1) or @is_behind(@confirmed +% 1) or 127 <= @sent -% @confirmed <= 129
  127 <= @sent -% @confirmed <= 129
}

pub fn Ledger.note_sent(edit self, event: Event, is_confirmed: Bool) {
  claim @latest.get(event.sensor) == Latest {
    sent: event.counter,
    confirmed: match (old @latest).get(event.sensor) {
      some(before) if not is_confirmed => before.confirmed
      else => event.counter
    },
  }

  claim every other: SensorName {
    other == event.sensor or @latest.get(other) == (old @latest).get(other)
  }

  edit latest =
    @latest.get_or_insert(event.sensor, Latest { sent: event.counter, confirmed: event.counter })
  latest.sent = event.counter
  if is_confirmed { latest.confirmed = event.counter }
}

pub fn Ledger.forget(edit self, sensor: SensorName) {
  claim not @latest.has(sensor)
  claim every event: Event { event.sensor != sensor or @allows(event) }
  claim every other: SensorName {
    other == sensor or @latest.get(other) == (old @latest).get(other)
  }

  _ = @latest.swap_remove(sensor)
}

// Whichever of the unconfirmed events the collector stored last, the next one is newer, as long as
// they span fewer than 127 counters.
pub proof fn in_order_whatever_was_stored(ledger: Ledger, event: Event, stored: u8) {
  require ledger.allows(event)
  claim if ledger.latest.get(event.sensor) is some(latest)
      and stored -% latest.confirmed <= latest.sent -% latest.confirmed < 127 {
    is_newer(event.counter, stored)
  }
}

// No run of losses shuts a sensor out for good.
pub proof fn some_counter_is_allowed(ledger: Ledger, event: Event) {
  claim any counter: u8 { ledger.allows(Event { ..event, counter }) }

  if ledger.latest.get(event.sensor) is some(latest) {
    prove ledger.allows(Event { ..event, counter: latest.sent +% 1 })
      or ledger.allows(Event { ..event, counter: latest.confirmed +% 1 })
  }
}

// While nothing is lost, every event that's released is allowed.
pub proof fn next_release_is_allowed(ledger: Ledger, event: Event, last: u8) {
  require ledger.latest.get(event.sensor) == Latest { sent: last, confirmed: last }
  claim ledger.allows(event) == is_newer(event.counter, last)
}
