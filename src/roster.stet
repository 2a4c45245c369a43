// Every sensor's vitals, and each repeater's counts of them. A copy is a snapshot, which is quick
// to take however many there are: the two share their parts, and a later change copies only its
// own.
import addr { Addr }
import fnv
import ./blame { Repeater }
import ./event { SensorName }
import ./vitals { Change, Fact, State, Vitals }

const shard_count = 256

pub type Shard = Frozen<Map<SensorName, Vitals>>

pub type Roster {
  pub readonly shards: List<Shard>,
  pub readonly repeaters: Frozen<Map<Addr, Repeater>>,
} where shards.size == shard_count

pub fn Roster.new() -> Roster {
  Roster {
    shards: List.filled_by(shard_count, _ => Frozen.of(Map<SensorName, Vitals>())),
    repeaters: Frozen.of(Map<Addr, Repeater>()),
  }
}

fn shard_of(sensor: SensorName) -> Int { Int(fnv.hash_32(sensor)) % shard_count }

pub fn Roster.get(self, sensor: SensorName) -> read Vitals? {
  @shards[shard_of(sensor)].value.get(sensor)
}

// How a sensor counts among the repeaters.
data Standing { via: Addr, state: State }

fn standing_of(vitals: Vitals) -> Standing { Standing { via: vitals.via, state: vitals.state() } }

pub fn Roster.note(edit self, sensor: SensorName, fact: Fact) -> ignorable Change? {
  (before, change, after) =
    @shards[shard_of(sensor)].edit_value(shard => { note_in(edit shard, sensor, fact) })

  if before != after {
    @repeaters.edit_value(repeaters => recount(edit repeaters, before, after))
  }

  change
}

// Returns the change, between the sensor's standing before and after it.
fn note_in(
  edit shard: Map<SensorName, Vitals>,
  sensor: SensorName,
  fact: Fact,
) -> (Standing?, Change?, Standing) {
  if edit shard.get(sensor) is some(vitals) {
    before = standing_of(vitals)
    change = vitals.note(fact)
    return (before, change, standing_of(vitals))
  }

  :accepted(via, at) = fact else panic("a sensor's first event is accepted")
  edit vitals = shard.get_or_insert(sensor, Vitals(via, at))
  change = vitals.note(fact)
  (none, change, standing_of(vitals))
}

fn recount(edit repeaters: Map<Addr, Repeater>, before: Standing?, after: Standing) {
  if before is some(Standing { via, state }) {
    edit repeater = repeaters.get(via) else panic("every sensor's repeater is counted")
    repeater.remove(state)
    if repeater.sensors == 0 { _ = repeaters.swap_remove(via) }
  }

  repeaters.get_or_insert(after.via, Repeater {}).add(after.state)
}
