// Every sensor's vitals, and each repeater's counts of them. A copy is a snapshot, which is quick
// to take however many there are: the two share their parts, and a later change copies only its
// own.
import addr { Addr }
import fnv
import ./blame { Repeater }
import ./event { SensorName }
import ./vitals { Change, Counts, Fact, State, Vitals }

const shard_count = 256

pub type Shard = Frozen<Map<SensorName, Vitals>>

pub type Roster {
  pub readonly shards: List<Shard>,
  pub readonly repeaters: Frozen<Map<Addr, Repeater>>,
} where shards.size == shard_count

pub fn Roster.new() -> Roster {
  Roster {
    shards: List.filled_by(shard_count, _ => Frozen.of(Map<SensorName, Vitals>())),
    repeaters: Frozen.of(Map<Addr, Repeater>()),
  }
}

fn shard_of(sensor: SensorName) -> Int { Int(fnv.hash_32(sensor)) % shard_count }

pub fn Roster.get(self, sensor: SensorName) -> read Vitals? {
  @shards[shard_of(sensor)].value.get(sensor)
}

pub spec fn Roster.counts_of(self, sensor: SensorName) -> Counts {
  @get(sensor)?.counts else Counts {}
}

// How a sensor counts among the repeaters.
data Standing { via: Addr, state: State }

fn standing_of(vitals: Vitals) -> Standing { Standing { via: vitals.via, state: vitals.state() } }

pub fn Roster.note(edit self, sensor: SensorName, fact: Fact) -> ignorable Change? {
  claim vitals.counted((old self).counts_of(sensor), fact, @counts_of(sensor))
  claim every other: SensorName { other == sensor or @get(other) == (old self).get(other) }

  (before, change, after) =
    @shards[shard_of(sensor)].edit_value(shard => { note_in(edit shard, sensor, fact) })

  if before != after {
    @repeaters.edit_value(repeaters => recount(edit repeaters, before, after))
  }

  change
}

// Returns the change, between the sensor's standing before and after it.
fn note_in(
  edit shard: Map<SensorName, Vitals>,
  sensor: SensorName,
  fact: Fact,
) -> (Standing?, Change?, Standing) {
  if edit shard.get(sensor) is some(known) {
    before = standing_of(known)
    change = known.note(fact)
    return (before, change, standing_of(known))
  }

  :accepted(via, at) = fact else panic("a sensor's first event is accepted")
  edit first = shard.get_or_insert(sensor, Vitals(via, at))
  change = first.note(fact)
  (none, change, standing_of(first))
}

fn recount(edit repeaters: Map<Addr, Repeater>, before: Standing?, after: Standing) {
  if before is some(Standing { via, state }) {
    edit repeater = repeaters.get(via) else panic("every sensor's repeater is counted")
    repeater.remove(state)
    if repeater.sensors == 0 { _ = repeaters.swap_remove(via) }
  }

  repeaters.get_or_insert(after.via, Repeater {}).add(after.state)
}
