// Every sensor's vitals, and each repeater's counts of them. A copy is a snapshot, which is quick
// to take however many there are: the two share their parts, and a later change copies only its
// own.
import addr { Addr }
import fnv
import ./blame { Repeater }
import ./event { SensorName }
import ./vitals { Change, Counts, Fact, State, Vitals }

const shard_count = 256

pub type Shard = Frozen<Map<SensorName, Vitals>>

pub type Roster {
  pub readonly shards: List<Shard>,
  pub readonly repeaters: Frozen<Map<Addr, Repeater>>,
} where shards.size == shard_count
  // The repeaters' counts are never out of date.
  claim every address: Addr, group: Group {
    kept_count(@repeaters.value, address, group) == true_count(@shards, address, group)
  }

// Each of a repeater's counts is of one group of its sensors.
type Group = sensors | failing | ok

spec fn kept_count(repeaters: Map<Addr, Repeater>, address: Addr, group: Group) -> Int {
  repeater = repeaters.get(address) else return 0
  match group {
    :sensors => repeater.sensors
    :failing => repeater.failing
    :ok => repeater.ok
  }
}

spec fn true_count(shards: [Shard], address: Addr, group: Group) -> Int {
  shards.sum(shard => count_in(shard.value, address, group))
}

spec fn count_in(shard: Map<SensorName, Vitals>, address: Addr, group: Group) -> Int {
  shard.values().sum(sensor => share(standing_of(sensor), address, group))
}

spec fn share(standing: Standing?, address: Addr, group: Group) -> Int {
  Standing { via, state } = standing else return 0
  is_in_group = match group {
    :sensors => true
    :failing => state is :lossy | :silent
    :ok => state is :ok
  }

  if via == address and is_in_group { 1 } else { 0 }
}

pub fn Roster.new() -> Roster {
  Roster {
    shards: List.filled_by(shard_count, _ => Frozen.of(Map<SensorName, Vitals>())),
    repeaters: Frozen.of(Map<Addr, Repeater>()),
  }
}

fn shard_of(sensor: SensorName) -> Int { Int(fnv.hash_32(sensor)) % shard_count }

pub fn Roster.get(self, sensor: SensorName) -> read Vitals? {
  @shards[shard_of(sensor)].value.get(sensor)
}

pub fn Roster.sensor_count(self) -> Int { @shards.sum(shard => shard.value.size) }

pub spec fn Roster.counts_of(self, sensor: SensorName) -> Counts {
  @get(sensor)?.counts else Counts {}
}

// How a sensor counts among the repeaters.
data Standing { via: Addr, state: State }

fn standing_of(vitals: Vitals) -> Standing { Standing { via: vitals.via, state: vitals.state() } }

pub fn Roster.note(edit self, sensor: SensorName, fact: Fact) -> ignorable Change? {
  claim vitals.counted((old self).counts_of(sensor), fact, @counts_of(sensor))
  claim every other: SensorName { other == sensor or @get(other) == (old self).get(other) }

  Noted { before, after, change } =
    @shards[shard_of(sensor)].edit_value(shard => note_in(edit shard, sensor, fact))
  prove every address: Addr, group: Group {
    true_count(@shards, address, group) + share(before, address, group)
      == true_count(old @shards, address, group) + share(after, address, group)
  }

  if before != after {
    @repeaters.edit_value(repeaters => recount(edit repeaters, before, after))
  }

  change
}

// A repeater goes with its last sensor.
pub fn Roster.forget(edit self, sensor: SensorName) {
  claim @get(sensor) is none
  claim every other: SensorName { other == sensor or @get(other) == (old self).get(other) }

  before = @shards[shard_of(sensor)].edit_value(shard => remove_from(edit shard, sensor))
  @repeaters.edit_value(repeaters => recount(edit repeaters, before, none))
}

// Returns the standing that the sensor had.
fn remove_from(edit shard: Map<SensorName, Vitals>, sensor: SensorName) -> Standing? {
  claim every address: Addr, group: Group {
    count_in(shard, address, group) + share(result, address, group)
      == count_in(old shard, address, group)
  }

  standing_of(try shard.swap_remove(sensor))
}

// What a fact did to its sensor. One that's new had no standing before.
data Noted { before: Standing?, after: Standing, change: Change? }

fn note_in(edit shard: Map<SensorName, Vitals>, sensor: SensorName, fact: Fact) -> Noted {
  claim every address: Addr, group: Group {
    count_in(shard, address, group) + share(result.before, address, group)
      == count_in(old shard, address, group) + share(result.after, address, group)
  }

  if edit shard.get(sensor) is some(known) {
    before = standing_of(known)
    change = known.note(fact)
    return Noted { before, after: standing_of(known), change }
  }

  :accepted(via, at) = fact else panic("a sensor's first event is accepted")
  edit first = shard.get_or_insert(sensor, Vitals(via, at))
  change = first.note(fact)
  Noted { before: none, after: standing_of(first), change }
}

fn recount(edit repeaters: Map<Addr, Repeater>, before: Standing?, after: Standing?) {
  claim every address: Addr, group: Group {
    kept_count(repeaters, address, group) + share(before, address, group)
      == kept_count(old repeaters, address, group) + share(after, address, group)
  }

  if before is some(Standing { via, state }) {
    edit repeater = repeaters.get(via) else panic("every sensor's repeater is counted")
    repeater.remove(state)
    if repeater == (Repeater {}) { _ = repeaters.swap_remove(via) }
  }

  if after is some(Standing { via, state }) { repeaters.get_or_insert(via, Repeater {}).add(state) }
}
