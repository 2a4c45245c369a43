// Every sensor's vitals. A copy is a snapshot, which is quick to take however many there are: the
// two share their shards, and a later change copies only its own shard.
import fnv
import ./event { SensorName }
import ./vitals { Change, Fact, Vitals }

const shard_count = 256

pub type Shard = Frozen<Map<SensorName, Vitals>>

pub type Roster { pub readonly shards: List<Shard> } where shards.size == shard_count

pub fn Roster.new() -> Roster {
  Roster { shards: List.filled_by(shard_count, _ => Frozen.of(Map<SensorName, Vitals>())) }
}

fn shard_of(sensor: SensorName) -> Int { Int(fnv.hash_32(sensor)) % shard_count }

pub fn Roster.get(self, sensor: SensorName) -> read Vitals? {
  @shards[shard_of(sensor)].value.get(sensor)
}

pub fn Roster.note(edit self, sensor: SensorName, fact: Fact) -> ignorable Change? {
  @shards[shard_of(sensor)].edit_value(shard => {
    edit vitals = shard.get_or_insert_by(sensor, () => {
      :accepted(via, at) = fact else panic("a sensor's first event is accepted")
      Vitals(via, at)
    })

    vitals.note(fact)
  })
}
