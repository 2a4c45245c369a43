const accepted = Fact.accepted(:v4(1), MonotonicTime.distant_past())

test "each sensor has its own counts, and a snapshot keeps those of its moment" {
  var roster = Roster()
  for sensor in 0..1000 { roster.note("bay-{sensor}", accepted) }
  snapshot = copy roster
  roster.note("fern", accepted)
  for sensor in 0..1000 by 2 { roster.note("bay-{sensor}", :lost) }
  expect snapshot.get("fern") is none and roster.get("fern")?.counts.accepted == 1
  for sensor in 0..1000 {
    expect snapshot.get("bay-{sensor}")?.counts.waiting == 1
    expect roster.get("bay-{sensor}")?.counts.waiting == sensor % 2
  }
}

test "a forgotten sensor counts from zero, and an earlier snapshot still has it" {
  var roster = Roster()
  for fact in [accepted, :released(9), :lost] { roster.note("fern", fact) }
  snapshot = copy roster
  roster.forget("fern")
  expect roster.get("fern") is none and roster.repeaters.value.is_empty()
  roster.note("fern", accepted)
  expect roster.get("fern")?.counts == Counts { accepted: 1, waiting: 1 }
  expect roster.get("fern")?.state() == :ok and snapshot.get("fern")?.state() == :lossy
}

type Few = u32 where it <= 3
type Gaps = Int where 0 <= it <= 6

type Happening =
  | is_accepted(via: Few)
  | gaps(Gaps)
  | recovers
  | falls_silent
  | is_dropped
  | is_forgotten

type Steps = List<(Few, Happening)> where it.size <= 60

fn Happening.facts(self) -> List<Fact> {
  match self {
    :is_accepted(via) => [:accepted(:v4(via), MonotonicTime.distant_past())]
    :gaps(count) => [:released(count)]
    :recovers => List.filled(100, Fact.released(0))
    :falls_silent => [:fell_silent]
    :is_dropped => [:dropped(:stale, MonotonicTime.distant_past())]
    :is_forgotten => []
  }
}

fn Roster.counted_afresh(self) -> Map<Addr, Repeater> {
  sensors = @shards.flat_map(shard => shard.value.values())
  Map.of(sensors, sensor => {
    states = sensors.filter(other => other.via == sensor.via).map(other => other.state())
    failing = states.count(state => state is :silent | :lossy)
    (
      sensor.via,
      Repeater { sensors: states.size, failing, ok: states.count(state => state is :ok) },
    )
  })
}

test "the repeaters' counts are always those of their sensors, in a snapshot too" (steps: Steps) {
  var roster = Roster()
  for (number, happening) in steps {
    snapshot = copy roster
    if happening is :is_accepted(_) or roster.get("bay-{number}") is not none {
      for fact in happening.facts() { roster.note("bay-{number}", fact) }
    }

    if happening is :is_forgotten { roster.forget("bay-{number}") }
    expect roster.repeaters.value == roster.counted_afresh()
    expect snapshot.repeaters.value == snapshot.counted_afresh()
  }
}
