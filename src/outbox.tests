import ./helpers { at }

fn Outbox.offer(edit self, sensor: SensorName, counter: u8) -> Bool {
  @push(Event { sensor, counter, reading: "x" })
}

fn Outbox.drain(edit self, now: Duration = 0s) -> List<Text> {
  var events = List<Text>()
  while @pop(at(now)) is some(item) {
    events.push(match item {
      :event(event) => "{event.sensor} {event.counter}"
      :forgotten(sensor) => "forgotten {sensor}"
    })
  }

  events
}

test "sensors take turns, and each one's events stay in order" {
  var outbox = Outbox()
  expect outbox.offer("fern", 1) and outbox.offer("fern", 2) and outbox.offer("fern", 3)
  expect outbox.offer("moss", 8) and outbox.offer("moss", 9)
  expect outbox.drain() == ["fern 1", "moss 8", "fern 2", "moss 9", "fern 3"]
  expect outbox.offer("moss", 10) and outbox.drain() == ["moss 10"]
}

test "one sensor can't take all the room" {
  var outbox = Outbox(Limits { max_events: 3, max_per_sensor: 2 })
  expect outbox.offer("fern", 1) and outbox.offer("fern", 2) and not outbox.offer("fern", 3)
  expect outbox.offer("moss", 1) and not outbox.offer("ivy", 1)
  expect outbox.drain() == ["fern 1", "moss 1", "fern 2"]
}

test "there's room for 10,000 events from one sensor, and 100,000 in all" {
  var outbox = Outbox()
  for sensor in 0..10 {
    name: SensorName = "bay-{sensor}"
    for number in 0..10_000 { expect outbox.offer(name, u8.wrap(number)) }
    expect not outbox.offer(name, 16)
  }

  expect not outbox.offer("moss", 0)
}

test "a mark stands between a sensor's earlier and later events, and takes no turn" {
  var outbox = Outbox()
  expect outbox.offer("fern", 60) and outbox.offer("moss", 1) and outbox.offer("moss", 2)
  outbox.forget("fern")
  expect outbox.offer("fern", 0) and outbox.has_mark("fern") and not outbox.has_mark("moss")
  expect outbox.drain() == ["fern 60", "moss 1", "forgotten fern", "fern 0", "moss 2"]
  expect not outbox.has_mark("fern")
}

test "a mark needs no room, and makes none" {
  var outbox = Outbox(Limits { max_events: 3, max_per_sensor: 2 })
  expect outbox.offer("fern", 1)
  outbox.forget("fern")
  expect outbox.offer("fern", 1) and not outbox.offer("fern", 2) and outbox.offer("moss", 1)
  outbox.forget("moss")
  expect outbox.has_mark("moss") and not outbox.offer("moss", 1)
}

test "a sensor gets a mark just if it has had an event here since its last one" {
  var outbox = Outbox(Limits { max_events: 1 })
  expect outbox.offer("fern", 1) and not outbox.offer("moss", 1) and outbox.drain() == ["fern 1"]
  for sensor in [Plant.fern, :moss, :fern] { outbox.forget(sensor.name) }
  expect not outbox.is_empty() and outbox.drain() == ["forgotten fern"] and outbox.is_empty()
}

// The next event gets `busy`.
fn Outbox.turn_down(edit self, until: Duration) {
  some(:event(event)) = @pop(at(0s)) else panic("an event is waiting")
  @put_back(event, at(until))
}

test "a sensor that's resting is passed over, and goes first once its rest has ended" {
  var outbox = Outbox()
  expect outbox.offer("moss", 0) and outbox.offer("moss", 1)
  outbox.turn_down(until: 1s)
  outbox.forget("moss")
  expect outbox.offer("fern", 0) and outbox.drain(999ms) == ["fern 0"]
  expect outbox.next_due() == at(1s) and outbox.offer("fern", 1)
  expect outbox.drain(1s) == ["moss 0", "fern 1", "moss 1", "forgotten moss"]
}

test "an event is put back even if its room has been taken" {
  var outbox = Outbox(Limits { max_events: 1 })
  expect outbox.offer("moss", 0)
  some(:event(event)) = outbox.pop(at(0s)) else panic("an event is waiting")
  expect outbox.offer("moss", 1)
  outbox.put_back(event, at(1s))
  expect not outbox.offer("fern", 0) and outbox.drain(1s) == ["moss 0", "moss 1"]
}

test "an event that's put back takes room in the queue, but none of its sensor's" {
  var outbox = Outbox(Limits { max_events: 4, max_per_sensor: 2 })
  expect outbox.offer("moss", 0)
  outbox.turn_down(until: 1s)
  expect outbox.offer("moss", 1) and outbox.offer("moss", 2) and not outbox.offer("moss", 3)
  expect outbox.offer("fern", 0) and not outbox.offer("fern", 1)
}

// A step is a push for one of three sensors, or none for a pop.
type Plant = fern | moss | ivy

test "every event that's taken in comes out" (steps: List<Plant?>) {
  var outbox = Outbox(Limits { max_events: 5, max_per_sensor: 3 }), inside = 0
  for step in steps {
    match step {
      some(plant) => if outbox.offer(plant.name, 0) { inside += 1 }
      none => if outbox.pop(at(0s)) is not none { inside -= 1 }
    }
  }

  expect outbox.drain().size == inside
}
