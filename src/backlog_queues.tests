import ./helpers { at }

fn BacklogQueues.offer(edit self, sensor: SensorName, counter: u8) -> Bool {
  @push(Event { sensor, counter, reading: "x" })
}

fn BacklogQueues.drain(edit self, now: Duration = 0s) -> List<Text> {
  var events = List<Text>()
  while @pop(at(now)) is some(item) {
    events.push(match item {
      :event(event) => "{event.sensor} {event.counter}"
      :forgotten(sensor) => "forgotten {sensor}"
    })
  }

  events
}

test "sensors take turns, and each one's events stay in order" {
  var queues = BacklogQueues()
  expect queues.offer("fern", 1) and queues.offer("fern", 2) and queues.offer("fern", 3)
  expect queues.offer("moss", 8) and queues.offer("moss", 9)
  expect queues.drain() == ["fern 1", "moss 8", "fern 2", "moss 9", "fern 3"]
  expect queues.offer("moss", 10) and queues.drain() == ["moss 10"]
}

test "one sensor can't take all the room" {
  var queues = BacklogQueues(Limits { max_events: 3, max_per_sensor: 2 })
  expect queues.offer("fern", 1) and queues.offer("fern", 2) and not queues.offer("fern", 3)
  expect queues.offer("moss", 1) and not queues.offer("ivy", 1)
  expect queues.drain() == ["fern 1", "moss 1", "fern 2"]
}

test "there's room for 10,000 events from one sensor, and 100,000 in all" {
  var queues = BacklogQueues()
  for sensor in 0..10 {
    name: SensorName = "bay-{sensor}"
    for number in 0..10_000 { expect queues.offer(name, u8.wrap(number)) }
    expect not queues.offer(name, 16)
  }

  expect not queues.offer("moss", 0)
}

test "a mark stands between a sensor's earlier and later events, and takes no turn" {
  var queues = BacklogQueues()
  expect queues.offer("fern", 60) and queues.offer("moss", 1) and queues.offer("moss", 2)
  queues.forget("fern")
  expect queues.offer("fern", 0) and queues.has_mark("fern") and not queues.has_mark("moss")
  expect queues.drain() == ["fern 60", "moss 1", "forgotten fern", "fern 0", "moss 2"]
  expect not queues.has_mark("fern")
}

test "a mark needs no room, and makes none" {
  var queues = BacklogQueues(Limits { max_events: 3, max_per_sensor: 2 })
  expect queues.offer("fern", 1)
  queues.forget("fern")
  expect queues.offer("fern", 1) and not queues.offer("fern", 2) and queues.offer("moss", 1)
  queues.forget("moss")
  expect queues.has_mark("moss") and not queues.offer("moss", 1)
}

test "a sensor gets a mark just if it has had an event here since its last one" {
  var queues = BacklogQueues(Limits { max_events: 1 })
  expect queues.offer("fern", 1) and not queues.offer("moss", 1) and queues.drain() == ["fern 1"]
  for sensor in [Plant.fern, :moss, :fern] { queues.forget(sensor.name) }
  expect not queues.is_empty() and queues.drain() == ["forgotten fern"] and queues.is_empty()
}

// The next event gets `busy`.
fn BacklogQueues.turn_down(edit self, until: Duration) {
  some(:event(event)) = @pop(at(0s)) else panic("an event is waiting")
  @put_back(event, at(until))
}

test "a sensor that's resting is passed over, and goes first once its rest has ended" {
  var queues = BacklogQueues()
  expect queues.offer("moss", 0) and queues.offer("moss", 1)
  queues.turn_down(until: 1s)
  queues.forget("moss")
  expect queues.offer("fern", 0) and queues.drain(999ms) == ["fern 0"]
  expect queues.next_due() == at(1s) and queues.offer("fern", 1)
  expect queues.drain(1s) == ["moss 0", "fern 1", "moss 1", "forgotten moss"]
}

test "an event is put back even if its room has been taken" {
  var queues = BacklogQueues(Limits { max_events: 1 })
  expect queues.offer("moss", 0)
  some(:event(event)) = queues.pop(at(0s)) else panic("an event is waiting")
  expect queues.offer("moss", 1)
  queues.put_back(event, at(1s))
  expect not queues.offer("fern", 0) and queues.drain(1s) == ["moss 0", "moss 1"]
}

test "an event that's put back takes room in the backlog, but none of its sensor's" {
  var queues = BacklogQueues(Limits { max_events: 4, max_per_sensor: 2 })
  expect queues.offer("moss", 0)
  queues.turn_down(until: 1s)
  expect queues.offer("moss", 1) and queues.offer("moss", 2) and not queues.offer("moss", 3)
  expect queues.offer("fern", 0) and not queues.offer("fern", 1)
}

// A step is a push for one of three sensors, or none for a pop.
type Plant = fern | moss | ivy

test "every event that's taken in comes out" (steps: List<Plant?>) {
  var queues = BacklogQueues(Limits { max_events: 5, max_per_sensor: 3 }), inside = 0
  for step in steps {
    match step {
      some(plant) => if queues.offer(plant.name, 0) { inside += 1 }
      none => if queues.pop(at(0s)) is not none { inside -= 1 }
    }
  }

  expect queues.drain().size == inside
}
