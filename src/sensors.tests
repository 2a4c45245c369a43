fn at(time: Duration) -> MonotonicTime { MonotonicTime.distant_past() + time }

fn lines(releases: [Release]) -> List<Text> { releases.map(release => release.event.line()) }

// Returns what the event sets free.
fn Sensors.accept(edit self, sensor: SensorName, counter: u8, time: Duration) -> List<Text> {
  var releases = List<Release>()
  expect @receive(Event { sensor, counter, reading: "x" }, at(time), edit releases) == :accepted
  lines(releases)
}

test "each sensor has its own counters and its own hold times" {
  var sensors = Sensors(2s)
  expect sensors.next_due() is none
  expect sensors.accept("fern", 7, 0s).is_empty() and sensors.accept("moss", 7, 1s).is_empty()
  expect sensors.next_due() == at(2s)
  expect lines(sensors.release_due(at(2s))) == ["fern 7 x"]
  expect sensors.accept("fern", 8, 2s) == ["fern 8 x"]
  expect sensors.next_due() == at(3s)
  expect lines(sensors.release_due(at(3s))) == ["moss 7 x"]
  expect sensors.next_due() is none
}

test "a full table refuses new sensors, and goes on serving the others" {
  var sensors = Sensors(0s, Limits { max_sensors: 1 }), releases = List<Release>()
  expect sensors.accept("fern", 0, 0s) == ["fern 0 x"]
  moss = Event { sensor: "moss", counter: 0, reading: "x" }
  expect sensors.receive(moss, at(0s), edit releases) == :too_many_sensors
  expect sensors.accept("fern", 1, 0s) == ["fern 1 x"]
}

test "a flood ends the oldest hold early" {
  var sensors = Sensors(2s, Limits { max_timers: 2 })
  expect sensors.accept("fern", 0, 0ms).is_empty() and sensors.accept("moss", 0, 1ms).is_empty()
  expect sensors.accept("ivy", 0, 2ms) == ["fern 0 x"]
  expect lines(sensors.release_due(at(3s))) == ["moss 0 x", "ivy 0 x"]
}

// The model knows each event's true number, so it has no wrapping and no timers. It's written from
// SPEC.md, and calls nothing of the code's.
type Model { last: Int = 0, held: Map<Int, Duration> = Map(), forwarded: Set<Int> = Set.of([0]) }

fn Model.receive(edit self, number: Int, due: Duration) -> Verdict {
  if @held.has(number) or @forwarded.has(number) { return :refused(:duplicate) }
  if number < @last { return :refused(:stale) }
  @held[number] = due
  :accepted
}

fn Model.advance(edit self, now: Duration) -> List<Text> {
  var story = List<Text>()
  while @held.has(@last + 1) or @held.any((_, due) => due <= now) {
    @last += 1
    was_held = @held.swap_remove(@last) is not none
    if was_held { @forwarded.add(@last) }
    story.push("{if was_held { "forward" } else { "miss" }} {@last % 256}")
  }

  story
}

fn story_of(releases: [Release]) -> List<Text> {
  releases.flat_map(release => {
    release.missing.map(counter => "miss {counter}") + ["forward {release.event.counter}"]
  })
}

// Offsets are from the last event that was forwarded.
type NearOffset = Int where -3 <= it <= 5
type Tenths = Int where 0 <= it <= 25
type Step = near(NearOffset) | anywhere(i8) | wait(Tenths)

test "the sensors agree with a model that has no wrapping" (steps: List<Step>) {
  var sensors = Sensors(2s), model = Model {}, now = 2s
  _ = sensors.accept("fern", 0, 0s)
  _ = sensors.release_due(at(now))
  for step in steps {
    var releases = List<Release>()
    offset: Int? = match step {
      :near(offset) => offset
      :anywhere(offset) => Int(offset)
      :wait(tenths) => {
        now += 100ms * tenths
        releases = sensors.release_due(at(now))
        none
      }
    }

    if offset is some(ahead) {
      number = model.last + ahead
      event = Event { sensor: "fern", counter: u8(number.floor_mod(256)), reading: "x" }
      expect sensors.receive(event, at(now), edit releases) == model.receive(number, now + 2s)
    }

    expect story_of(releases) == model.advance(now)
  }
}
