import ./helpers { at }

fn lines(releases: [Release]) -> List<Text> { releases.map(release => release.event.line()) }

// Returns what the event sets free.
fn Sensors.accept(edit self, sensor: SensorName, counter: u8, time: Duration) -> List<Text> {
  var releases = List<Release>()
  expect @receive(Event { sensor, counter, reading: "x" }, at(time), edit releases) == :accepted
  lines(releases)
}

test "each sensor has its own counters and its own hold times" {
  var sensors = Sensors(2s)
  expect sensors.next_due() is none
  expect sensors.accept("fern", 7, 0s).is_empty() and sensors.accept("moss", 7, 1s).is_empty()
  expect sensors.next_due() == at(2s)
  expect lines(sensors.release_due(at(2s))) == ["fern 7 x"]
  expect sensors.accept("fern", 8, 2s) == ["fern 8 x"]
  expect sensors.next_due() == at(3s)
  expect lines(sensors.release_due(at(3s))) == ["moss 7 x"]
  expect sensors.next_due() is none
}

test "a full table refuses new sensors, and goes on serving the others" {
  var sensors = Sensors(0s, Limits { max_sensors: 1 }), releases = List<Release>()
  expect sensors.accept("fern", 0, 0s) == ["fern 0 x"]
  moss = Event { sensor: "moss", counter: 0, reading: "x" }
  expect sensors.receive(moss, at(0s), edit releases) == :too_many_sensors
  expect sensors.accept("fern", 1, 0s) == ["fern 1 x"]
}

test "a flood ends the oldest hold early" {
  var sensors = Sensors(2s, Limits { max_timers: 2 })
  expect sensors.accept("fern", 0, 0ms).is_empty() and sensors.accept("moss", 0, 1ms).is_empty()
  expect sensors.accept("ivy", 0, 2ms) == ["fern 0 x"]
  expect lines(sensors.release_due(at(3s))) == ["moss 0 x", "ivy 0 x"]
}

test "a flood is more than 100,000 events that are held within one hold time" {
  var sensors = Sensors(2s)
  for sensor in 0..1000 {
    for counter in u8(0)..100 {
      expect sensors.accept("bay-{sensor}", counter, 0s).is_empty()
    }
  }

  expect sensors.accept("fern", 0, 0s).size == 100
}

test "forgetting a sensor releases what it held, and frees its place" {
  var sensors = Sensors(2s, Limits { max_sensors: 1 })
  expect sensors.accept("fern", 3, 0s).is_empty() and sensors.accept("fern", 1, 0s).is_empty()
  expect sensors.forget("moss") is none
  releases = sensors.forget("fern") else panic("fern is known")
  expect story_of("fern", releases) == ["forward 1 x", "miss 2", "forward 3 x"]
  expect sensors.forget("fern") is none and sensors.accept("moss", 0, 1s).is_empty()
  expect lines(sensors.release_due(at(3s))) == ["moss 0 x"]
}

test "a hold from before a sensor was forgotten doesn't cut a new one short" {
  var sensors = Sensors(2s)
  expect sensors.accept("fern", 7, 0s).is_empty() and sensors.forget("fern") is not none
  expect sensors.accept("fern", 7, 1s).is_empty() and sensors.release_due(at(2999ms)).is_empty()
  expect lines(sensors.release_due(at(3s))) == ["fern 7 x"]
}

test "in a flood, forgetting a sensor doesn't change when another's hold ends" {
  var sensors = Sensors(2s, Limits { max_timers: 2 })
  expect sensors.accept("moss", 0, 0ms).is_empty() and sensors.accept("fern", 0, 1ms).is_empty()
  if each(false, true) { _ = sensors.forget("fern") }
  expect sensors.accept("ivy", 0, 2ms) == ["moss 0 x"]
  expect not sensors.accept("ivy", 1, 3ms).has("ivy 0 x")
}

// The model of one sensor knows each event's true number, so it has no timers and compares no
// counters. It's written from SPEC.md and NOTES.md, and calls nothing of the code's.
type Model {
  last: Int? = none,
  held: Map<Int, (Text, Duration)> = Map(),  // each one's reading, and when it's due
  forwarded: Set<Int> = Set(),
  story: List<Text> = [],
}

fn Model.receive(edit self, sent: Int, reading: Text, due: Duration) -> Verdict {
  if @last is none and @held.any((other, _) => (other - sent).abs() > 127) {
    @step()
    @advance(0s)  // Nothing is due yet, so this only forwards those that have no gap before them.
  }

  number = @number_taken_for(sent)
  while @last is some(last) and number - last > 127 {
    oldest = @held.keys().min() else panic("only a held event lets a number be that far ahead")
    while @held.has(oldest) { @step() }
  }

  if @held.has(number) or @forwarded.has(number) { return :refused(:duplicate) }
  if @last is some(last) and number < last { return :refused(:stale) }
  @held[number] = (reading, due)
  :accepted
}

// A number passes for one with the same counter that's 1 to 64 past the newest held, or else for
// the one that's nearest to the last release.
fn Model.number_taken_for(self, sent: Int) -> Int {
  last = @last else return sent
  if @held.keys().max() is some(newest) and 1 <= (sent - newest).floor_mod(256) <= 64 {
    return newest + (sent - newest).floor_mod(256)
  }

  last - 128 + (sent - last + 128).floor_mod(256)
}

fn Model.advance(edit self, now: Duration) {
  while (@last is some(last) and @held.has(last + 1)) or @held.any((_, held) => held.1 <= now) {
    @step()
  }
}

// Forwards the next number, or gives up on it.
fn Model.step(edit self) {
  number = @last.map(last => last + 1) else @held.keys().min() else panic("an event is held")
  @last = number
  if @held.swap_remove(number) is some((reading, _)) {
    @forwarded.add(number)
    @story.push("forward {number.floor_mod(256)} {reading}")
  } else {
    @story.push("miss {number.floor_mod(256)}")
  }
}

// Nothing that's held vanishes, and then it's as if the sensor had never been heard of.
fn Model.forget(edit self) -> Bool {
  was_known = @last is not none or not @held.is_empty()
  while not @held.is_empty() { @step() }
  self = Model { story: @story }
  was_known
}

fn story_of(sensor: Str, releases: [Release]) -> List<Text> {
  releases.filter(release => release.event.sensor == sensor).flat_map(release => {
    release.missing.map(counter => "miss {counter}")
      + ["forward {release.event.counter} {release.event.reading}"]
  })
}

// Offsets are from the last event that was forwarded, or until there is one, the newest that's
// held.
type NearOffset = Int where -3 <= it <= 5
type Tenths = Int where 0 <= it <= 25
type Plant = fern | moss | ivy
type Step = near(Plant, NearOffset) | anywhere(Plant, i8) | wait(Tenths) | forget(Plant)

// Each event has a reading of its own, so a copy can't pass for its original.
fn expect_agreement(steps: [Step]) {
  var sensors = Sensors(2s), models = Plant.all.map(_ => Model {}), now = 0s
  for index, step in steps {
    var releases = List<Release>()
    arrival: (Plant, Int)? = match step {
      :near(plant, offset) => (plant, offset)
      :anywhere(plant, offset) => (plant, Int(offset))
      :wait(tenths) => {
        now += 100ms * tenths
        releases = sensors.release_due(at(now))
        none
      }
      :forget(plant) => {
        set_free = sensors.forget(plant.name)
        expect (set_free is not none) == models[Int(plant)].forget()
        releases = set_free else []
        none
      }
    }

    if arrival is some((plant, offset)) {
      edit model = models[Int(plant)]
      number = (model.last else model.held.keys().max() else 0) + offset
      event = Event { sensor: plant.name, counter: u8(number.floor_mod(256)), reading: "{index}" }
      expect sensors.receive(event, at(now), edit releases)
        == model.receive(number, "{index}", now + 2s)
    }

    for plant in Plant.all {
      edit model = models[Int(plant)]
      model.advance(now)
      expect story_of(plant.name, releases) == replace(edit model.story, [])
    }
  }
}

test "new sensors agree with a model that has no wrapping" (steps: List<Step>) {
  expect_agreement(steps + [:wait(20)])
}

test "sensors that have had a release agree with a model that has no wrapping" (steps: List<Step>) {
  expect_agreement(Plant.all.map(plant => Step.near(plant, 0)) + [:wait(20)] + steps + [:wait(20)])
}

test "a forgotten sensor agrees with a model that has no wrapping, whatever its next counter" {
  start = [Step.near(:fern, 0), :wait(20), :near(:fern, each(1, 3)), :forget(:fern)]
  expect_agreement(start + [Step.anywhere(:fern, i8(each(-128..128))), :wait(19), :wait(1)])
}

test "a new sensor's first events may span 127 counters, and one more ends their hold" {
  second = Step.anywhere(:fern, each(-100, 100))
  third = Step.anywhere(:fern, each(-128, -127, 27, 28))
  expect_agreement([:near(:fern, 0), second, third, :wait(20)])
}

test "every counter is judged as the model says, after events that are held far ahead" {
  start = each(List<Step>(), [:wait(20)])
  held = [Step.anywhere(:fern, 10), :anywhere(:fern, each(63, 64, 100, 117))]
  probe = Step.anywhere(:fern, i8(each(-128..128)))
  expect_agreement([Step.near(:fern, 0)] + start + held + [probe, :wait(20)])
}

// Some readings arrive at a steady pace, and then the mesh loses some.
data Stretch { arrived: Arrivals, pause_ms: PauseMs, lost: Losses }
type Arrivals = Int where 1 <= it <= 150
type PauseMs = Int where 0 <= it <= 30
type Losses = Int where 0 <= it <= 63
type Stretches = List<Stretch> where it.size <= 8

// This needs no model, since it expects just what the sensor and the mesh really did.
test "at any pace, a sensor loses only the readings that the mesh lost" (
  first: u8,
  stretches: Stretches,
) {
  var sensors = Sensors(2s), releases = List<Release>(), truth = List<Text>()
  var number = Int(first), now = 0s
  for stretch in stretches + [Stretch { arrived: 1, pause_ms: 0, lost: 0 }] {
    for _ in 0..stretch.arrived {
      now += 1ms * stretch.pause_ms
      releases.append(sensors.release_due(at(now)))
      event = Event { sensor: "fern", counter: u8.wrap(number), reading: "{number}" }
      expect sensors.receive(event, at(now), edit releases) == :accepted
      truth.push("forward {number % 256} {number}")
      number += 1
    }

    for _ in 0..stretch.lost {
      truth.push("miss {number % 256}")
      number += 1
    }
  }

  releases.append(sensors.release_due(at(now + 2s)))
  expect story_of("fern", releases) == truth
}
