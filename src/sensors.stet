// Every sensor's sequencer, and the timers that end their events' hold times.
import ./event { Event, SensorName }
import ./sequencer {
  Held, Refusal, Release, Sequencer, follows, released, released_from, releases_join,
}

pub data Limits {
  max_sensors: Size = 100_000,
  max_timers: Size = 100_000,  // how many events may have been held within one hold time
}

// A timer stays until it's due, even if its event is released sooner.
pub data Timer { sensor: SensorName, due: MonotonicTime }

pub type Verdict = accepted | refused(Refusal) | too_many_sensors

pub type Sensors {
  hold_time: Duration,
  limits: Limits,
  pub readonly sequencers: Map<SensorName, Sequencer> = Map(),
  timers: Deque<Timer> = Deque(),
}
  claim every sensor, sequencer in @sequencers {
    every held in sequencer.held { held.event.sensor == sensor }
  }

  // Every held event has a timer, and the soonest timer is first.
  claim every sensor, sequencer in @sequencers {
    every held in sequencer.held { @timers.has(Timer { sensor, due: held.due }) }
  }
  claim every i in 0..@timers.size {
    every j in i..@timers.size { @timers[i].due <= @timers[j].due }
  }

pub fn Sensors.new(hold_time: Duration, limits: Limits = Limits {}) -> Sensors {
  Sensors { hold_time, limits }
}

pub spec fn Sensors.held_count(self) -> Int {
  @sequencers.values().sum(sequencer => sequencer.held.size)
}

// A sensor that hasn't been heard from is like one with a new sequencer.
pub spec fn Sensors.of_sensor(self, sensor: SensorName) -> Sequencer {
  @sequencers.get(sensor) else Sequencer()
}

pub spec fn releases_of(sensor: SensorName, releases: [Release]) -> [Release] {
  releases.filter(release => release.event.sensor == sensor)
}

// All that happened to this sensor is that its first held events became its share of `releases`.
pub spec fn advanced(
  sensor: SensorName,
  before: Sensors,
  releases: [Release],
  after: Sensors,
) -> Bool {
  released(before.of_sensor(sensor), releases_of(sensor, releases), after.of_sensor(sensor))
}

// Takes in an event that arrived at `now`, and appends all that it sets free to `releases`.
pub fn Sensors.receive(
  edit self,
  event: Event,
  now: MonotonicTime,
  edit releases: List<Release>,
) -> Verdict {
  // Only an accepted event adds to what's held or released.
  claim @held_count() + releases.size
    == (old self).held_count() + old releases.size + if result is :accepted { 1 } else { 0 }

  if @sequencers.size >= @limits.max_sensors and not @sequencers.has(event.sensor) {
    return :too_many_sensors
  }

  due = now + @hold_time
  if @timers.last() is some(timer) and timer.due > due { panic("the clock never goes back") }

  edit sequencer = @sequencers.get_or_insert(event.sensor, Sequencer())
  releases.append(sequencer.make_room_for(event.counter))
  if sequencer.admit(event, due) is some(refusal) { return :refused(refusal) }
  releases.append(sequencer.release(now))
  if not sequencer.held.is_empty() { @timers.push_back(Timer { sensor: event.sensor, due }) }

  // In a flood, memory is bounded by ending the oldest hold early, which loses no event.
  if @timers.size > @limits.max_timers { releases.append(@fire_first_timer()) }
  :accepted
}

// When `release_due` should next be called.
pub fn Sensors.next_due(self) -> MonotonicTime? {
  claim every _, sequencer in @sequencers {
    every held in sequencer.held { result is some(due) and due <= held.due }
  }

  @timers.first()?.due
}

pub fn Sensors.release_due(edit self, now: MonotonicTime) -> List<Release> {
  claim @held_count() + result.size == (old self).held_count()
  claim every sensor: SensorName { advanced(sensor, old self, result, self) }

  // No event stays past its hold time.
  claim every _, sequencer in @sequencers {
    every held in sequencer.held { held.due > now }
  }

  var releases = List<Release>()
  while @next_due() is some(due) and due <= now {
    invariant every sensor: SensorName { advanced(sensor, old self, releases, self) }

    spec before = self
    fired = @fire_first_timer()
    prove every sensor: SensorName { advanced(sensor, old self, releases + fired, self) } by {
      advances_join(sensor, old self, releases, before, fired, self)
    }

    releases.append(fired)
  }

  releases
}

fn Sensors.fire_first_timer(edit self) -> List<Release> {
  claim every sensor: SensorName { advanced(sensor, old self, result, self) }

  timer = @timers.pop_front() else panic("there's a timer to fire")
  prove every i in 0..@timers.size { @timers[i] == (old @timers)[i + 1] }
  edit sequencer = @sequencers.get(timer.sensor) else panic("a sensor is never forgotten")
  releases = sequencer.release(timer.due)
  proof all_from_one_sensor(timer.sensor, releases)
  releases
}

proof fn all_from_one_sensor(sensor: SensorName, releases: [Release]) {
  require every release in releases { release.event.sensor == sensor }
  claim every other: SensorName {
    releases_of(other, releases) == if other == sensor { releases } else { [] }
  }
}

proof fn advances_join(
  sensor: SensorName,
  before: Sensors,
  first: [Release],
  middle: Sensors,
  second: [Release],
  after: Sensors,
) {
  require advanced(sensor, before, first, middle), advanced(sensor, middle, second, after)
  claim advanced(sensor, before, first + second, after)

  start = before.of_sensor(sensor)
  releases_join(
    start.last,
    start.held,
    releases_of(sensor, first),
    middle.of_sensor(sensor),
    releases_of(sensor, second),
    after.of_sensor(sensor),
  )
}
