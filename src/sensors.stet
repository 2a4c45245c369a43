// Every sensor's sequencer, and the timers that end their events' hold times.
part proofs/sensors

import ./event { Event, SensorName }
import ./sequencer {
  Held, Refusal, Release, Sequencer, is_step, last_of, released, released_from,
  releases_after_arrival, took_in, with_arrival,
}

pub data Limits {
  max_sensors: Size = 100_000,
  max_timers: Size = 100_000,  // how many events may have been held within one hold time
}

// A timer stays until it's due, even if its event is released sooner or its sensor is forgotten.
pub data Timer { sensor: SensorName, due: MonotonicTime }

pub type Verdict = accepted | refused(Refusal) | too_many_sensors

pub type Sensors {
  hold_time: Duration,
  limits: Limits,
  pub readonly sequencers: Map<SensorName, Sequencer> = Map(),
  timers: Deque<Timer> = Deque(),
}
  claim every sensor, sequencer in @sequencers {
    every held in sequencer.held { held.event.sensor == sensor }
  }

  // Every held event has a timer, and the soonest timer is first.
  claim every sensor, sequencer in @sequencers {
    every held in sequencer.held { @timers.has(Timer { sensor, due: held.due }) }
  }
  claim every i in 0..@timers.size {
    every j in i..@timers.size { @timers[i].due <= @timers[j].due }
  }

pub fn Sensors.new(hold_time: Duration, limits: Limits = Limits {}) -> Sensors {
  Sensors { hold_time, limits }
}

pub spec fn Sensors.held_count(self) -> Int {
  @sequencers.values().sum(sequencer => sequencer.held.size)
}

// A sensor that isn't known is like one with a new sequencer.
pub spec fn Sensors.of_sensor(self, sensor: SensorName) -> Sequencer {
  @sequencers.get(sensor) else Sequencer()
}

pub spec fn Sensors.holds(self, event: Event) -> Bool {
  any held in @of_sensor(event.sensor).held { held.event == event }
}

pub spec fn has_event(releases: [Release], event: Event) -> Bool {
  any release in releases { release.event == event }
}

pub spec fn releases_of(sensor: SensorName, releases: [Release]) -> [Release] {
  releases.filter(release => release.event.sensor == sensor)
}

// All that happened is that each sensor's first held events became its share of `releases`, in
// counter order.
pub spec fn advanced(before: Sensors, releases: [Release], after: Sensors) -> Bool {
  every sensor: SensorName {
    released(before.of_sensor(sensor), releases_of(sensor, releases), after.of_sensor(sensor))
  }
}

// The same, but `arrival` first took its place among its sensor's held events.
pub spec fn advanced_with(
  before: Sensors,
  arrival: Held,
  releases: [Release],
  after: Sensors,
) -> Bool {
  every sensor: SensorName {
    share = releases_of(sensor, releases)
    if sensor == arrival.event.sensor {
      took_in(before.of_sensor(sensor), arrival, share, after.of_sensor(sensor))
    } else {
      released(before.of_sensor(sensor), share, after.of_sensor(sensor))
    }
  }
}

// Takes in an event that arrived at `now`, and appends all that it sets free to `releases`.
pub fn Sensors.receive(
  edit self,
  event: Event,
  now: MonotonicTime,
  edit releases: List<Release>,
) -> Verdict {
  spec arrival = Held { event, due: now + (old @hold_time) }
  spec before = (old self).of_sensor(event.sensor)

  // Only an accepted event adds to what's held or released.
  claim @held_count() + releases.size
    == (old self).held_count() + old releases.size + if result is :accepted { 1 } else { 0 }
  claim (old releases).is_prefix_of(releases)
  claim if result is :accepted {
    advanced_with(old self, arrival, releases[old releases.size..], self)
  } else {
    advanced(old self, releases[old releases.size..], self)
  }

  claim every other: Event {
    (@holds(other) or has_event(releases, other))
      == ((old self).holds(other)
        or has_event(old releases, other)
        or (result is :accepted and other == event))
  }

  claim if before.is_just_ahead(event.counter) { result is :accepted }
  claim match result {
    :accepted => before.is_fresh(event.counter)
    :refused(_) => before.may_refuse(event.counter, @of_sensor(event.sensor))
    :too_many_sensors =>
      old @sequencers.size >= @limits.max_sensors and not (old @sequencers).has(event.sensor)
  }

  if @sequencers.size >= @limits.max_sensors and not @sequencers.has(event.sensor) {
    return :too_many_sensors
  }

  var (refusal, set_free) = @take_in(event, now)

  // In a flood, memory is bounded by ending the oldest hold early, which loses no event.
  if refusal is none and @timers.size > @limits.max_timers {
    spec middle = self
    fired = @fire_first_timer()
    proof advances_after_arrival(old self, arrival, set_free, middle, fired, self)
    set_free.append(fired)
  }

  spec added = set_free
  proof if refusal is none {
    arrival_keeps_events(old self, arrival, added, self)
  } else {
    advance_keeps_events(old self, added, self)
  }

  releases.append(set_free)
  prove releases[old releases.size..] == added
  if refusal is some(reason) { :refused(reason) } else { :accepted }
}

// Hands the event to its sensor's sequencer, and sets a timer for it.
fn Sensors.take_in(edit self, event: Event, now: MonotonicTime) -> (Refusal?, List<Release>) {
  claim @held_count() + result.1.size
    == (old self).held_count() + if result.0 is none { 1 } else { 0 }
  claim match result {
    (none, releases) =>
      advanced_with(old self, Held { event, due: now + @hold_time }, releases, self)
    (some(_), releases) => advanced(old self, releases, self)
  }

  due = now + @hold_time
  if @timers.last() is some(timer) and timer.due > due { panic("the clock never goes back") }

  edit sequencer = @sequencers.get_or_insert(event.sensor, Sequencer())
  (refusal, releases) = sequencer.receive(event, now, due)
  proof all_from_one_sensor(event.sensor, releases)
  if refusal is none and not sequencer.held.is_empty() {
    @timers.push_back(Timer { sensor: event.sensor, due })
  }

  (refusal, releases)
}

// Frees the sensor's place, and releases all that it held. Returns none if it isn't known.
pub fn Sensors.forget(edit self, sensor: SensorName) -> List<Release>? {
  claim (result is none) == not (old @sequencers).has(sensor)
  claim not @sequencers.has(sensor)
  claim @sequencers.size == old @sequencers.size - if result is none { 0 } else { 1 }

  // Other sensors keep their events, and when those are due.
  claim every other: SensorName {
    other == sensor or identical(@sequencers.get(other), (old @sequencers).get(other))
  }

  claim identical(@timers, old @timers)

  // Its held events all become releases, in counter order.
  claim if result is some(releases) {
    before = (old self).of_sensor(sensor)
    releases.size == before.held.size and every i in 0..releases.size {
      releases[i].event == before.held[i].event
        and is_step(last_of(before.last, releases[..i]), releases[i])
    }
  }

  claim @held_count() + (result?.size else 0) == (old self).held_count()
  claim every event: Event {
    (old self).holds(event)
      == (@holds(event) or (result is some(releases) and has_event(releases, event)))
  }

  var sequencer = try @sequencers.swap_remove(sensor)
  sequencer.release(MonotonicTime.distant_future())
}

// When `release_due` should next be called.
pub fn Sensors.next_due(self) -> MonotonicTime? {
  claim every _, sequencer in @sequencers {
    every held in sequencer.held { result is some(due) and due <= held.due }
  }

  @timers.first()?.due
}

pub fn Sensors.release_due(edit self, now: MonotonicTime) -> List<Release> {
  claim @held_count() + result.size == (old self).held_count()
  claim advanced(old self, result, self)
  claim every event: Event {
    (old self).holds(event) == (@holds(event) or has_event(result, event))
  } by {
    advance_keeps_events(old self, result, self)
  }

  // No event stays past its hold time.
  claim every _, sequencer in @sequencers {
    every held in sequencer.held { held.due > now }
  }

  var releases = List<Release>()
  while @next_due() is some(due) and due <= now {
    // The timers that have fired so far released each sensor's first held events.
    invariant advanced(old self, releases, self)

    spec middle = self
    fired = @fire_first_timer()
    proof advances_join(old self, releases, middle, fired, self)
    releases.append(fired)
  }

  releases
}

fn Sensors.fire_first_timer(edit self) -> List<Release> {
  claim @held_count() + result.size == (old self).held_count()
  claim advanced(old self, result, self)

  timer = @timers.pop_front() else panic("there's a timer to fire")
  prove every i in 0..@timers.size { @timers[i] == (old @timers)[i + 1] }
  edit sequencer = @sequencers.get(timer.sensor) else return []
  releases = sequencer.release(timer.due)
  proof all_from_one_sensor(timer.sensor, releases)
  releases
}

// Only for its claim: whatever a sensor sent before it was forgotten, its next event isn't refused.
pub fn refuses_after_forgetting(take sensors: Sensors, event: Event, now: MonotonicTime) -> Bool {
  claim not result

  var later = sensors, releases = List<Release>()
  _ = later.forget(event.sensor)
  later.receive(event, now, edit releases) is :refused(_)
}
