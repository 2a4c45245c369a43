// Is told what happens to every event, by the tasks that receive and forward them, and works out
// when a sensor has fallen silent.
import ./event { SensorName }
import ./roster { Roster }
import ./vitals { Change, Fact }

pub type Silence = Duration where it > 0s, "must be above zero"

pub shared port Monitor = Watch { note, forget, next_due, next_silent, snapshot }

// A sensor that isn't silent has one timer, however many events it sends. It holds the sensor's
// `quiet_since` from when it was set, and is set again if that turns out to have moved on.
data Timer { sensor: SensorName, quiet_since: MonotonicTime }

fn is_sooner(a: Timer, b: Timer) -> Bool { a.quiet_since < b.quiet_since }

pub type Watch {
  is_on: Bool = true,
  roster: Roster,
  silence: Silence?,
  timers: Heap<Timer> = Heap(),

  // Forgotten sensors whose timers are still set, each with its last `quiet_since`. Finding a timer
  // means going through them all, so it's left to run out, or to serve the sensor again.
  leftovers: Map<SensorName, MonotonicTime> = Map(),
}
  claim is_heap(@timers.items(), is_sooner)

  // Every sensor that could fall silent has a timer, which isn't late.
  claim every sensor: SensorName {
    if @silence is not none
        and @roster.get(sensor) is some(known)
        and known.quiet_since() is some(since) {
      any timer in @timers.items() { timer.sensor == sensor and timer.quiet_since <= since }
    }
  }

  // A leftover timer isn't late either, and its sensor isn't one of those.
  claim every sensor, since in @leftovers {
    @silence is not none
      and @roster.get(sensor) is none
      and any timer in @timers.items() { timer.sensor == sensor and timer.quiet_since <= since }
  }

// It has been quiet for the whole silence, but hasn't been marked as silent yet.
spec fn Watch.is_overdue(self, sensor: SensorName, now: MonotonicTime) -> Bool {
  @silence is some(silence)
    and @roster.get(sensor) is some(known)
    and known.quiet_since() is some(since)
    and since + silence <= now
}

pub fn new(silence: Silence? = none) -> Watch { Watch { roster: Roster(), silence } }

// One that keeps nothing, and so costs nothing, for a relay that has no use for it.
pub fn off() -> Watch { Watch { is_on: false, roster: Roster(), silence: none } }

pub fn Watch.note(edit self, sensor: SensorName, fact: Fact) -> ignorable Change? {
  claim if @is_on {
    vitals.counted((old @roster).counts_of(sensor), fact, @roster.counts_of(sensor))
  }

  claim every other: SensorName {
    other == sensor or @roster.get(other) == (old @roster).get(other)
  }

  if not @is_on { return none }
  if @silence is not none
      and fact.arrival() is some(arrived_at)
      and @roster.get(sensor)?.quiet_since() is none {
    match @leftovers.swap_remove(sensor) {
      none => @timers.push(Timer { sensor, quiet_since: arrived_at }, is_sooner)
      some(earlier) => if arrived_at < earlier { panic("the clock never goes back") }
    }
  }

  @roster.note(sensor, fact)
}

pub fn Watch.forget(edit self, sensor: SensorName) {
  claim @roster.get(sensor) is none
  claim every other: SensorName {
    other == sensor or @roster.get(other) == (old @roster).get(other)
  }

  if @silence is not none and @roster.get(sensor)?.quiet_since() is some(since) {
    @leftovers[sensor] = since
  }

  @roster.forget(sensor)

  // A sweep now and then keeps them from piling up during a long silence.
  if @leftovers.size > @timers.size / 2 {
    @timers.retain(timer => not @leftovers.has(timer.sensor), is_sooner)
    @leftovers.clear()
  }
}

// When `next_silent` should next be called.
pub fn Watch.next_due(self) -> MonotonicTime? {
  claim every sensor: SensorName, time: MonotonicTime {
    if @is_overdue(sensor, time) { result is some(due) and due <= time }
  }

  (try @timers.peek()).quiet_since + (try @silence)
}

// Marks one more sensor as silent, if any has been for long enough, and returns it.
pub fn Watch.next_silent(edit self, now: MonotonicTime) -> SensorName? {
  claim every sensor: SensorName { @roster.counts_of(sensor) == (old @roster).counts_of(sensor) }

  // No sensor falls silent early, or without a limit on silence.
  claim if result is some(sensor) {
    @silence is some(silence)
      and @roster.get(sensor) is some(quiet)
      and quiet.accepted_at + silence <= now
      and ((old @roster).get(sensor)?.presence == :active or quiet.arrived_at + silence <= now)
  }

  // Nor is any passed over.
  claim if result is none {
    every sensor: SensorName { not @is_overdue(sensor, now) }
  }

  // So a sensor that hasn't been heard at all for that long is silent.
  claim every sensor: SensorName {
    if result is none and @silence is some(silence) and @roster.get(sensor) is some(known) {
      now < known.arrived_at + silence or known.state() is :silent
    }
  }

  while @next_due() is some(due) and due <= now {
    timer = @timers.pop(is_sooner) else panic("there's a timer to fire")
    if @leftovers.swap_remove(timer.sensor) is not none { continue }
    quiet_since = @roster.get(timer.sensor)?.quiet_since()
      else panic("any other timer's sensor is known, and isn't silent")
    if quiet_since == timer.quiet_since {
      _ = @roster.note(timer.sensor, :fell_silent)
      return timer.sensor
    }

    @timers.push(Timer { ..timer, quiet_since }, is_sooner)
  }

  none
}

pub fn Watch.snapshot(self) -> Roster { @roster }
