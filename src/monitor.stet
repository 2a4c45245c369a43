// Hears what happens to every event, from the tasks that receive and forward them, and works out
// when a sensor has fallen silent.
import ./event { SensorName }
import ./roster { Roster }
import ./vitals { Change, Fact }

pub type Silence = Duration where it > 0s, "must be above zero"

pub shared port Monitor = Watch { note, next_due, next_silent, snapshot }

// A sensor that's being heard has one timer, however many events it sends. A timer that turns out
// to be from an earlier event is set again from the latest.
data Timer { sensor: SensorName, heard_at: MonotonicTime }

fn is_sooner(a: Timer, b: Timer) -> Bool { a.heard_at < b.heard_at }

pub type Watch {
  is_on: Bool = true,
  roster: Roster,
  silence: Silence?,
  timers: Heap<Timer> = Heap(),
}

pub fn new(silence: Silence? = none) -> Watch { Watch { roster: Roster(), silence } }

// One that keeps nothing, and so costs nothing, for a relay that has no use for it.
pub fn off() -> Watch { Watch { is_on: false, roster: Roster(), silence: none } }

pub fn Watch.note(edit self, sensor: SensorName, fact: Fact) -> ignorable Change? {
  claim if @is_on {
    vitals.counted((old @roster).counts_of(sensor), fact, @roster.counts_of(sensor))
  }

  claim every other: SensorName {
    other == sensor or @roster.get(other) == (old @roster).get(other)
  }

  if not @is_on { return none }
  if @silence is not none
      and fact is :accepted(_, heard_at)
      and @roster.get(sensor)?.presence != :heard {
    @timers.push(Timer { sensor, heard_at }, is_sooner)
  }

  @roster.note(sensor, fact)
}

// When `next_silent` should next be called.
pub fn Watch.next_due(self) -> MonotonicTime? { (try @timers.peek()).heard_at + (try @silence) }

// Marks one more sensor as silent, if any has been for long enough, and returns it.
pub fn Watch.next_silent(edit self, now: MonotonicTime) -> SensorName? {
  claim every sensor: SensorName { @roster.counts_of(sensor) == (old @roster).counts_of(sensor) }

  // No sensor falls silent early, or without a limit on silence.
  claim if result is some(sensor) {
    @silence is some(silence)
      and @roster.get(sensor) is some(quiet)
      and quiet.heard_at + silence <= now
  }

  while @next_due() is some(due) and due <= now {
    timer = @timers.pop(is_sooner) else panic("there's a timer to fire")
    heard_at = @roster.get(timer.sensor)?.heard_at else panic("a sensor is never forgotten")
    if heard_at == timer.heard_at {
      _ = @roster.note(timer.sensor, :fell_silent)
      return timer.sensor
    }

    @timers.push(Timer { ..timer, heard_at }, is_sooner)
  }

  none
}

pub fn Watch.snapshot(self) -> Roster { @roster }
