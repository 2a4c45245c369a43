// Keeps requests under the collector's limit. Waiting for a turn is separate from taking it, so
// that there's time to connect in between.
import rate_limit { Window, WindowLimit }
import tasks

// A second, and a margin for the network's delay.
const turn_time = 1100ms

pub type Rate = Int where 1 <= it <= 0x7fff_ffff  // The upper end is the window's.

pub shared port Pace = Pacer { time_until_free, try_take, pause }

pub type Pacer { limit: WindowLimit, window: Window, paused_until: MonotonicTime }

pub fn new(rate: Rate) -> Pacer { Pacer(WindowLimit { n: rate, per: turn_time }) }

// There are no turns in the first second, since a run that has just ended may have used them up.
pub fn Pacer.new(limit: WindowLimit) -> Pacer {
  Pacer { limit, window: Window.new(), paused_until: Clock.monotonic() + 1s }
}

pub fn Pacer.time_until_free(self) -> Duration {
  now = Clock.monotonic()
  is_full = @window.remaining(@limit, now) == 0
  max(@paused_until - now, if is_full { @window.time_until_refill(@limit, now) } else { 0s })
}

// Returns false if no turn is free.
pub fn Pacer.try_take(edit self) -> Bool {
  now = Clock.monotonic()
  now >= @paused_until and @window.try_take(@limit, now) is :allowed
}

// It never shortens an earlier pause.
pub fn Pacer.pause(edit self, duration: Duration) {
  @paused_until = max(@paused_until, Clock.monotonic() + duration)
}

// Returns false if the task is canceled first.
pub fn wait_until_free() -> Bool {
  while not tasks.is_canceled() {
    delay = Pace.time_until_free()
    if delay <= 0s { return true }
    _ = tasks.sleep(delay)
  }

  false
}
