// Keeps requests under the collector's limit. Waiting for a turn is separate from taking it, so
// that there's time to connect in between. It also pauses after a failure.
import backoff
import rate_limit { Window, WindowLimit }
import tasks

// A second, and a margin for the network's delay.
const turn_time = 1100ms

const recovered = tasks.Notify.new()

pub type Rate = Int where 1 <= it <= 0x7fff_ffff  // The upper end is the window's.

pub shared port Pace = Pacer { time_until_free, try_take, back_off, recover }

pub type Pacer {
  limit: WindowLimit,
  window: Window,
  first_turn_at: MonotonicTime,
  paused_until: MonotonicTime,  // which is never before the first turn
  failures: Size = 0,           // since the last `recover`
}

pub fn new(rate: Rate) -> Pacer { Pacer(WindowLimit { n: rate, per: turn_time }) }

// There are no turns in the first second, since a run that has just ended may have used them up.
pub fn Pacer.new(limit: WindowLimit) -> Pacer {
  first_turn_at = Clock.monotonic() + 1s
  Pacer { limit, window: Window.new(), first_turn_at, paused_until: first_turn_at }
}

pub fn Pacer.time_until_free(self) -> Duration {
  now = Clock.monotonic()
  is_full = @window.remaining(@limit, now) == 0
  max(@paused_until - now, if is_full { @window.time_until_refill(@limit, now) } else { 0s })
}

// Returns false if no turn is free.
pub fn Pacer.try_take(edit self) -> Bool {
  now = Clock.monotonic()
  now >= @paused_until and @window.try_take(@limit, now) is :allowed
}

// Puts off the next turn after a failure. It never shortens an earlier pause.
pub fn Pacer.back_off(edit self) {
  @failures += 1
  pause = backoff.delay_after(@failures, 100ms, 10s)
  @paused_until = max(@paused_until, Clock.monotonic() + pause)
}

// Ends the pause after a failure, and has the next be the shortest. It gives no turn back.
pub fn Pacer.recover(edit self) {
  @failures = 0
  @paused_until = @first_turn_at
  recovered.wake_all()
}

// Returns false if the task is canceled first.
pub fn wait_until_free() -> Bool {
  while not tasks.is_canceled() {
    delay = Pace.time_until_free()
    if delay <= 0s { return true }
    _ = recovered.wait(delay)
  }

  false
}
