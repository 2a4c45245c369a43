// Helpers that the tests of several modules share.

// The time that's this long after a fixed start.
pub fn at(time: Duration) -> MonotonicTime { MonotonicTime.distant_past() + time }
