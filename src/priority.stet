// Puts readings before status clients, whose tasks share the relay's thread.
import semaphore
import tasks

// It has to be a real sleep. While any task is ready to run, as after `sleep(0s)`, sockets are only
// looked at once a millisecond, and so each of the collector's answers would take that long.
const time_for_readings = 100us

// While an answer is being made from a snapshot, the readings pay for copying each part of the
// roster that they change, and on one core for the answer too. So each listing gets this long.
const listing_time = 1ms
const listing_time_per_sensor = 1us

// A client holds it while it gives way, so that the clients' sleeps don't overlap.
pub shared port GiveWayLock = semaphore.Semaphore

pub shared port Listings = Schedule { reserve }

pub fn new_lock() -> semaphore.Semaphore { semaphore.Semaphore.new(1) }

pub type Schedule { free_at: MonotonicTime }

pub fn new_listings() -> Schedule { Schedule { free_at: Clock.monotonic() } }

// Returns how long it is until the reserved time begins.
pub fn Schedule.reserve(edit self, length: Duration) -> Duration {
  now = Clock.monotonic()
  start = max(@free_at, now)
  @free_at = start + length
  start - now
}

// A client's task calls this before each step of its work. The clients sleep one at a time, in the
// order that they came, so 16 take no more of the thread than one. Returns false if it's canceled.
pub fn give_way() -> Bool {
  semaphore.with_permit(GiveWayLock, () => tasks.sleep(time_for_readings) is :woke) catch _ {
    false
  }
}

// Spaces out the answers that go through every sensor. Returns false if the task is canceled.
pub fn wait_to_list(sensor_count: Int) -> Bool {
  tasks.sleep(Listings.reserve(listing_time + listing_time_per_sensor * sensor_count)) is :woke
}
