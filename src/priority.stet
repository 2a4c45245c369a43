// Puts readings before status clients, whose tasks share the relay's thread.
import semaphore
import tasks

// It has to be a real sleep. While any task is ready to run, as after `sleep(0s)`, sockets are only
// looked at once a millisecond, and so each of the collector's answers would take that long.
const time_for_readings = 100us

pub shared port Priority = semaphore.Semaphore

pub fn new() -> semaphore.Semaphore { semaphore.Semaphore.new(1) }

// A client's task calls this before each step of its work. The clients sleep one at a time, in the
// order that they came, so 16 take no more of the thread than one. Returns false if it's canceled.
pub fn give_way() -> Bool {
  semaphore.with_permit(Priority, () => tasks.sleep(time_for_readings) is :woke) catch _ { false }
}
