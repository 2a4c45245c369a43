// Hands released events from the task that receives them to the task that forwards them. The rules
// are in backlog_queues.stet, and this adds the waiting and waking.
import tasks
import ./backlog_queues { BacklogQueues, Item, Limits }
import ./event { Event, SensorName }

const changed = tasks.Notify.new()

pub shared port Backlog = SharedBacklog {
  push,
  put_back,
  forget,
  has_mark,
  pop,
  next_due,
  close,
  is_done,
}

pub type SharedBacklog { queues: BacklogQueues, is_closed: Bool = false }

pub fn new(limits: Limits = Limits {}) -> SharedBacklog {
  SharedBacklog { queues: BacklogQueues(limits) }
}

// Returns false if there's no room for the event.
pub fn SharedBacklog.push(edit self, event: Event) -> Bool {
  claim BacklogQueues.push.calls.size == 1 and BacklogQueues.push(event: event) returned result

  changed.wake_all()
  @queues.push(event)
}

// Only the task that takes items calls this, so there's nobody to wake.
pub fn SharedBacklog.put_back(edit self, event: Event, rest_end: MonotonicTime) {
  claim BacklogQueues.put_back.calls.size == 1
    and BacklogQueues.put_back(event: event, rest_end: rest_end) called

  @queues.put_back(event, rest_end)
}

pub fn SharedBacklog.forget(edit self, sensor: SensorName) {
  claim BacklogQueues.forget.calls.size == 1 and BacklogQueues.forget(sensor: sensor) called

  changed.wake_all()
  @queues.forget(sensor)
}

pub fn SharedBacklog.has_mark(self, sensor: SensorName) -> Bool {
  claim BacklogQueues.has_mark(sensor: sensor) returned result

  @queues.has_mark(sensor)
}

pub fn SharedBacklog.pop(edit self, now: MonotonicTime) -> Item? {
  claim BacklogQueues.pop.calls.size == 1 and BacklogQueues.pop(now: now) returned result

  @queues.pop(now)
}

pub fn SharedBacklog.next_due(self) -> MonotonicTime? { @queues.next_due() }

// Says that no more events will come.
pub fn SharedBacklog.close(edit self) {
  claim identical(@queues, old @queues)

  @is_closed = true
  changed.wake_all()
}

pub fn SharedBacklog.is_done(self) -> Bool { @is_closed and @queues.is_empty() }

// Waits for an item. Returns none once the backlog is closed and empty, or the task is canceled.
pub fn next() -> Item? {
  claim before Backlog.pop(_) { not Backlog.pop returned some(_) }
  claim if result is none {
    Backlog.pop never returned some(_)
  } else {
    Backlog.pop returned result
  }

  while not tasks.is_canceled() and not Backlog.is_done() {
    now = Clock.monotonic()
    if Backlog.pop(now) is some(item) { return item }
    _ = changed.wait(if Backlog.next_due() is some(due) { due - now } else { forever })
  }

  none
}
