// Hands released events from the task that receives them to the task that forwards them.
import tasks
import ./event { Event, SensorName }
import ./outbox { Item, Limits, Outbox }

const changed = tasks.Notify.new()

pub shared port Backlog = Channel {
  push,
  put_back,
  forget,
  has_mark,
  pop,
  next_due,
  close,
  is_done,
}

pub type Channel { outbox: Outbox, is_closed: Bool = false }

pub fn new(limits: Limits = Limits {}) -> Channel { Channel { outbox: Outbox(limits) } }

// Returns false if there's no room for the event.
pub fn Channel.push(edit self, event: Event) -> Bool {
  claim Outbox.push.calls.size == 1 and Outbox.push(event: event) returned result

  changed.wake_all()
  @outbox.push(event)
}

// Only the task that takes items calls this, so there's nobody to wake.
pub fn Channel.put_back(edit self, event: Event, rest_end: MonotonicTime) {
  claim Outbox.put_back.calls.size == 1 and Outbox.put_back(event: event, rest_end: rest_end) called

  @outbox.put_back(event, rest_end)
}

pub fn Channel.forget(edit self, sensor: SensorName) {
  claim Outbox.forget.calls.size == 1 and Outbox.forget(sensor: sensor) called

  changed.wake_all()
  @outbox.forget(sensor)
}

pub fn Channel.has_mark(self, sensor: SensorName) -> Bool {
  claim Outbox.has_mark(sensor: sensor) returned result

  @outbox.has_mark(sensor)
}

pub fn Channel.pop(edit self, now: MonotonicTime) -> Item? {
  claim Outbox.pop.calls.size == 1 and Outbox.pop(now: now) returned result

  @outbox.pop(now)
}

pub fn Channel.next_due(self) -> MonotonicTime? { @outbox.next_due() }

// Says that no more events will come.
pub fn Channel.close(edit self) {
  claim identical(@outbox, old @outbox)

  @is_closed = true
  changed.wake_all()
}

pub fn Channel.is_done(self) -> Bool { @is_closed and @outbox.is_empty() }

// Waits for an item. Returns none once the backlog is closed and empty, or the task is canceled.
pub fn next() -> Item? {
  claim before Backlog.pop(_) { not Backlog.pop returned some(_) }
  claim if result is none {
    Backlog.pop never returned some(_)
  } else {
    Backlog.pop returned result
  }

  while not tasks.is_canceled() and not Backlog.is_done() {
    now = Clock.monotonic()
    if Backlog.pop(now) is some(item) { return item }
    _ = changed.wait(if Backlog.next_due() is some(due) { due - now } else { forever })
  }

  none
}
