// Hands released events from the task that receives them to the task that forwards them.
import tasks
import ./event { Event, SensorName }
import ./outbox { Item, Limits, Outbox }

const changed = tasks.Notify.new()

pub shared port Backlog = Channel { push, forget, has_mark, pop, close, is_ready }

pub type Channel { outbox: Outbox, is_closed: Bool = false }

pub fn new(limits: Limits = Limits {}) -> Channel { Channel { outbox: Outbox(limits) } }

// Returns false if there's no room for the event.
pub fn Channel.push(edit self, event: Event) -> Bool {
  claim Outbox.push.calls.size == 1 and Outbox.push(event: event) returned result

  changed.wake_all()
  @outbox.push(event)
}

pub fn Channel.forget(edit self, sensor: SensorName) {
  claim Outbox.forget.calls.size == 1 and Outbox.forget(sensor: sensor) called

  changed.wake_all()
  @outbox.forget(sensor)
}

pub fn Channel.has_mark(self, sensor: SensorName) -> Bool {
  claim Outbox.has_mark(sensor: sensor) returned result

  @outbox.has_mark(sensor)
}

pub fn Channel.pop(edit self) -> Item? {
  claim Outbox.pop.calls.size == 1 and Outbox.pop returned result

  @outbox.pop()
}

// Says that no more events will come.
pub fn Channel.close(edit self) {
  claim identical(@outbox, old @outbox)

  @is_closed = true
  changed.wake_all()
}

pub fn Channel.is_ready(self) -> Bool { not @outbox.is_empty() or @is_closed }

// Waits for an item. Returns none once the backlog is closed and empty, or the task is canceled.
pub fn next() -> Item? {
  claim Backlog.pop.calls.size <= 1
  claim if Backlog.pop called { Backlog.pop returned result } else { result is none }

  _ = changed.wait_until(forever, () => Backlog.is_ready())
  if tasks.is_canceled() { none } else { Backlog.pop() }
}
