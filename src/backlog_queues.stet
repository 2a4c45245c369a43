// What the backlog holds: the released events that are waiting for the collector, in a queue for
// each sensor. Sensors take turns, so one that chatters can't hold up the rest. Nor can one that's
// resting, after its event was put back.
import ./event { Event, SensorName }

pub data Limits { max_events: Size = 100_000, max_per_sensor: Size = 10_000 }

// The mark `forgotten` parts a sensor's earlier events from any new ones. It takes no room.
pub type Item = event(Event) | forgotten(SensorName)

pub spec fn Item.sensor(self) -> SensorName {
  match self {
    :event(event) => event.sensor
    :forgotten(sensor) => sensor
  }
}

spec fn events_in(items: [Item]) -> Int { items.count(item => item is :event(_)) }

// An event that was put back, and when its sensor may go again.
data Retry { event: Event, rest_end: MonotonicTime }

// One sensor's queue. A retry goes ahead of the items, and doesn't count toward `max_per_sensor`.
type Queue {
  retry: Retry? = none,
  items: Deque<Item> = Deque(),
  event_count: Size = 0,  // of the items
}
  claim @event_count == events_in(@items.into_list())

spec fn Queue.waiting(self) -> [Item] {
  if @retry is some(retry) {
    [Item.event(retry.event)] + @items.into_list()
  } else {
    @items.into_list()
  }
}

fn Queue.is_empty(self) -> Bool { @retry is none and @items.is_empty() }

fn Queue.pop(edit self) -> Item {
  if @retry.take() is some(retry) { return :event(retry.event) }
  item = @items.pop_front() else panic("no queue is empty")
  if item is :event(_) { @event_count -= 1 }
  item
}

data Rest { sensor: SensorName, end: MonotonicTime }

fn ends_sooner(a: Rest, b: Rest) -> Bool { a.end < b.end }

pub type BacklogQueues {
  limits: Limits,
  queues: Map<SensorName, Queue> = Map(),
  rotation: Deque<SensorName> = Deque(),
  pub readonly size: Size = 0,  // how many events it has

  // Sensors whose turn came while they were resting. Each goes first once its rest has ended.
  passed_over: Heap<Rest> = Heap(),

  // Sensors that have had an event here since their last mark. No other needs one, so marks can't
  // pile up while the collector is away.
  pub readonly unmarked: Set<SensorName> = Set(),
}
  claim @size
    == @queues.values().sum(queue => queue.event_count + if queue.retry is none { 0 } else { 1 })
  claim @size <= @limits.max_events + 1  // An event is put back even if its room has been taken.
  claim is_heap(@passed_over.items(), ends_sooner)
  claim every sensor, queue in @queues {
    not queue.is_empty()
      and (@rotation.has(sensor)
        or (queue.retry is some(retry)
          and @passed_over.items().has(Rest { sensor, end: retry.rest_end })))
      and queue.items.all(item => item.sensor() == sensor)
      and (queue.retry is not some(retry) or retry.event.sensor == sensor)
  }

pub fn BacklogQueues.new(limits: Limits = Limits {}) -> BacklogQueues { BacklogQueues { limits } }

// A sensor's waiting items, oldest first.
pub spec fn BacklogQueues.waiting(self, sensor: SensorName) -> [Item] {
  if @queues.get(sensor) is some(queue) { queue.waiting() } else { [] }
}

pub fn BacklogQueues.has_retry(self, sensor: SensorName) -> Bool {
  @queues.get(sensor)?.retry is not none
}

// When the sensor may go again, if it has a retry.
pub fn BacklogQueues.rest_end(self, sensor: SensorName) -> MonotonicTime? {
  @queues.get(sensor)?.retry?.rest_end
}

pub spec fn BacklogQueues.is_resting(self, sensor: SensorName, now: MonotonicTime) -> Bool {
  @rest_end(sensor) is some(end) and now < end
}

pub fn BacklogQueues.is_empty(self) -> Bool { @queues.is_empty() }

// Returns the sensor's queue, for the caller to add to. A new one joins the rotation, at the back.
fn queue_for(
  edit queues: Map<SensorName, Queue>,
  edit rotation: Deque<SensorName>,
  sensor: SensorName,
) -> edit Queue {
  edit queue = queues.get_or_insert(sensor, Queue {})
  if queue.is_empty() { rotation.push_back(sensor) }
  queue
}

// Returns false if there's no room for the event.
pub fn BacklogQueues.push(edit self, event: Event) -> Bool {
  spec retry_count = if (old self).has_retry(event.sensor) { 1 } else { 0 }
  claim result
    == (old @size < @limits.max_events
      and events_in((old self).waiting(event.sensor)) - retry_count < @limits.max_per_sensor)
  claim every sensor: SensorName {
    @waiting(sensor)
      == (old self).waiting(sensor)
        + if result and sensor == event.sensor { [Item.event(event)] } else { [] }
  }

  claim every sensor: SensorName {
    @unmarked.has(sensor) == ((old @unmarked).has(sensor) or (result and sensor == event.sensor))
  }

  claim every sensor: SensorName { @rest_end(sensor) == (old self).rest_end(sensor) }

  queued = @queues.get(event.sensor)?.event_count else 0
  if @size >= @limits.max_events or queued >= @limits.max_per_sensor { return false }
  edit queue = queue_for(edit @queues, edit @rotation, event.sensor)
  queue.items.push_back(:event(event))
  queue.event_count += 1
  @size += 1
  @unmarked.add(event.sensor)
  true
}

// Takes back the event that left last, and has its sensor rest until `rest_end`.
pub fn BacklogQueues.put_back(edit self, event: Event, rest_end: MonotonicTime) {
  claim identical(@unmarked, old @unmarked)
  claim every sensor: SensorName {
    if sensor == event.sensor {
      @waiting(sensor) == [Item.event(event)] + (old self).waiting(sensor)
        and @rest_end(sensor) == rest_end
    } else {
      @waiting(sensor) == (old self).waiting(sensor)
        and @rest_end(sensor) == (old self).rest_end(sensor)
    }
  }

  if @size > @limits.max_events or @has_retry(event.sensor) {
    panic("only the event that left last is put back")
  }

  edit queue = queue_for(edit @queues, edit @rotation, event.sensor)
  queue.retry = Retry { event, rest_end }
  @size += 1
}

// Puts a mark behind all of the sensor's events so far, including those that have left.
pub fn BacklogQueues.forget(edit self, sensor: SensorName) {
  claim every other: SensorName {
    is_marked = other == sensor and (old @unmarked).has(sensor)
    @waiting(other)
      == (old self).waiting(other) + if is_marked { [Item.forgotten(sensor)] } else { [] }
  }

  claim every other: SensorName {
    @unmarked.has(other) == (other != sensor and (old @unmarked).has(other))
  }

  claim every other: SensorName { @rest_end(other) == (old self).rest_end(other) }

  if not @unmarked.swap_remove(sensor) { return }
  edit queue = queue_for(edit @queues, edit @rotation, sensor)
  queue.items.push_back(:forgotten(sensor))
}

// If it has, the sensor's event that left last is from before it was forgotten.
pub fn BacklogQueues.has_mark(self, sensor: SensorName) -> Bool {
  claim result == @waiting(sensor).any(item => item is :forgotten(_))

  @queues.get(sensor) is some(queue) and queue.items.size > queue.event_count
}

// When to try again after `pop` has returned none, unless something is added first.
pub fn BacklogQueues.next_due(self) -> MonotonicTime? { @passed_over.peek()?.end }

// Takes the oldest item of the sensor whose turn it is.
pub fn BacklogQueues.pop(edit self, now: MonotonicTime) -> Item? {
  // A sensor that's resting gets no turn, and keeps no other from its own.
  claim if result is some(item) { not (old self).is_resting(item.sensor(), now) }
  claim if result is none {
    every sensor: SensorName {
      @waiting(sensor).is_empty()
        or (@rest_end(sensor) is some(end) and @next_due() is some(due) and now < due <= end)
    }
  }

  claim every sensor: SensorName {
    @rest_end(sensor) == if result?.sensor() == sensor { none } else { (old self).rest_end(sensor) }
  }

  claim if result is none and now == MonotonicTime.distant_future() { @size == 0 }
  claim identical(@unmarked, old @unmarked)
  claim every sensor: SensorName {
    (old self).waiting(sensor)
      == if result is some(item) and item.sensor() == sensor {
        [item] + @waiting(sensor)
      } else {
        @waiting(sensor)
      }
  }

  @pass_over_resting(now)
  sensor = try @rotation.pop_front()
  edit queue = @queues.get(sensor) else panic("a sensor in the rotation has a queue")
  item = queue.pop()
  if item is :event(_) { @size -= 1 }
  if queue.is_empty() {
    _ = @queues.swap_remove(sensor)
  } else if item is :event(_) {
    @rotation.push_back(sensor)
  } else {
    @rotation.push_front(sensor)  // A mark doesn't use up its sensor's turn.
  }

  item
}

// Brings the sensor whose turn it is to the front of the rotation, or else leaves that empty.
fn BacklogQueues.pass_over_resting(edit self, now: MonotonicTime) {
  claim identical(self, BacklogQueues {
    ..old self,
    rotation: @rotation,
    passed_over: @passed_over,
  })

  claim match @rotation.first() {
    some(sensor) => not @is_resting(sensor, now)
    none => @next_due() is not some(due) or now < due
  }

  loop {
    if @next_due() is some(due) and due <= now {
      rest = @passed_over.pop(ends_sooner) else panic("there's a rest that has ended")
      @rotation.push_front(rest.sensor)
    }

    sensor = copy @rotation.first() else return
    end = @rest_end(sensor) else return
    if end <= now { return }
    _ = @rotation.pop_front()
    @passed_over.push(Rest { sensor, end }, ends_sooner)
  }
}
