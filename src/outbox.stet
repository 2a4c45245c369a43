// Released events that are waiting for the collector. Sensors take turns, so one that chatters
// can't hold up the rest. Nor can one that's resting, after its event was put back.
import ./event { Event, SensorName }

pub data Limits { max_events: Size = 100_000, max_per_sensor: Size = 10_000 }

// The mark `forgotten` parts a sensor's earlier events from any new ones. It takes no room.
pub type Item = event(Event) | forgotten(SensorName)

pub spec fn Item.sensor(self) -> SensorName {
  match self {
    :event(event) => event.sensor
    :forgotten(sensor) => sensor
  }
}

spec fn events_in(items: [Item]) -> Int { items.count(item => item is :event(_)) }

type Queue {
  items: Deque<Item> = Deque(),
  event_count: Size = 0,
  rest_end: MonotonicTime? = none,  // if its first item was put back
}

data Rest { sensor: SensorName, end: MonotonicTime }

fn ends_sooner(a: Rest, b: Rest) -> Bool { a.end < b.end }

pub type Outbox {
  limits: Limits,
  queues: Map<SensorName, Queue> = Map(),
  rotation: Deque<SensorName> = Deque(),
  pub readonly size: Size = 0,  // how many events it has

  // Sensors whose turn came while they were resting. Each goes first once its rest has ended.
  passed_over: Heap<Rest> = Heap(),

  // Sensors that have had an event here since their last mark. No other needs one, so marks can't
  // pile up while the collector is away.
  pub readonly unmarked: Set<SensorName> = Set(),
}
  claim @size == @queues.values().sum(queue => queue.event_count)
  claim @size <= @limits.max_events + 1  // An event is put back even if its room has been taken.
  claim is_heap(@passed_over.items(), ends_sooner)
  claim every _, queue in @queues { queue.event_count == events_in(queue.items.into_list()) }
  claim every sensor, queue in @queues {
    not queue.items.is_empty()
      and (@rotation.has(sensor)
        or (queue.rest_end is some(end) and @passed_over.items().has(Rest { sensor, end })))
      and queue.items.all(item => item.sensor() == sensor)
  }

pub fn Outbox.new(limits: Limits = Limits {}) -> Outbox { Outbox { limits } }

// A sensor's waiting items, oldest first.
pub spec fn Outbox.waiting(self, sensor: SensorName) -> [Item] {
  if @queues.get(sensor) is some(queue) { queue.items.into_list() } else { [] }
}

// None unless the sensor's first item was put back.
pub fn Outbox.rest_end(self, sensor: SensorName) -> MonotonicTime? { @queues.get(sensor)?.rest_end }

pub spec fn Outbox.is_resting(self, sensor: SensorName, now: MonotonicTime) -> Bool {
  @rest_end(sensor) is some(end) and now < end
}

pub fn Outbox.is_empty(self) -> Bool { @queues.is_empty() }

// Returns false if there's no room for the event. One that was put back takes none of its sensor's.
pub fn Outbox.push(edit self, event: Event) -> Bool {
  spec put_back = if (old self).rest_end(event.sensor) is none { 0 } else { 1 }
  claim result
    == (old @size < @limits.max_events
      and events_in((old self).waiting(event.sensor)) - put_back < @limits.max_per_sensor)
  claim every sensor: SensorName {
    @waiting(sensor)
      == (old self).waiting(sensor)
        + if result and sensor == event.sensor { [Item.event(event)] } else { [] }
  }

  claim every sensor: SensorName {
    @unmarked.has(sensor) == ((old @unmarked).has(sensor) or (result and sensor == event.sensor))
  }

  claim every sensor: SensorName { @rest_end(sensor) == (old self).rest_end(sensor) }

  queued = @queues.get(event.sensor)?.room_taken() else 0
  if @size >= @limits.max_events or queued >= @limits.max_per_sensor { return false }
  edit queue = @queues.get_or_insert(event.sensor, Queue {})
  if queue.items.is_empty() { @rotation.push_back(event.sensor) }
  queue.items.push_back(:event(event))
  queue.event_count += 1
  @size += 1
  @unmarked.add(event.sensor)
  true
}

fn Queue.room_taken(self) -> Int {
  if @rest_end is none { @event_count } else { @event_count - 1 }
}

// Takes back the event that left last, and has its sensor rest until `rest_end`.
pub fn Outbox.put_back(edit self, event: Event, rest_end: MonotonicTime) {
  claim identical(@unmarked, old @unmarked)
  claim every sensor: SensorName {
    if sensor == event.sensor {
      @waiting(sensor) == [Item.event(event)] + (old self).waiting(sensor)
        and @rest_end(sensor) == rest_end
    } else {
      @waiting(sensor) == (old self).waiting(sensor)
        and @rest_end(sensor) == (old self).rest_end(sensor)
    }
  }

  if @size > @limits.max_events or @rest_end(event.sensor) is not none {
    panic("only the event that left last is put back")
  }

  edit queue = @queues.get_or_insert(event.sensor, Queue {})
  if queue.items.is_empty() { @rotation.push_back(event.sensor) }
  queue.items.push_front(:event(event))
  queue.event_count += 1
  queue.rest_end = rest_end
  @size += 1
}

// Puts a mark behind all of the sensor's events so far, including those that have left.
pub fn Outbox.forget(edit self, sensor: SensorName) {
  claim every other: SensorName {
    is_marked = other == sensor and (old @unmarked).has(sensor)
    @waiting(other)
      == (old self).waiting(other) + if is_marked { [Item.forgotten(sensor)] } else { [] }
  }

  claim every other: SensorName {
    @unmarked.has(other) == (other != sensor and (old @unmarked).has(other))
  }

  claim every other: SensorName { @rest_end(other) == (old self).rest_end(other) }

  if not @unmarked.swap_remove(sensor) { return }
  edit queue = @queues.get_or_insert(sensor, Queue {})
  if queue.items.is_empty() { @rotation.push_back(sensor) }
  queue.items.push_back(:forgotten(sensor))
}

// If it has, the sensor's event that left last is from before it was forgotten.
pub fn Outbox.has_mark(self, sensor: SensorName) -> Bool {
  claim result == @waiting(sensor).any(item => item is :forgotten(_))

  @queues.get(sensor) is some(queue) and queue.items.size > queue.event_count
}

// When to try again after `pop` has returned none, unless something is added first.
pub fn Outbox.next_due(self) -> MonotonicTime? { @passed_over.peek()?.end }

// Takes the oldest item of the sensor whose turn it is.
pub fn Outbox.pop(edit self, now: MonotonicTime) -> Item? {
  // A sensor that's resting gets no turn, and keeps no other from its own.
  claim if result is some(item) { not (old self).is_resting(item.sensor(), now) }
  claim if result is none {
    every sensor: SensorName {
      @waiting(sensor).is_empty()
        or (@rest_end(sensor) is some(end) and @next_due() is some(due) and now < due <= end)
    }
  }

  claim every sensor: SensorName {
    @rest_end(sensor) == if result?.sensor() == sensor { none } else { (old self).rest_end(sensor) }
  }

  claim if result is none and now == MonotonicTime.distant_future() { @size == 0 }
  claim identical(@unmarked, old @unmarked)
  claim every sensor: SensorName {
    (old self).waiting(sensor)
      == if result is some(item) and item.sensor() == sensor {
        [item] + @waiting(sensor)
      } else {
        @waiting(sensor)
      }
  }

  @pass_over_resting(now)
  sensor = try @rotation.pop_front()
  edit queue = @queues.get(sensor) else panic("a sensor in the rotation has a queue")
  item = queue.items.pop_front() else panic("no queue is empty")
  queue.rest_end = none
  if item is :event(_) {
    queue.event_count -= 1
    @size -= 1
  }

  if queue.items.is_empty() {
    _ = @queues.swap_remove(sensor)
  } else if item is :event(_) {
    @rotation.push_back(sensor)
  } else {
    @rotation.push_front(sensor)  // A mark doesn't use up its sensor's turn.
  }

  item
}

// Brings the sensor whose turn it is to the front of the rotation, or else leaves that empty.
fn Outbox.pass_over_resting(edit self, now: MonotonicTime) {
  claim identical(self, Outbox { ..old self, rotation: @rotation, passed_over: @passed_over })
  claim match @rotation.first() {
    some(sensor) => not @is_resting(sensor, now)
    none => @next_due() is not some(due) or now < due
  }

  loop {
    if @next_due() is some(due) and due <= now {
      rest = @passed_over.pop(ends_sooner) else panic("there's a rest that has ended")
      @rotation.push_front(rest.sensor)
    }

    sensor = copy @rotation.first() else return
    end = @rest_end(sensor) else return
    if end <= now { return }
    _ = @rotation.pop_front()
    @passed_over.push(Rest { sensor, end }, ends_sooner)
  }
}
