// Released events that are waiting for the collector. Sensors take turns, so one that chatters
// can't hold up the rest.
import ./event { Event, SensorName }

pub data Limits { max_events: Size = 100_000, max_per_sensor: Size = 10_000 }

// The mark `forgotten` parts a sensor's earlier events from any new ones. It takes no room.
pub type Item = event(Event) | forgotten(SensorName)

pub spec fn Item.sensor(self) -> SensorName {
  match self {
    :event(event) => event.sensor
    :forgotten(sensor) => sensor
  }
}

spec fn events_in(items: [Item]) -> Int { items.count(item => item is :event(_)) }

type Queue { items: Deque<Item> = Deque(), event_count: Size = 0 }

pub type Outbox {
  limits: Limits,
  queues: Map<SensorName, Queue> = Map(),
  rotation: Deque<SensorName> = Deque(),
  pub readonly size: Size = 0,  // how many events it has

  // Sensors that have had an event here since their last mark. No other needs one, so marks can't
  // pile up while the collector is away.
  pub readonly unmarked: Set<SensorName> = Set(),
}
  claim @size == @queues.values().sum(queue => queue.event_count) and @size <= @limits.max_events
  claim every _, queue in @queues { queue.event_count == events_in(queue.items.into_list()) }
  claim every sensor, queue in @queues {
    not queue.items.is_empty()
      and @rotation.has(sensor)
      and queue.items.all(item => item.sensor() == sensor)
  }

pub fn Outbox.new(limits: Limits = Limits {}) -> Outbox { Outbox { limits } }

// A sensor's waiting items, oldest first.
pub spec fn Outbox.waiting(self, sensor: SensorName) -> [Item] {
  if @queues.get(sensor) is some(queue) { queue.items.into_list() } else { [] }
}

pub fn Outbox.is_empty(self) -> Bool { @queues.is_empty() }

// Returns false if there's no room for the event.
pub fn Outbox.push(edit self, event: Event) -> Bool {
  claim result
    == (old @size < @limits.max_events
      and events_in((old self).waiting(event.sensor)) < @limits.max_per_sensor)
  claim every sensor: SensorName {
    @waiting(sensor)
      == (old self).waiting(sensor)
        + if result and sensor == event.sensor { [Item.event(event)] } else { [] }
  }

  claim every sensor: SensorName {
    @unmarked.has(sensor) == ((old @unmarked).has(sensor) or (result and sensor == event.sensor))
  }

  queued = @queues.get(event.sensor)?.event_count else 0
  if @size >= @limits.max_events or queued >= @limits.max_per_sensor { return false }
  edit queue = @queues.get_or_insert(event.sensor, Queue {})
  if queue.items.is_empty() { @rotation.push_back(event.sensor) }
  queue.items.push_back(:event(event))
  queue.event_count += 1
  @size += 1
  @unmarked.add(event.sensor)
  true
}

// Puts a mark behind all of the sensor's events so far, including those that have left.
pub fn Outbox.forget(edit self, sensor: SensorName) {
  claim every other: SensorName {
    is_marked = other == sensor and (old @unmarked).has(sensor)
    @waiting(other)
      == (old self).waiting(other) + if is_marked { [Item.forgotten(sensor)] } else { [] }
  }

  claim every other: SensorName {
    @unmarked.has(other) == (other != sensor and (old @unmarked).has(other))
  }

  if not @unmarked.swap_remove(sensor) { return }
  edit queue = @queues.get_or_insert(sensor, Queue {})
  if queue.items.is_empty() { @rotation.push_back(sensor) }
  queue.items.push_back(:forgotten(sensor))
}

// If it has, the sensor's event that left last is from before it was forgotten.
pub fn Outbox.has_mark(self, sensor: SensorName) -> Bool {
  claim result == @waiting(sensor).any(item => item is :forgotten(_))

  @queues.get(sensor) is some(queue) and queue.items.size > queue.event_count
}

// Takes the oldest item of the sensor whose turn it is.
pub fn Outbox.pop(edit self) -> Item? {
  claim (result is none) == (old self).is_empty()
  claim if result is none { @size == 0 }
  claim identical(@unmarked, old @unmarked)
  claim every sensor: SensorName {
    (old self).waiting(sensor)
      == if result is some(item) and item.sensor() == sensor {
        [item] + @waiting(sensor)
      } else {
        @waiting(sensor)
      }
  }

  sensor = try @rotation.pop_front()
  edit queue = @queues.get(sensor) else panic("a sensor in the rotation has a queue")
  item = queue.items.pop_front() else panic("no queue is empty")
  if item is :event(_) {
    queue.event_count -= 1
    @size -= 1
  }

  if queue.items.is_empty() {
    _ = @queues.swap_remove(sensor)
  } else if item is :event(_) {
    @rotation.push_back(sensor)
  } else {
    @rotation.push_front(sensor)  // A mark doesn't use up its sensor's turn.
  }

  item
}
