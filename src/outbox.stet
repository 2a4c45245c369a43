// Released events that are waiting for the collector. Sensors take turns, so one that chatters
// can't hold up the rest.
import ./event { Event, SensorName }

pub data Limits { max_events: Size = 100_000, max_per_sensor: Size = 10_000 }

pub type Outbox {
  limits: Limits,
  queues: Map<SensorName, Deque<Event>> = Map(),
  rotation: Deque<SensorName> = Deque(),
  pub readonly size: Size = 0,
}
  claim @size == @queues.values().sum(queue => queue.size) and @size <= @limits.max_events
  claim every sensor, queue in @queues {
    not queue.is_empty() and @rotation.has(sensor) and queue.all(event => event.sensor == sensor)
  }

pub fn Outbox.new(limits: Limits = Limits {}) -> Outbox { Outbox { limits } }

// A sensor's waiting events, oldest first.
pub spec fn Outbox.waiting(self, sensor: SensorName) -> [Event] {
  if @queues.get(sensor) is some(queue) { queue.into_list() } else { [] }
}

// Returns false if there's no room for the event.
pub fn Outbox.push(edit self, event: Event) -> Bool {
  claim result
    == (old @size < @limits.max_events
      and (old self).waiting(event.sensor).size < @limits.max_per_sensor)
  claim every sensor: SensorName {
    @waiting(sensor)
      == (old self).waiting(sensor) + if result and sensor == event.sensor { [event] } else { [] }
  }

  queued = @queues.get(event.sensor)?.size else 0
  if @size >= @limits.max_events or queued >= @limits.max_per_sensor { return false }
  if queued == 0 { @rotation.push_back(event.sensor) }
  @queues.get_or_insert(event.sensor, Deque()).push_back(event)
  @size += 1
  true
}

// Takes the oldest event of the sensor whose turn it is.
pub fn Outbox.pop(edit self) -> Event? {
  claim (result is none) == (old @size == 0)
  claim every sensor: SensorName {
    (old self).waiting(sensor)
      == if result is some(event) and event.sensor == sensor {
        [event] + @waiting(sensor)
      } else {
        @waiting(sensor)
      }
  }

  sensor = try @rotation.pop_front()
  edit queue = @queues.get(sensor) else panic("a sensor in the rotation has a queue")
  event = queue.pop_front() else panic("no queue is empty")
  if queue.is_empty() { _ = @queues.swap_remove(sensor) } else { @rotation.push_back(sensor) }
  @size -= 1
  event
}
