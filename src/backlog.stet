// Hands released events from the task that receives them to the task that forwards them.
import tasks
import ./event { Event }
import ./outbox { Outbox }

const changed = tasks.Notify.new()

pub shared port Backlog = Outbox { push, pop }

// Returns false if there's no room for the event.
pub fn add(event: Event) -> Bool {
  was_added = Backlog.push(event)
  changed.wake_all()
  was_added
}

// Waits for an event, and returns none if the task is canceled.
pub fn next() -> Event? {
  if changed.wait_for_item(() => Backlog.pop()) is :ok(event) { event } else { none }
}
