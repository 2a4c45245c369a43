// Hands `forget` requests from the clients' tasks to the intake's, which owns the sensors, and
// hands the answers back. A client waits for its answer, so it has at most one here.
import tasks
import ./event { SensorName }

const asked = tasks.Notify.new()
const answered = tasks.Notify.new()

pub shared port Forgets = PendingForgets { push, waiting_since, take_all, answer, take_answer }

pub data Request { ticket: Size, sensor: SensorName, at: MonotonicTime }

pub type PendingForgets {
  next_ticket: Size = 0,
  requests: List<Request> = [],
  answers: Map<Size, Bool> = Map(),
}

pub fn new() -> PendingForgets { PendingForgets {} }

// Returns the request's ticket.
pub fn PendingForgets.push(edit self, sensor: SensorName) -> Size {
  claim @requests.map(request => (request.ticket, request.sensor))
    == (old @requests).map(request => (request.ticket, request.sensor)) + [(result, sensor)]

  ticket = @next_ticket
  @next_ticket += 1
  @requests.push(Request { ticket, sensor, at: Clock.monotonic() })
  asked.wake_all()
  ticket
}

pub fn PendingForgets.waiting_since(self) -> MonotonicTime? { @requests.first()?.at }

pub fn PendingForgets.take_all(edit self) -> List<Request> {
  claim result == old @requests and @requests.is_empty()

  replace(edit @requests, [])
}

pub fn PendingForgets.answer(edit self, ticket: Size, was_known: Bool) {
  @answers[ticket] = was_known
  answered.wake_all()
}

pub fn PendingForgets.take_answer(edit self, ticket: Size) -> Bool? { @answers.swap_remove(ticket) }

// Has the sensor forgotten, and returns whether it was known, or none if the task is canceled.
pub fn ask(sensor: SensorName) -> Bool? {
  ticket = Forgets.push(sensor)
  :ok(was_known) = answered.wait_for_item(() => Forgets.take_answer(ticket)) else return none
  was_known
}

// Cancels the wait when the next request comes.
pub inline fn until_asked<R: Any>(wait: fn() -> R) -> R { tasks.cancel_on_wake(asked, wait) }
