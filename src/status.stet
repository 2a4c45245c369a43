// Answers the status clients' requests. It only ever reads the relay's state, and leaves a
// `forget` to the intake.
import cores
import net
import tasks
import ./backlog { Backlog }
import ./client { Client }
import ./forgets { Forgets }
import ./monitor { Monitor }
import ./pace { Pace }
import ./printer { Printer }
import ./priority { GiveWayLock, Listings }
import ./report

const max_clients = 16

shared port Seats = SeatCount { try_take, give_back }

type SeatCount { free: Int = max_clients }

fn SeatCount.try_take(edit self) -> Bool {
  if @free == 0 { return false }
  @free -= 1
  true
}

fn SeatCount.give_back(edit self) { @free += 1 }

// Runs until the task is canceled, and then closes the listener and every connection.
pub fn run(listener: net.Conn) {
  // A client's task can't touch an event, a turn, a count or the record.
  claim never uses Udp
  claim never uses Net.connect
  claim never uses Backlog
  claim never uses Pace
  claim never uses Printer
  claim never uses Monitor except [Monitor.snapshot]
  claim never uses Forgets except [answer_to]

  // With a task to spare, there's always one to turn a further client away.
  with Seats = SeatCount {}, GiveWayLock = priority.new_lock(), Listings = priority.new_listings() {
    tasks.each_index(max_clients + 1, _ => take_clients(listener))
  }

  Net.close(listener)
}

fn take_clients(listener: net.Conn) {
  while Net.accept(listener) is :ok(connection) {
    var client = Client(connection.id())
    if priority.give_way() and take_seat() {
      serve(edit client)
      Seats.give_back()
    }

    client.close()
  }
}

// The pause lets a client that has only just left give its seat back.
fn take_seat() -> Bool {
  Seats.try_take() or (tasks.sleep(1ms) is :woke and Seats.try_take())
}

fn serve(edit client: Client) {
  while client.next_request() is some(line) {
    answer = answer_to(report.parse(line)) else return
    if not client.send(answer.value) { return }
  }
}

// Returns none if the task is canceled.
fn answer_to(request: report.Request) -> Frozen<Text>? {
  // No other request has a sensor forgotten.
  claim before Forgets.push(sensor) { request == :forget(sensor) }
  claim never uses Forgets except [Forgets.push, Forgets.take_answer]

  match request {
    :query(query) if query.is_long() => answer_with_listing(query)
    :query(query) => Frozen.of(report.answer(query, Monitor.snapshot(), Clock.monotonic()))
    :forget(sensor) => Frozen.of(report.answer_to_forget(sensor, try forgets.ask(sensor)))
  }
}

// Going through 100,000 sensors would hold up the relay, so that's left to another thread. A short
// answer doesn't come here, where it would queue behind the long ones.
fn answer_with_listing(query: report.Query) -> Frozen<Text>? {
  // This snapshot is only for the count. Kept through the wait, it would be out of date, and the
  // readings would pay meanwhile for copying each part of it that they change.
  sensor_count = Monitor.snapshot().sensor_count()
  if not priority.wait_to_list(sensor_count) { return none }

  roster = Monitor.snapshot()
  now = Clock.monotonic()
  cores.compute(() => Frozen.of(report.answer(query, roster, now)))
}
