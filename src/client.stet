// One status client's connection.
import net
import tasks
import ./priority

const max_request_size = 256
const max_read_ahead = 65_536
const max_idle_time = 30s

// A long answer is written in pieces of this size, and other tasks run in between.
const max_write_size = 65_536

// Nothing wakes a task when its client takes a little of what the system has buffered, so each wait
// ends this often to look.
const poll_time = 200ms

pub type Client {
  connection: net.ConnId,
  input: List<u8> = [],
  unacked: Int = 0,
  active_at: MonotonicTime,  // when it last sent or took anything
}

pub fn Client.new(connection: net.ConnId) -> Client {
  Client { connection, active_at: Clock.monotonic() }
}

// Returns the next line without its ending, or none if the connection should be closed.
pub fn Client.next_request(edit self) -> List<u8>? {
  loop {
    (line, rest) = @input.cut('\n')
    request = copy line.strip_suffix("\r") else line
    if request.size > max_request_size { return none }
    if rest is not none {
      @input.remove_range(0, line.size + 1)
      return request
    }

    room = max_read_ahead - @input.size
    read = tasks.limit_waits(poll_time, () => Net.read(@connection, edit @input, room))
    if read is not (:ok(_) | :timed_out) or @is_idle(was_active: read is :ok(_)) { return none }
  }
}

// Returns false if the connection should be closed.
pub fn Client.send(edit self, answer: [u8]) -> Bool {
  // The readings have their time before every write.
  claim before net.write_counted(_, _, _) {
    net.write_counted.calls.size < priority.give_way.calls.size
      and last priority.give_way returned true
  }

  var rest = answer
  while not rest.is_empty() {
    if not priority.give_way() { return false }
    piece = rest.first_items(max_write_size)
    (end, count) =
      tasks.limit_waits(poll_time, () => net.write_counted(@connection, piece, forever))
    rest = rest[count..]

    // A client that isn't taking its answer may still be sending.
    read = Net.read_some(@connection, edit @input, max_read_ahead - @input.size)
    was_active = count > 0 or (read is :ok(size) and size > 0)
    if end is not (:sent | :timed_out) or @is_idle(was_active) { return false }
  }

  true
}

// Call it after each wait, and say whether that moved any bytes.
fn Client.is_idle(edit self, was_active: Bool) -> Bool {
  now = Clock.monotonic()
  unacked = Net.unacked_bytes(@connection)
  if was_active or unacked < @unacked { @active_at = now }
  @unacked = unacked
  now - @active_at >= max_idle_time
}

// The shutdown lets the client see a plain end, and not a reset, even if it sent more than was
// read.
pub fn Client.close(self) {
  Net.shutdown(@connection)
  Net.close(@connection)
}
