// One status client's connection.
import net
import tasks

const max_request_size = 256
const max_read_ahead = 65_536

// A long answer is written in pieces of this size, and other tasks run in between.
const max_write_size = 65_536

pub type Client { connection: net.ConnId, input: List<u8> = [] }

pub fn Client.new(connection: net.ConnId) -> Client { Client { connection } }

// Returns the next line without its ending, or none if the connection should be closed.
pub fn Client.next_request(edit self) -> List<u8>? {
  loop {
    (line, rest) = @input.cut('\n')
    request = copy line.strip_suffix("\r") else line
    if request.size > max_request_size { return none }
    if rest is not none {
      @input.remove_range(0, line.size + 1)
      return request
    }

    if Net.read(@connection, edit @input, max_read_ahead - @input.size) is not :ok(_) {
      return none
    }
  }
}

// Returns false if the connection should be closed.
pub fn Client.send(edit self, answer: [u8]) -> Bool {
  for piece in answer.chunks(max_write_size) {
    if Net.write(@connection, piece) is not :sent or tasks.sleep(0s) is not :woke { return false }
  }

  true
}

// The shutdown lets the client see a plain end, and not a reset, even if it sent more than was
// read.
pub fn Client.close(self) {
  Net.shutdown(@connection)
  Net.close(@connection)
}
