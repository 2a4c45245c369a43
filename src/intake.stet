// Receives the sensors' datagrams. It never replies to one.
import error
import net
import ./event

// Any datagram fits, so that one that's too long is recorded and not silently lost.
const max_datagram_size = 65_536

// Runs until it's canceled.
pub fn run(socket: net.Socket) {
  var datagram = List<u8>()
  loop {
    datagram.clear()
    match Udp.receive(socket, edit datagram, max_datagram_size) {
      :ok(_, _) => Console.print(event.parse(datagram)?.line() else "malformed")
      :timed_out | :refused => {}
      :canceled => return
      :closed | :malformed => fail error.other("the sensors' socket failed")
    }
  }
}
