// The tests in this folder run `relay.run` between a simulated mesh and a scripted collector.
// Unlike main, it lets them choose its parts, such as a small backlog or a limiter with few turns.
import net
import settings
import system
import test_peers { PeerEvent, Server, Step, with_peers }
import /src/relay { End }

pub const host: Host = "127.0.0.1"
pub const hold_time = 2s
pub const collector_port = 9000

// The relay's socket. Datagrams wait in it until the relay runs.
pub fn listen() -> net.Socket { net.listen_udp(host, 8090) }

// A socket that sends to the relay's.
pub fn open_mesh() -> net.Socket {
  :ok(mesh) = Udp.connect(host, 8090) else panic("the mesh is up")
  mesh
}

// Runs the relay, and stops it when `traffic` returns. Returns none at the time limit.
// `collector` gets each thing that happens on a connection, with the request if one has come whole,
// and says what to do about it.
pub fn run_relay(
  socket: net.Socket,
  hold: Duration = hold_time,
  server: Server = Server { port: collector_port },
  time_limit: Duration = 1h,
  collector: fn(PeerEvent, Text?) -> List<Step>,
  traffic: concurrent fn(),
) -> End? {
  address = settings.parse_peer(system.any_setting("127.0.0.1:{collector_port}"))
    else panic("it's an address")
  outcome = with_peers(
    time_limit,
    [server],
    [],
    (event, received) => collector(event, test_peers.read_line(edit received)?.utf8_lossy()),
    () => relay.run(socket, address, hold, traffic),
  )

  outcome.result
}
