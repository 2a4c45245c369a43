// These tests run the real main on a simulated network and clock.
import server/scenarios { checkpoint, send_sigterm, udp_connect_to, write_bytes }

with scenarios

fn with_relay(scene: fn()) {
  scenarios.run(main, settings: ["--listen", "127.0.0.1:8090"], () => {
    udp_connect_to("repeater", 8090)
    scene()
  })
}

fn send(datagrams: [Str]) {
  for datagram in datagrams {
    expect write_bytes("repeater", datagram, 1ms).bytes().is_empty()
  }
}

test "each datagram is read as an event" {
  with_relay(() => {
    since = checkpoint()
    send(["fern 7 21.5\n", "hello"])
    expect since.output() == "fern 7 21.5\nmalformed\n"
  })
}

test "an idle relay stops at once" {
  with_relay(() => {
    since = checkpoint()
    send_sigterm()
    expect since.exit_codes() == [0] and checkpoint().at - since.at < 1000
  })
}
