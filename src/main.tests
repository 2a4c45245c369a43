// These tests run the real main on a simulated network and clock.
import server/scenarios { Checkpoint, checkpoint, send_sigterm, udp_connect_to, wait, write_bytes }

with scenarios

fn with_relay(scene: fn()) {
  scenarios.run(main, settings: ["--listen", "127.0.0.1:8090"], () => {
    udp_connect_to("repeater", 8090)
    scene()
  })
}

fn send(datagrams: [Str]) {
  for datagram in datagrams {
    expect write_bytes("repeater", datagram, 1ms).bytes().is_empty()
  }
}

// The record's lines, without their times or their senders' ports.
fn records(since: Checkpoint) -> List<Text> {
  since.output().lines().map(line => copy (line.cut(' ').1 else "").cut_last(':').0)
}

test "a gap is recorded when the hold time ends, and its event is stale if it turns up" {
  with_relay(() => {
    since = checkpoint()
    send(["fern 253 a", "fern 1 e"])
    wait(1800ms)
    expect records(since).is_empty()
    wait(400ms)
    expect records(since) == ["missing fern 254,255,0 gap"]
    send(["fern 255 c"])
    expect records(since)[1..] == ["dropped fern 255 stale from 127.0.0.1"]
  })
}

test "copies and malformed datagrams are recorded with their sender" {
  with_relay(() => {
    since = checkpoint()
    send(["fern 7 a", "fern 7 a", "hello", "fern 8 {"x".repeat(60_000)}"])
    expect records(since) == [
      "dropped fern 7 duplicate from 127.0.0.1",
      "malformed from 127.0.0.1",
      "malformed from 127.0.0.1",
    ]
  })
}

test "an idle relay stops at once" {
  with_relay(() => {
    since = checkpoint()
    send_sigterm()
    expect since.exit_codes() == [0] and checkpoint().at - since.at < 1000
  })
}
