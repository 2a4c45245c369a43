// Holds, copies and counter order.
import server/scenarios { checkpoint, wait }
import ./rig {
  Collector, answer, open_collector, records, repeater_a, send, with_relay, with_status,
}

with scenarios, Collector = rig.RequestLog()

test "a gap is recorded when the hold time ends, and its event is stale if it turns up" {
  with_relay(() => {
    since = checkpoint()
    send(["fern 253 a", "fern 1 e"])
    wait(1800ms)
    expect records(since).is_empty()
    wait(400ms)
    expect records(since) == ["missing fern 254,255,0 gap"]
    send(["fern 255 c"])
    expect records(since)[1..] == ["dropped fern 255 stale from {repeater_a}"]
  })
}

test "--hold sets how long a gap is waited for, which is 2 seconds by default" {
  (option, hold) = each(("--hold 500ms", 500ms), ("--hold 7s", 7s), ("", 2s))
  with_relay("--rate 5 {option}", () => {
    since = checkpoint()
    send(["fern 1 a", "fern 3 c"])
    wait(hold - 50ms)
    expect records(since).is_empty()
    wait(100ms)
    expect records(since) == ["missing fern 2 gap"]
  })
}

test "the collector gets each event once, in counter order" {
  with_relay(() => {
    open_collector()
    send(["fern 0 c", "fern 254 a", "fern 0 c", "fern 255 b"])
    expect answer("") == "fern 254 a\n"
    expect answer("ok\n") == "fern 255 b\n"
    send(["fern 254 a", "fern 253 z"])
    expect answer("ok\n") == "fern 0 c\n"
    expect answer("ok\n") == ""
  })
}

test "a reading is forwarded as it came, its counter is a number, and capitals matter in a name" {
  with_status(collector: scenarios.no_service, () => {
    open_collector()
    since = checkpoint()
    send(["fern 007 21.5  °C", "Fern 7 x"])
    expect answer("") == "fern 7 21.5  °C\n" and answer("ok\n") == "Fern 7 x\n"
    send(["fern 7 y"])
    expect answer("ok\n") == ""
    expect records(since) == ["dropped fern 7 duplicate from {repeater_a}"]
  })
}
