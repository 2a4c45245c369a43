// Forwarding: the limit, outages, and requests that aren't confirmed.
import server/scenarios { checkpoint, kill, start, wait }
import ./rig {
  Collector, answer, close_collector, line_has, open_collector, records, send, send_events,
  with_relay, with_status,
}

with scenarios, Collector = rig.RequestLog()

test "--rate sets how many requests the collector gets in a second" {
  rate = each(1, 3)
  with_relay("--rate {rate}", () => {
    open_collector()
    for counter in 0..4 * rate { send(["fern {counter} x"]) }
    times = List.filled_by(4 * rate, counter => {
      expect answer(if counter == 0 { "" } else { "ok\n" }) == "fern {counter} x\n"
      checkpoint().at
    })

    // A turn counts for 1.1 seconds. These are times of arrival, so they include the network's
    // delay.
    for i in rate..times.size { expect (times[i] - times[i - rate] - 1100).abs() <= 10 }
  })
}

test "there are no turns in the first second, so a restart can't go over the limit" {
  with_relay("--rate 1 --hold 0s", () => {
    open_collector()
    send(["fern 1 a"])
    expect answer("") == "fern 1 a\n"
    first_at = checkpoint().at
    kill()
    close_collector()
    open_collector()
    start([])
    send(["fern 2 b"])
    expect answer("") == "fern 2 b\n"
    expect checkpoint().at - first_at >= 1000
  })
}

test "events wait out the collector's outage" {
  with_relay(() => {
    since = checkpoint()
    send(["fern 1 a", "fern 2 b"])
    wait(5m)
    open_collector()
    expect answer("", limit: 11s) == "fern 1 a\n"
    expect answer("ok\n") == "fern 2 b\n"
    expect records(since).is_empty()
  })
}

test "a collector may hang up on an idle relay" {
  with_relay(() => {
    since = checkpoint()
    open_collector()
    send(["fern 1 a"])
    expect answer("") == "fern 1 a\n" and answer("ok\n") == ""
    close_collector()
    open_collector()
    send(["fern 2 b"])
    expect answer("") == "fern 2 b\n"
    expect records(since).is_empty()
  })
}

test "a collector may hang up while an event waits for its turn" {
  with_relay("--rate 1", () => {
    since = checkpoint()
    open_collector()
    send(["fern 1 a", "fern 2 b"])
    expect answer("") == "fern 1 a\n" and answer("ok\n", limit: 300ms) == ""
    close_collector()
    open_collector()
    expect answer("") == "fern 2 b\n"
    expect records(since).is_empty()
  })
}

test "a collector that soon hangs up on an idle connection still gets every event" {
  with_relay("--rate 1 --hold 0s", () => {
    since = checkpoint()
    send(["fern 1 a", "fern 2 b", "fern 3 c"])
    var requests = List<Text>()
    for _ in 0..10 {
      open_collector()
      var request = answer("", limit: 600ms)
      while not request.is_empty() {
        requests.push(request)
        request = answer("ok\n", limit: 600ms)
      }

      close_collector()
    }

    expect requests == ["fern 1 a\n", "fern 2 b\n", "fern 3 c\n"]
    expect records(since).is_empty()
  })
}

test "the collector has 10 seconds to answer" {
  with_relay(() => {
    since = checkpoint()
    open_collector()
    send(["fern 1 a"])
    expect answer("") == "fern 1 a\n"
    wait(9800ms)
    expect records(since).is_empty()
    wait(200ms)
    expect records(since) == ["missing fern 1 unconfirmed"]
  })
}

type Trouble = silence | hang_up | nonsense

test "an event that isn't confirmed is reported missing, and isn't sent again" {
  trouble = each(Trouble.all)
  with_relay(() => {
    since = checkpoint()
    open_collector()
    send(["fern 1 a"])
    expect answer("") == "fern 1 a\n"
    match trouble {
      :silence => wait(11s)
      :hang_up => {}
      :nonsense => expect answer("what?\n") == ""
    }

    close_collector()
    open_collector()
    send(["fern 2 b"])
    expect answer("") == "fern 2 b\n"
    expect records(since) == ["missing fern 1 unconfirmed"]
  })
}

test "an event isn't sent if the collector may have missed the one that put it in order" {
  with_relay("--rate 5 --hold 0s", () => {
    since = checkpoint()
    open_collector()
    send(["fern 0 a", "fern 100 b"])
    expect answer("") == "fern 0 a\n" and answer("ok\n") == "fern 100 b\n"
    close_collector()
    open_collector()

    // The collector's last counter is 0 or 100, and only the third of these is newer than both.
    send(["fern 200 c", "fern 50 d", "fern 101 e"])
    expect answer("") == "fern 101 e\n"
    expect records(since).filter(line => not line.ends_with("gap")) == [
      "missing fern 100 unconfirmed",
      "missing fern 200 out_of_order",
      "missing fern 50 out_of_order",
    ]
  })
}

test "`ok` may end with CRLF, but `OK` leaves the event unconfirmed, with a warning" {
  with_status(collector: scenarios.no_service, () => {
    open_collector()
    since = checkpoint()
    send_events("fern", [0, 1, 2])
    expect answer("") == "fern 0 x\n" and answer("ok\r\n") == "fern 1 x\n"
    expect answer("OK\n", limit: 50ms) == ""
    close_collector()
    open_collector()
    expect answer("") == "fern 2 x\n" and answer("ok\r\n") == ""
    expect records(since) == ["missing fern 1 unconfirmed"]
    expect since.was_logged("the collector answered OK")
    expect line_has("fern", ["accepted=3 forwarded=2 waiting=0 lost=1"])
  })
}
